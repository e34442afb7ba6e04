abbey abbot abbreviation abdomen ability abode absence academy accent accessory accident accordion
accountant accusation ace achievement acid acorn acquaintance acre acrobat action activity actor
actress adage adaptation adder addition adjective adjustment admiral admission adult advantage
adventure adventurer adverb advertisement affair afternoon age agency agenda agent agreement
airfield airline airplane airport airship aisle album alcove alder ale alibi alien alley alliance
alligator allowance alloy ally almanac almond alpaca alphabet altar alteration alternative altitude
alto amateur ambassador ambition ambulance amendment amoeba amp amphibian amulet analogy analyst
anatomy ancestor anchovy android anecdote anemone angel angler animal ankle anklet anniversary
announcement anorak ant anteater antelope antenna anthem anthill antidote antique antler anvil
anxiety apartment ape aphid apology apostle apparition appearance appetite apple appliance applicant
application appointment apprentice approximation apricot apron aquarium arbor arc arcade arch archer
architect area arena argument aria armada armadillo armchair armful armpit army aroma arrangement
arrival arrow artery artichoke article artisan artist ash ashtray aspect aspen assessment asset
assignment assistant association assumption aster asteroid astronaut astronomer athlete atlas
atmosphere atoll atom attachment attendant attic attitude attorney attraction auction audience aunt
aura aurora author authority automobile autumn avalanche avatar avenue aviary aviator avocado awning
axe axiom axle azalea baboon baby bachelor backbone backdrop background backpack backpacker backyard
badge badger bagel bagpipe baguette bailiff baker bakery balcony ball ballad ballet balloon ballot
ballroom balm bamboo banana band bandana bandit bangle banister banjo banker banner banquet barb
barber bard barge barn barnacle baron baroness barracuda barrel barrier bartender baseball basement
basin basket bassoon bastion batch bath bathrobe bathroom bathtub baton battery battlefield
battleship bauble bay bayonet bayou bazaar beach beacon bead beagle beak beaker bean beanie beard
beast beauty beaver bed bedbug bedroom bee beech beehive beer beet beetle beggar beginner behavior
belfry belief bell belly belt bench beret berry berth beverage bib bible bicycle bike biker bikini
billboard billion bin biologist biped biplane birch bird birth birthday birthplace biscuit bishop
bistro bit blackberry blackbird blackboard blacksmith blade blanket blazer blender blessing blimp
blizzard blob blog bloke blouse blowtorch blueberry blueprint blurb boa boar boat bobbin bobcat
bodice body bog boiler bonanza bone bonfire bongo bonnet bonus bookcase bookkeeper booklet bookmark
bookshop bookstore booth botanist bough boulder boulevard boundary bounty bouquet bout boutique
bowler boxcar boxer boy boyfriend bracelet bracket brain bramble brandy brat brazier breadth
breakfast breakthrough breath breeze brewer brewery brick bricklayer bride bridegroom bridesmaid
briefcase brigade brigand brim broker bronco brooch brook broom broth brother brow brownie browser
brute buck bucket buddy buffer buffet bug buggy bugle builder bulb bull bulldog bullet bulletin
bullfrog bulwark bumper bun bunch bungalow bunk bunker bunny buoy bureau burger burglar burner
burrito burro bus bush bushel business butler butte buttercup butterfly buyer buzzard buzzer byte
byway cab cabaret cabbage cabin cabinet cable caboose cache cadet cafe cage cairn cake calamity
calculation calculator calendar calorie camel cameo camera campaign camper campfire campsite campus
canal canary candidate candle candlestick candy cane canine canister cannon canoe canon canopy
canteen canvas canyon capacity cape caper capital capsule captain caption captive captor car carafe
caramel carat caravan carbon card cardigan cardinal career carnation carnival carol carousel
carpenter carpet carriage carrier carrot carton cartoon cartridge case cashew cashier casino cask
casket casserole castle cat catalog catapult catcher category caterpillar cathedral cauldron
causeway cave cavern cavity cedar ceiling celebration celebrity cell cellar cellist cello cemetery
census cent centaur century cereal ceremony certificate chair chalet chalice chamber champ champion
championship chandelier channel chapel chaplain chapter character characteristic charade charger
chariot charity chasm checker cheek cheerleader cheese cheeseburger cheetah chef chemical chemist
cherry cherub chest chestnut chick chicken chickpea chief chieftain childhood chimney chimp chin
chipmunk chive chocolate choice choir chopper chord chore chorus chowder chromosome chum chump chunk
church chute chutney cicada cider cigar cinder cinema cipher circuit circumstance circus cistern
citadel citation citizen city civilian civilization clam clan clarinet class classic classroom
clause cleat cleaver clef cleft cleric clerk client cliff climate climax climber clinic clipper
clique clod cloister closet closure cloth clothesline clove clover clue coaster cob cobbler cobra
cobweb cockatoo cockle cockpit cockroach cocktail cocoa coconut cocoon coffee coffer cog cohort
coincidence cola colander colleague collection college collie collision colon colonel colony colt
column combination comedian comedy comet comic comma commander commandment commentary commercial
commission commitment committee communication community companion company comparison compartment
compass competition competitor complaint complexity complication compliment component composer
composition compromise computer comrade concept concert conch conclusion condition condo condor
conductor conduit cone conference confession congregation conifer conjunction connection consequence
consideration console consonant conspiracy constable constellation constitution construction consul
consultant consumer container contestant context continent continuation contour contraption
contribution contributor controversy convent convention conversation conversion conviction convoy
cooker cookie coop coordinate cop copse coral cord cordial core corn cornea cornet corporal
corporation correction corridor corset cosmetic costume cot cottage cotton couch cougar council
counselor counterpart countess country county coupon courier course courtyard cousin cove coven cow
coward cowbell cowboy cowgirl cowl coyote crab cracker crag cranberry crane cranny crate crater
cravat crayon creation creator creature creed creek crepe crescent crest crevice crew crib cricket
crime criminal critic critter crock crocodile crocus crony crook crossbow crossword crouton crow
crowbar crucible cruiser crumb crumpet crusade crust crutch crypt crystal cub cube cubicle cuckoo
cucumber cuff cuisine culprit culture culvert cupboard cupcake cupful curator curfew curio curiosity
curlew currant currency current curry cursor curtain custard custom customer cutlass cutlet cutter
cyclist cyclone cygnet cylinder cymbal cynic cypress czar dad daddy daffodil dagger dahlia dairy
daisy dale dame damsel dancer dandelion dandy danger database daughter day daydream deacon deadline
dealer dean debt debtor debut decade decanter decimal decision deck declaration decoration decorator
decoy dedication deed defender deficit definition degree deity delicacy delivery dell delta demo
democracy demon demonstration den denial denim density dentist department departure dependency depot
depth deputy derby derrick description designer desk dessert destination destiny detective detour
developer development device devil diadem diagonal diagram dialect dialog dialogue diameter diamond
diaper diary dictator dictionary difference digger digit dilemma dime dimension dimple diner dinghy
dinner dinosaur diode diploma diplomat dipper direction director dirge disadvantage disappointment
disaster disc disciple disco discovery discussion dish dishwasher disk distance distinction
distraction distribution district disturbance ditty diva divan diver division divisor doctrine
documentary dodo doe doer dog doghouse dogma doily doll dollar dollop dolly dolphin dolt domain dome
donation donkey donor donut door doorbell doorknob doormat doorstep doorway dorm dose dossier
doughnut dove dowel downpour dozen dragon dragonfly drake drama drawer dreamer dresser dressmaker
drifter driver driveway droplet drought druid drummer dryer duchess duchy duckling duct dud dude
duet dugout duke dumbbell dummy dumpling dunce dune dungeon duo duplex duration duster dustpan duty
duvet dynamo dynasty eagle ear eardrum earl earlobe earring earthquake earthworm earwig easel eater
economy eddy edifice edition editor eel effect effigy effort egg eggplant eggshell ego egret elder
election electrician electron elegy element elephant elevator elixir elk ellipse elm embankment
embassy ember emblem embryo emerald emergency emigrant emotion emperor empire employee employer
empress emu enamel enclave encore encyclopedia endorsement enemy energy engagement engine engineer
enigma enterprise entertainer enthusiast entity entrance entry envelope environment envoy enzyme eon
epic episode epitaph equation equator equinox era eraser ermine errand error eruption escapade essay
essence establishment estate estuary ethic eulogy euro evaluation eve evening event evergreen ewe
exam examination example exception excerpt excess exclamation excursion exhibition existence
expectation expedition expense expert explanation exploration explorer explosion exposure expression
extension extent extinguisher extra eyeball eyebrow eyelash eyelid fable fabric facade facet
facility fact faction factor factory faculty fad failure fairway fairy faith fake falcon fallacy
family famine fanatic fanfare fang fantasy farce fare farewell farmer farmhouse farmyard fate father
faucet fault faun favorite fawn feat feather fedora fee feeder feeler feline fellow female fender
fern ferret festival fever fiasco fiber fiction fiddler fiend fiesta fife fig fighter figment
figurine filament fillet filly fin finale finch finder finger fingernail fingerprint fingertip fir
fireball firecracker firefighter firefly fireplace firework fissure fist fixture fjord flagon
flagpole flamingo flan flange flannel flashlight flask flaw flea fleck fleet flier flight flipper
floe florist flotilla fluid fluke flume flurry flute flyer foal foe fog foghorn folder folio folk
follower folly font food football foothill footnote footpath footprint footstep foray forearm
forecast forehead foreigner forest forgery forklift format formation formula fort fortnight fortress
fortune forum fossil foundation founder foundry fountain fowl fox foxglove foxhole foxtrot foyer
fraction fragment fragrance franc fraud freckle freedom freeway freezer freighter frenzy frequency
fresco friar friction fridge friend friendship frieze frigate fright frill fringe fritter frock frog
frond front frontier fruit fudge fugitive fugue fulcrum funnel fur furlong furnace furrow fury
fuselage future gable gadget gaffe gait gala galaxy gale galleon gallery galley gallon gambit
gambler game gamer gander gang gangster gangway gap garage garb gardener gargoyle garland garment
garnet garret garrison garter gas gasket gate gateway gauntlet gavel gazebo gazelle gazette gear
gecko geek gel gem gemstone gender gene general generation generator genie genius genre gent gerbil
germ geyser gherkin ghost ghoul giant gibbon gift gig gill gimmick gin giraffe girder girdle girl
girlfriend girth gizmo gizzard glacier glade gland glass glen glider glitch glob globe globule glory
glossary glove glutton glyph gnat gnome gnu goal goalie goat goatee goblet goblin god goddess
godfather goggle goldfinch golfer gondola gong goon gooseberry gopher gorilla gosling gospel gourd
gourmet government governor gown grader gradient graduation grain gram grammar granary grandma
grandpa grandparent grandson grape grapefruit grapevine graph graphic grass grasshopper grave
graveyard gravy greenhouse gremlin grenade greyhound grid griddle griffin grinder grizzly grocer
grocery groove grouch grove growth grub grudge guardian guava guest guideline guild guise guitar
gulch gulf gull gullet gully gum gumdrop guppy gurney guru gust gut gutter guy gym gymnast habit
habitat hacker hacksaw haddock hailstone hair haircut hairdo hairdresser hairpin halibut hall
hallmark hallway halo halter ham hamburger hamlet hammock hamster handbag handbook handful handicap
handkerchief handout handrail handshake hangar hanger hardship hare harp harpist harpoon hat hatchet
haunch haven hawk hawthorn hayloft haystack hazard hazel hazelnut headache headband header headland
headlight headline headset heart heartbeat hearth heater heath heather heaven hedgehog hedgerow heel
heifer height heir heiress heirloom heist helicopter helix helm helmet helper hem hemlock hen herb
hermit heroine heron herring hexagon hiccup hickory hideout highland highway hiker hill hillock
hillside hilltop hilt hip hippie hippo historian history hive hoax hob hobby hoe hog holder hole
holiday holly holster home homeland homestead honey honeybee honeycomb hood hoodie hoodlum hooligan
hoop hopper horde horizon hormone horn hornet horror horse horseshoe hospital hostel hostess hotel
hour hourglass household hovel hub hubcap hue hulk hull human hummingbird hump hunk hunter hurricane
husband husk hut hutch hyacinth hybrid hydrant hyena hymn hyphen ibex ibis iceberg icebox icicle
icon idea ideal identity idiom idol igloo iguana illness illusion illustration illustrator image
imagination imitation immigrant imp implication impostor impression improvement impulse incident
incisor income index indication indicator individual industry infant infection inferno ingot
ingredient inhabitant inheritance initiative inkblot inkwell inlet inmate inn inning input inquest
inquiry inscription insect inset insider insight insole inspection inspector inspiration
installation instance instep instinct institute institution instruction instructor instrument
insurer integer intellect intention interaction interior interlude intern interpreter interruption
intersection interval intestine intro introduction intruder invader invention inventor inventory
investigation investigator investment investor invitation invoice ion iris irony island islander
isle islet isotope item ivory ivy jack jackal jacket jackpot jade jaguar jailer jalopy jamb jamboree
janitor jar jaunt javelin jaw jawbone jay jeep jelly jersey jester jet jetty jewel jeweler jib jig
jigsaw jinx job jockey jogger joint joist joker journal journalist journey joust jowl joy joystick
jubilee judgment jug juggler juice jukebox jumble jumper jumpsuit junction jungle junior juniper
junkyard juror jury justice kangaroo kayak kazoo kebab keel keeper keepsake keg kennel kerchief
kernel kestrel kettle key keyboard keyhole keynote keypad keystone keyword khaki kicker kid kidney
kiln kilo kilogram kilt kimono king kingdom kingpin kiosk kipper kit kitchen kite kitten kitty kiwi
klaxon knack knapsack knave knee kneecap knight knob knocker knoll knuckle koala lab laboratory
labyrinth lackey lacquer lad ladder ladle lady ladybug lager lagoon lair lake lamb lamp lamppost
lance landfill landlady landlord landmark landowner landscape landslide lane language lantern
lanyard lapel laptop larch larder lariat lark laser lass lasso lath lathe latitude latte lattice
launcher laundry laurel lavender law lawn lawsuit lawyer layout leader leaflet league learner
leather ledge ledger leech leek leg legacy legend legion legume lemming lemon lemonade lemur lender
length lens lentil leopard leotard lesson letter lettuce levee lever liability liar liberty
librarian library lichen lid lifeboat lifeguard lifeline lifetime ligament lightbulb lighthouse
lilac lily limb lime limerick limitation limo limpet linen liner linguist lining linnet lintel lion
lioness lip lipstick liqueur liquid liquor listener liter liver lizard llama lobby lobe lobster
locale location locker locket locksmith locomotive locust lode lodger loft logbook logger logjam
logo loin lollipop lookout loon loophole lord lorry loser loss lot lotion lottery lotus lout lover
lowland loyalty lozenge lullaby lumberjack lump lunch luncheon lung lute luxury lynx lyre lyric
macaroon macaw mace machete machine mackerel macro madam maestro magazine maggot magician magnet
magnolia magpie maid maiden mailbox majesty majority maker malady male mall mallard mallet malt mama
mamba mammal mammoth manager manatee mandolin mane manger mangrove mania manner manor mansion mantel
mantis mantle manual manufacturer manuscript maple marathon marble mare margin marigold marina
mariner marker market marketplace marlin marmot marquee marriage marrow marsh marshal marshmallow
martin mascot mason mass mast masterpiece mastiff mat matador matchbox material mathematician
matinee matron mattress maverick maxim mayfly mayor maypole maze meadow meal meaning measurement
meat meatball mechanic mechanism medal medallion medic medicine medley meerkat melody melon member
membrane memento memo memoir memory mentor menu merchant mermaid mesa message messenger metal
metaphor meteor meter method metro microbe microphone microscope microwave middle midge midriff
migrant mile milestone militia milkmaid milkshake miller million millionaire mimic minaret miner
mineral minion minister mink minnow minority minstrel minuet minute minx miracle mirage miser misery
misfit mishap missile mission mist mistake mistress misunderstanding mite mitt mitten mixer mixture
moat moccasin mode modem modification module mogul molar mole molecule molehill mollusk mom moment
mommy monastery mongoose mongrel monk monkey monocle monogram monolith monorail monsoon monster
month monument mood moon moonbeam moped moral morning morsel mortal mortar mosaic mosque moss motel
moth mother motif motion motive motor motorcycle motorist motto mound mountain mouth mouthful
movement movie mower muffin muffler mug mulberry mule mullet mummy mural muscle museum mushroom
musical musician musket muskrat mussel mustache mustang mustard mutant mutation mutiny mutt mystery
mystic myth nanny nape napkin narrator narwhal nation native nature navel navigator navy nebula
necessity neck necklace necktie nectarine needle negative negotiation neighbor neighborhood nephew
nerd nerve nettle network neuron neutron newborn newcomer newsletter newspaper newt nib niche nickel
nickname niece night nightcap nightclub nightgown nightmare ninja nitwit nobody node nodule noise
nomad nomination nominee noodle nook norm nose nostril notebook notepad notification notion noun
novel novelist novelty novice nozzle nuance nugget nuisance numeral nun nursery nut nuthatch nutmeg
nutrient nutshell nylon nymph oaf oak oar oat oath obelisk objection objective obligation oboe
observation observatory observer obstacle occasion occupant occupation ocean ocelot octagon octave
octet octopus oddball oddity ode odor odyssey offense office officer official offshoot ogre ointment
olive omelet omen omission onion onlooker onset opal opener opera operation operator opinion opossum
opponent opportunity optician optimist option oracle orange orator orb orca orchard orchestra orchid
ordeal ore organ organism organization origin oriole ornament osprey ostrich otter ottoman ounce
outbreak outburst outcast outcome outcrop outfit outhouse outing outlaw outlet outlook outpost
output outsider oval ovation oven overcoat overture owl owlet owner oxbow oxide oyster package
packet pact paddock paddy padlock page pageant pagoda pail pain paintbrush painter pal palace palate
palette pallet palm pamphlet panacea pancake panda pane panel panorama pansy panther pantry papa
papaya paper paperback parable parachute parachutist paradise paradox paragon paragraph parakeet
parameter parapet parasite parasol parcel parchment parent parish parka parliament parlor parody
parrot parsnip parson participant particle partner partnership partridge party passage passenger
passion passport password pasta pastel pastime pastor pastry pasture patent path pathway patient
patio patriot patron pattern patty pauper pavement pavilion pawn payment payroll pea peach peacock
peak peanut pear pearl peasant pebble pecan peddler pedestal pedestrian pedigree peephole pelican
pellet penalty pencil pendant pendulum penguin peninsula pennant penny pension pentagon peony pepper
percent performance performer perfume peril perimeter period perk permission person personality
perspective pest pestle petal petition petticoat petunia pew phantom pharaoh pharmacy phase pheasant
philosopher phoenix photo photographer photon phrase physician physique pianist piano piazza piccolo
pickax pickaxe picket pickup picnic pie piece pier pig pigeon piglet pigment pigpen pigsty pigtail
pike pilgrim pill pillar pillow pimple pinball pincer pineapple pinecone pinnacle pint pinwheel
pioneer pip pipeline piper piranha pirate pistachio piston pit pitcher pitchfork pitfall pixel pixie
pizza placard placebo plaid plaintiff plane planet plank planner planter plaque plate plateau
platform platoon platter platypus player playground playmate playpen plaza plea pleasure pleat
plinth plover ploy plum plumber plume plunger plural poacher pocketbook pod podium poem poet pointer
poker pole polecat policy politician polka polygon polyp poncho pond pontoon pony pooch poodle pope
poplar poppy population porch porcupine porpoise port portal porter porthole portion portrait posse
possession possibility possum postcard poster postmark posture posy pot potion potter pottery pouch
powder prairie prank prawn prayer preacher precinct predator prediction preface preference prefix
prelude premier premise premium preparation prescription presence presentation president pressure
pretzel priest primate primer primrose prince princess principal principle printer priority priory
prism prison prisoner privilege prize problem procedure producer product production profession
professional professor profile programmer prologue promotion prong pronoun proof propeller property
prophecy prophet proportion proposal prospector protein proton proverb provider province prow
prowler proxy psalm pseudonym psyche psychic psychologist pub publication publisher puck pudding
puddle pueblo puffin pug pulley pulpit puma pumpkin pun pundit punishment punk pup pupil puppet
puppy purpose purse pursuit putter pylon pyramid pyre python quadrant quagmire quail qualification
quality qualm quandary quantity quark quarry quart quarter quartet quasar quay queen quest
questionnaire quiche quill quilt quince quintet quirk quota quotation quotient rabbi rabbit raccoon
racer racket radiator radio radish raffle raft rafter rag raider rail railing railroad railway
rainbow raincoat raindrop raisin rampart ranch rancher ranger rapier raptor rarity rascal raspberry
rat ratchet ratio rattler rattlesnake raven ravine ray razor reaction reactor reader reality realm
reaper receipt receiver recess recipe recital recluse recommendation recorder recovery rectangle
rector redhead redwood reed reef referee reference reflection reflex refreshment refrigerator refuge
refugee regatta regent regime regiment region registration regulation relation relationship relative
relic religion reminder remnant replacement replica reporter representative reptile republic
reputation requirement researcher reservation reservoir residence resident residue resin resolution
resource response responsibility restaurant restriction retina revenue reverie revival revolution
revolver rhapsody rhino rhythm rib ribbon rickshaw riddle rider ridge riff rifle rift rim rind
ringlet rink rite ritual river riverbank riverbed road roadside roadway robber robbery robe robin
robot rocker rocket rod rodent rodeo rogue role roller romance roof rooftop rook rookie room
roommate rooster rosary rose rosebud rosette roster rotor route routine rover rowboat rower royalty
ruby rucksack rudder ruffian rug ruler rum rumor rump rune rung runner runt runway rupee ruse rut
saber sable sachet saga sailboat sailor saint sake salad salami salary sale salon saloon salsa salve
samba samovar sanctuary sandal sandbag sandbank sandbar sandbox sandcastle sandpiper sandwich
sapling sapphire sardine sari sash satchel satellite satin satire sauce saucepan saucer sauna
sausage savanna savior sawmill saxophone scabbard scaffold scallop scalp scalpel scamp scandal
scanner scarab scarecrow scenario scene scepter scholar scholarship school schooner science
scientist scone scooter scope scorpion scoundrel scrapbook screwdriver scribe script scruple
sculptor sculpture scythe sea seabed seafarer seagull seahorse seam seaport seashell seashore
seaweed second secret secretary sect section sector sedan sediment seedling seeker seer seesaw
segment selection seller semester seminar senate senator sender senior sensation sensor sentinel
sentry sequel sequence sequin sequoia serenade serf sergeant serial sermon serpent serum servant
server session settee settlement settler sewer sextant shack shaft shaker shallot sham shaman
shampoo shamrock shank shanty shard shareholder shark shawl sheath sheet shell shepherd sherbet
sheriff sherry shilling shin shindig shingle shipment shipwreck shipyard shire shirt shoal shoe
shoebox shoelace shoemaker shopkeeper shopper shore shortage shortcut shrew shrimp shrine shrub
shutter shuttle sibling sickle sidekick sidewalk siege sierra siesta sieve signature signpost silk
silkworm sill silo simile sinew singer sinner sinus sir sire siren sirloin sister sitar sitcom site
sitter situation skateboard skater skein skeleton skeptic skier skiff skill skillet skipper skirmish
skirt skit skull skunk sky skylark skylight skyline skyscraper slab slat slate sled sledge sleeper
sleeve sleigh sleuth slider slingshot slipper sliver slob slogan sloop sloth slug slum smith smock
smoker smoothie smuggler snail snapper snapshot sneaker sniper snippet snob snorkel snout snowball
snowboard snowdrop snowflake snowshoe snowstorm soap society sock socket sod soda sofa soldier sole
solo soloist solution solvent sombrero son sonata song songbird songwriter sonnet soprano sorbet
sorcerer sorrow soul soup source souvenir soybean spa spaceship spade spaniel spanner sparkler
sparrow spasm spatula speaker specialist specification specimen speck spectacle spectator specter
speech sphere sphinx spider spigot spindle spine spinner spinster spire spirit spleen spore
spotlight spouse spreadsheet sprig sprinkler sprinter sprite sprocket spruce spud spy squad squadron
squall squid squire squirrel stadium staff stag stair staircase stairway stallion stamen stance
standard stanza stapler starling starter statement station statue status statute steak steamboat
steamer steed steeple stench stencil steppe stereo steward sticker stilt stint stirrup stoat
stocking stone stool stopper stopwatch stork story storyteller stove stowaway strait stranger strap
strategy straw strawberry streamer street strength stretcher string stripe stroller structure stub
stud student studio stunt sturgeon sty stylus sub submarine submission subscription substance suburb
subway success suffix sugar suggestion suitcase suite suitor sultan summary summer summit sun
sunbeam sundae sundial sunflower sunrise sunset supermarket superstition supervisor supper surfer
surgeon surgery surname surplus survivor swab swan swatch swath sweater sweatshirt sweeper
sweetheart swimmer swimsuit swindler sword sycamore syllable symbol sympathy symphony symptom
synapse syndrome synonym syringe syrup system tab tabby table tablecloth tablespoon tablet tabloid
taboo taco tactic tadpole tale talent talisman talker talon tamale tambourine tandem tangent
tangerine tango tank tankard tanker tantrum tapestry tapir tarantula tariff tarp tart tartan task
tassel tavern taxi taxpayer tea teacher teacup teal teammate teapot teardrop teaspoon technician
technique technology teddy tee teen teenager telegram telephone telescope television teller
temperature tempest template temple tempo temptation tenant tendency tendon tendril tenement tenet
tenor tension tent tentacle tepee terminal termite tern terrace terrain terrier territory tester
textbook textile texture theater theft theme theorem theory therapy thermometer thermos thicket
thigh thimble thing thinker thistle thorn threat threshold throat throne thrush thumb thumbtack
thunderstorm tiara ticket tidbit tide tier tiger tigress tiller timber timer timetable tin tinge
tint tirade tissue titan tithe title toad toadstool toaster toboggan toddler toe toenail toffee toga
toilet token tomb tomboy tombstone tomcat tome ton tone tongue tonic tool toolbox toolkit toothbrush
toothpick topaz topic topping torch torrent torso tortilla tortoise tot totem toucan tourist
tournament towel town township toxin toy tracker tract tractor trademark trader tradition tragedy
trailer trainee trainer trait traitor tram trampoline trance transaction transformation transformer
transit transition translation transmission transplant trapdoor trapeze trapper traveler trawler
tray treadmill treasury treatment treaty treble tree treetop trellis tremor trench trend trestle
triad trial triangle tribe tribunal tribute tricycle trident trifle trillion trilogy trinket trio
triplet tripod troll trolley trombone troop trooper trophy tropic trough troupe trove trowel truant
truce truck trucker truffle trumpet trunk trustee truth tsar tsunami tub tuba tube tuber tuft
tugboat tulip tumbler tummy tuna tuner tunic turban turbine tureen turkey turnip turnpike turret
turtle tusk tutorial tutu tuxedo twang tweed twig twin twinge twister tycoon tyke typewriter typhoon
typist typo tyranny tyrant udder ukulele umbrella umpire uncle underdog underpass understanding
unicorn unicycle uniform union unit universe university upland uprising upstart urchin urn usage
user utensil utility utopia vacancy vacation vaccine vacuum vagabond vagrant vale valentine valet
valley valve vampire van vandal vane vanguard vanity vapor variable variant variety vase vassal vat
vector vegan vegetable vegetarian veggie vehicle vein velocity velvet vendetta vendor veneer venom
venue veranda verb verdict verse version vessel vest vestige vestry vet veteran veterinarian viaduct
vial vibe vibration vicar vice vicinity victor victory video viewer viewpoint vigil viking villa
village villager villain vine vinegar vineyard vintage vinyl viola violet violin violinist viper
virtue virus visa vise vision visitor visor vista vitamin vixen vizier vocabulary vocalist vocation
vodka void vole volley volt voltage volume vortex voter voucher vowel voyage voyager vulture wad
wader wafer waffle wage wagon waif waist waiter waitress waiver walker walkway wall wallaby wallet
walnut walrus wand wanderer war warbler ward warden wardrobe ware warehouse warlock warlord warning
warranty warren warrior warship warthog washer wasp watchdog watercolor waterfall watermelon
waterway watt wavelet way wayfarer weakling weakness weapon weasel weaver web website week weekday
weekend weevil weight weir welder westerner wetland whale whaler wharf wheelbarrow wheelchair whelk
whiff whim whippet whirlpool whirlwind whisker whiskey wick wicket widget width wig wigwam wildcat
wildfire willow winch windbag windfall windmill window windpipe wine winery wing wingspan winner
winter wiper wisp wit witch wizard woe wok wolverine wombat wood woodchuck woodland woodpecker
woodshed woodwind wool word workbench workbook workday worker workout workplace workshop world
wraith wrapper wreath wren wrestler wretch wrist wristband writ writer xylophone yacht yak yam yard
yardstick yarn year yearbook yearling yeast yeti yew yogi yogurt yoke yokel yolk youngster youth
yucca yurt zealot zebra zenith zephyr zeppelin zero zigzag zinnia zipper zither zodiac zombie zone
zoo zucchini
