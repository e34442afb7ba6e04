abandon abate abbreviate abdicate abduct abolish abort abound abridge abscond absolve absorb abstain
abuse accelerate accept access acclaim accommodate accompany accomplish accord accost account accrue
accumulate accuse accustom ache achieve acknowledge acquaint acquire act activate adapt add addict
address adhere adjoin adjourn adjust administer admire admonish adopt adore adorn advance advertise
advise advocate aerate affect affirm affix afflict afford aggravate agitate agonize aid ail aim air
alarm alert alienate alight align allay allege allocate allow allude allure alter alternate amass
amaze amble ambush amend amount amplify amuse analyze anchor anger angle animate annex announce
annoy anoint answer anticipate apologize appeal appear appease append applaud apply appoint appraise
appreciate apprehend approach approve approximate argue arm arouse arrange array arrest arrive
articulate ascend ask aspire assail assault assay assemble assert assess assign assist associate
assume assure astonish astound atone attach attack attain attempt attend attest attract attribute
attune audit augment authorize automate avail avenge average avert avoid await awaken award babble
back backfire backtrack badmouth baffle bail bait bake balance bale balk bandage bang banish bank
banter baptize barbecue bargain bark barter base bash bask baste bathe batter battle bawl beam
beautify beckon befriend beguile behave belch believe belittle bellow belong bemoan benefit bequeath
berate besiege bestow betray bewilder bewitch bias bicker bide bill billow binge blacken blackmail
blame blanch blare blast blaze bleach bleat blemish blend bless blight blind blindfold blink blister
blitz bloat block blockade bloom blossom blubber bludgeon bluff blunder blurt blush bluster board
boast bobble boggle boil bolster bolt bomb bombard bond boo book boom boost boot border bore borrow
boss botch bother bottle bounce bound bow bowl box boycott brace braid brainstorm braise brake
branch brand brandish brawl bray breach breathe brew bribe bridge bridle brighten bristle broach
broaden broil bronze brood brown browse bruise brush bubble buckle budge budget buff bulge bulldoze
bully bumble bump bundle bungle burble burden burgle burn burnish burp burrow bury bust bustle
butcher butter button buzz bypass cackle cajole calculate calibrate call camouflage camp cancel
capsize captivate capture care careen caress carry cart carve cascade cash categorize cater caulk
cause caution cavort caw cease cede celebrate cement censor censure center certify chafe chain chalk
challenge chance change chant characterize charge charm chart charter chase chastise chatter cheapen
cheat check cheep cheer cherish chew chide chill chime chirp chisel choke chomp chortle christen
chronicle chuck chuckle churn cinch circle circulate circumvent cite civilize clack claim clamber
clamor clamp clang clank clarify clash clasp classify clatter claw clean cleanse clear clench click
climb clinch clink cloak clobber clock clone close clothe cloud clout clown cluck clump clunk
cluster clutch clutter coach coast coat coax cobble cock coddle code coerce coexist coil coin
coincide collaborate collapse collar collate collect collide color comb combine comfort command
commemorate commence commend comment communicate commute compare compensate compete compile complain
complement complete complicate comply compose compound comprehend compress comprise compute conceal
concede conceive concentrate concern conclude concoct condemn condense condone conduct confess
confide configure confine confirm confiscate conflict conform confound confront confuse congeal
congratulate conjure connect connive conquer consent conserve consider consign consist consolidate
conspire constitute constrain construct consult consume contact contain contaminate contemplate
contend contest continue contort contract contradict contrast contribute contrive convene converge
converse convert convey convict convince convulse coo cook cool cooperate cope copy cork corner
correct correspond corrode corrupt cough counsel count counter counteract couple court cover covet
cower crack crackle cradle craft cramp crank crash crave crawl creak cream crease create credit
cremate crimp cringe crinkle criticize croak crochet croon cross crouch crowd crown cruise crumble
crumple crunch crush cry cuddle cue cull cultivate curb curdle cure curl curse curtail curtsy curve
cushion cuss customize cycle dabble dally damage dampen dance dangle dapple dare darken darn dart
dash date daub daunt dawdle dawn daze dazzle deaden deafen debase debate debunk decay deceive decide
decipher declare decline decode decompose decorate decrease decry dedicate deduce deduct deem deepen
deface default defeat defect defend define deflate deflect deform defraud defrost defuse defy
degrade deign delay delegate delete delight deliver delude deluge delve demand demean demolish
demonstrate demote denote denounce dent deny depart depend depict deplete deplore deploy deport
depose deposit depress deprive derail deride derive descend describe desert deserve design designate
desire desist despair despise destroy detach detail detain detect deteriorate determine detest
dethrone detonate detract devalue devastate develop deviate devise devote devour diagnose dial dice
dictate diet differ diffuse digest dignify digress dilate dilute diminish dine ding direct disable
disappear disappoint disarm disband discard discern discharge disclose disconnect discontinue
discount discourage discover discriminate discuss disdain disfigure disgrace disguise disgust
disinfect disintegrate dislike dislodge dismantle dismay dismiss dismount disobey disown dispatch
dispense disperse displace display displease dispose disprove dispute disqualify disregard disrupt
dissect dissent dissolve dissuade distill distinguish distort distract distress distribute distrust
disturb ditch dither dive diverge divert divide divorce divulge dock doctor document dodder dodge
doff dole dominate donate doodle doom dote double doubt douse down downgrade download dowse doze
draft drain dramatize drape drawl dread dream dredge drench dress dribble drift drill drizzle drone
drool droop drown drowse dry duck duel dump dunk dupe duplicate dust dwindle earn ease ebb eclipse
edge edify edit educate eject eke elaborate elapse elate elbow elect electrify elevate elicit
eliminate elope elude email emanate embalm embark embarrass embellish embezzle embody emboss embrace
embroider emerge emigrate emphasize employ empower empty emulate enable enact encase enchant
encircle enclose encode encounter encourage encroach encrust encrypt end endanger endear endeavor
endorse endow endure energize enfold enforce engage engrave engross engulf enhance enjoy enlarge
enlighten enlist enliven enrage enrich enroll enshrine enslave ensnare ensue ensure entail entangle
enter entertain enthrall enthuse entice entitle entomb entreat entrust entwine envelop envy equal
equate erase erect erode err erupt escalate escape escort establish esteem estimate etch evacuate
evade evaluate evaporate evict evoke evolve exaggerate exalt examine excavate exceed exchange excite
exclaim exclude excuse execute exempt exercise exert exhale exhaust exhibit exhort exhume exile
exist exit expand expect expedite expend experience experiment expire explain explode exploit
explore export expose expound express expunge extend extinguish extort extract extrude exude exult
fabricate face facilitate fade fail faint falsify falter fancy farm fascinate fashion fasten fathom
fatigue fatten favor fax faze fear feast feature feign feint fence fend ferment ferry fertilize
fester festoon fetch fetter feud fiddle fidget field figure filch file fill film filter finalize
finance finish fire fish fix fixate fizz fizzle flail flake flame flank flare flash flatten flatter
flaunt flavor flay fledge fleece flex flick flicker flinch flirt float flock flood floor floss
flounce flounder flour flourish flout flow flower fluctuate fluff flummox flunk flush fluster
flutter foam focus foil foist fold follow foment fondle fool forage force ford foreshadow forfeit
forge fork form formulate fortify foster foul found fracture frame fray frazzle freshen frighten
frisk frizz frost froth frown frustrate fry fuel fulfill fumble fume fumigate function fund furl
furnish fuse fuss gabble gain gallop galvanize gamble gambol gape garble garden gargle garner
garnish gash gasp gather gauge gawk gaze generalize generate gesture giggle gild gird gladden glance
glare glaze gleam glean glide glimmer glimpse glint glisten glitter gloat glorify gloss glow glower
glue gnarl gnash gnaw goad gobble golf goof gore gorge gossip gouge govern grace grade graduate
graft grant grapple grasp grate gratify graze grease greet grieve grill grimace gripe groan groom
grope ground group grouse grovel growl grumble grunt guard guess guffaw guide gulp gurgle gush
guzzle gyrate hack haggle hail halt halve hammer hamper hand handcuff handle hanker happen harass
harbor harden hark harm harmonize harness harpoon harrow harry harvest hash hassle hasten hatch hate
haul haunt head heal heap heat heave heckle hedge heed heft heighten help herald herd hesitate hew
hibernate highlight hijack hike hinder hinge hint hire hiss hitch hitchhike hoard hobble hoist
holler hollow hone honk honor hoodwink hook hoot hope horrify hose host hound house hover howl
huddle huff humble humiliate humor hunch hunger hunt hurdle hurl hurry hurtle hush hustle hydrate
hype hypnotize ice identify idle idolize ignite ignore illuminate illustrate imagine imbibe imbue
imitate immerse impact impair impale impart impeach impede impersonate implant implement implode
implore imply import impose impound impress imprint imprison improve improvise inch incite incline
include incorporate increase incubate indent indicate indict induce induct indulge infect infest
inflame inflate inflict influence inform infringe infuriate infuse ingest inhabit inhale inherit
inhibit initialize initiate inject injure ink innovate inquire inscribe insert insist inspect
inspire install instigate instill instruct insulate insult insure integrate intend intensify
interact intercept interchange interest interfere interpret interrogate interrupt intersect
intervene interview intimidate intone intrigue introduce intrude invade invent invert invest
investigate invite invoke involve irk iron irrigate irritate isolate issue itch itemize iterate
jabber jail jangle jeer jerk jest jettison jiggle jilt jingle jive join joke jolt jostle judge
juggle jump justify juxtapose kick kill kindle kiss knead knife knock label labor lace lack lament
laminate land languish lapse lash last latch lather laud laugh launch launder lavish layer laze
leach leak lean leap learn lease leash leaven lecture leer legalize lengthen lessen level levitate
levy liberate license lick lift light lighten like liken lilt limit limp line linger link liquefy
lisp list listen litter live liven load loaf loan loathe locate lock lodge loiter loll long look
loom loop loosen loot lope lounge love lower lubricate lull lumber lunge lurch lure lurk lust madden
magnify mail maim maintain malign manage mandate maneuver mangle manicure manifest manipulate
manufacture march marinate mark maroon marry marvel mash mask massage master match mate matter
mature maul maximize meander measure meddle mediate meditate meld mellow melt memorize menace mend
mention meow merge merit mesh mesmerize mess mew migrate milk mill mime mince mind mine mingle
minimize mint mire mirror misbehave misfire misinterpret misjudge misplace misprint misquote miss
mistreat mistrust misuse mix moan mobilize mock model moderate modernize modify moisten mold mollify
molt monitor moo mooch moor mope morph mortify mosey motivate mount mourn move mow muck muddle
muffle mulch mull multiply mumble munch murder murmur muse muster mutate mute mutter muzzle mystify
nail name narrate narrow navigate near need negate neglect negotiate neigh nest nestle nibble nick
nip nominate normalize notch note notice notify nourish nudge nullify numb number nurse nurture
nuzzle obey object oblige obliterate obscure observe obsess obstruct obtain occupy offend offer ogle
oil oink ooze open operate oppose oppress opt optimize orbit orchestrate ordain order organize
orient originate oust outlast outline outlive outnumber outpace outrage outrank outsmart outweigh
overcharge overcook overflow overhaul overheat overjoy overload overlook overpower overrate overrule
overshadow overturn overuse overwhelm overwork owe own oxidize pace pacify pack paddle paint pair
pamper pander pant parade paralyze parch pardon pare park parole parry parse part participate pass
paste patch patronize pause pave paw peal peck pedal peddle peek peel peep peer peeve pelt penalize
penetrate perceive perch perfect perform perish perjure permeate perplex persevere persist
personalize perspire persuade pertain perturb peruse pervade pester petrify phone photograph pick
pickle picture pierce pile pilfer pillage pilot pinch pine ping pinpoint pipe pique pitch pity pivot
placate place plague plait plant plaster play plead please pledge plonk plow pluck plumb plummet
plunder plunge plunk ply poach pocket point poise poison poke police polish poll pollinate pollute
ponder pool populate pore portend portray pose position possess post postpone pounce pound pour pout
power practice praise prance prattle pray preach precede preclude predict preen prepare prescribe
present preserve preside press presume pretend prevail prevent preview prey price prick prickle
pride prime primp print prioritize probe proceed process proclaim procure produce profess proffer
profit progress prohibit project prolong promise promote prompt pronounce propose prosecute prospect
prosper protect protest protrude prove provide provoke prowl prune pry publicize publish pucker puff
pull pulp pulsate pulse pulverize pummel pump punch puncture punish punt purchase purge purify
purloin purr pursue push putt puzzle quack quadruple quaff quake qualify quantify quarrel quash
quaver quell quench query question queue quibble quicken quiver quote race rack radiate rage raid
rain raise rake rally ramble ramp rampage range rank rankle ransack ransom rant rasp rate ratify
ration rattle ravage rave raze reach react realize reap reappear rear rearrange reason reassure
rebound rebuff rebuke recall recant recede receive recharge recite reckon reclaim recline recognize
recoil recommend reconcile reconsider reconstruct record recount recoup recover recreate recruit
rectify recycle redeem redirect reduce reek reel refill refine reflect reform refract refrain
refresh refuel refund refurbish refuse refute regain regale regard regenerate register regress
regulate rehash rehearse reign reimburse rein reinforce reject rejoice rejoin relapse relate relax
relay release relent relieve relish relive reload relocate rely remain remark remedy remember remind
remodel remove rename render renew renounce renovate rent reopen reorganize repair repeal repeat
repent rephrase replace replay replenish replicate reply report repose represent repress reprieve
reprint reproach reproduce repulse request require rescind rescue research resemble resent reserve
reside resign resist resolve resonate resort resound respect respond rest restart restock restore
restrain restrict result resume retail retain retire retort retrace retract retreat retrieve retry
return reunite reuse revamp reveal revel revenge revere reverse revert review revile revise revisit
revive revoke revolt revolve reward reword rework rhyme ridicule rile rinse riot ripen ripple risk
rival rivet roam roar roast rock roil roll romp roost root rope rotate round rouse rout rove row rue
ruffle ruin rule rumble ruminate rummage rumple rupture rush rust rustle sabotage sack sacrifice
sadden saddle sail salivate sally salt salute salvage sample sanction sand sashay satisfy saturate
saunter save savor saw scald scale scamper scare scatter scavenge scent schedule scheme scoff scold
scoop scoot scorch score scorn scour scourge scout scowl scrabble scramble scrape scratch scrawl
scream screech screen screw scribble scrimp scroll scrounge scrunch scrutinize scuff scuffle sculpt
scurry scuttle seal sear search season seat secede seclude secrete secure sedate seduce seed seem
seep seethe seize select sense sentence separate serve service settle sever sew shackle shade shadow
shamble shame shape share sharpen shatter shave shear sheathe shelter shelve shield shift shimmer
shimmy shine shirk shiver shock shoo shorten shoulder shout shove shovel show showcase shower shriek
shrivel shroud shuck shudder shuffle shunt shush sicken side sidetrack sidle sift sigh sight sign
signal signify silence simmer simper simplify simulate siphon situate size sizzle skate sketch skew
skewer skimp skitter skulk slack slacken slake slander slant slash slather slaughter slice slink
slither slobber slope slosh slouch sluice slumber slump slurp smack smash smear smell smelt smile
smirk smoke smolder smooch smooth smother smudge smuggle snack snake snare snarl snatch sneak sneer
sneeze snicker sniff sniffle snipe snitch snivel snoop snooze snore snort snow snuff snuffle snuggle
soak soar sober socialize soften soil solder solicit solidify solve soothe sort sound sow space
spank spare spark sparkle spatter spawn spear specialize specify speckle speculate spell spew spice
spike spill spiral splash splatter splay splice splint splinter splurge splutter spoil sponge
sponsor spoof spook spool spoon sport spout sprain sprawl spray sprinkle sprint spritz sprout spurn
spurt sputter squabble squander square squash squawk squeak squeal squeeze squelch squiggle squint
squirm squirt squish stabilize stack stage stagger stagnate stain stake stalk stall stammer stamp
stampede standardize staple starch stare start startle starve stash state stay steady steam steel
steep steer sterilize stew stiffen stifle stimulate stipple stitch stock stockpile stoke stomp stoop
store storm stow straddle straggle straighten strain strand strangle stray streak stream streamline
strengthen stress stretch strew stroke stroll struggle study stuff stumble stump stupefy stutter
style subdue subject submerge subscribe subside subsist substitute subtract subvert succeed succumb
suck suckle sue suffer suffice suffocate suffuse suggest suit sulk sully summarize summon sunbathe
sunder supervise supplant supplement supply support suppose suppress surf surface surge surmise
surmount surpass surprise surrender surround survey survive suspect suspend sustain suture swaddle
swagger swallow swamp swarm swathe sway sweat sweeten swell swelter swerve swill swindle swipe swirl
swish switch swivel swoon swoop swoosh symbolize sympathize synchronize tack tackle tail tailor
taint talk tally tame tamp tamper tangle tantalize tape taper target tarnish tarry taste tatter
tattle tattoo taunt tax team tease teem teeter teethe telegraph televise temper tempt tend tender
term terminate terrify test testify tether text thank thatch thaw theorize thicken thirst thrash
thread threaten thresh thrill thrive throng throttle thump thunder thwack thwart tick tickle tidy
tighten tile till tilt time tingle tinker tinkle tipple tire toast toddle toggle toil tolerate toll
toot topple torment torture toss total tote totter touch toughen tour tousle tout tow tower trace
track trade trail train traipse tramp trample transact transcend transcribe transform translate
transpire transport trash travel traverse trawl treasure treat tremble trespass trick trickle
trigger trill triple triumph trouble trounce trudge trump truncate trundle truss trust try tuck
tumble tune tunnel turn tussle tutor tweak tweet twiddle twine twinkle twirl twist twitch twitter
type typify unbuckle unbutton unchain unclasp uncoil uncork uncover uncurl underestimate underline
undermine undress undulate unearth unfasten unfold unfurl unhinge unhook unify unite unlace unlatch
unleash unload unlock unmask unnerve unpack unravel unroll unscrew unseal unseat unsettle untangle
unveil update upend upgrade uplift upload uproot upstage urge use usher usurp utilize utter vacate
vaccinate validate value vanish vanquish vaporize varnish vary vault veer veil vend vent ventilate
venture verge verify vex vibrate view vilify violate visit visualize voice volunteer vomit vote
vouch vow waddle wade waft wager waggle wail wait waive waken walk wallop wallow waltz wander wane
wangle want warble warm warn warp warrant wash waste watch water wave waver wax weaken wean weather
wedge weed weigh welcome weld whack wheedle wheel wheeze whimper whine whinny whirl whisk whisper
whistle whiten whittle whoop whoosh widen wield wiggle will wilt wince wink winnow wipe wire wish
wither witness wobble wonder woo woof work worm worry worsen worship wound wow wrangle wreak wreck
wrench wrest wrestle wriggle wrinkle writhe wrong yammer yank yawn yearn yell yelp yield yodel yowl
zest zing zoom
