abduction aberration abnormality abrasion abstraction absurdity acceleration accommodation
accreditation accumulation acquisition activation addiction admin administration adoption adversity
affection affiliation affinity affirmation affliction afterglow aftershock aftertaste afterthought
aggression airbag airbase airbrush airliner airlock airspace airstrip airway algorithm allegation
allocation allusion altercation ambiguity amenity amputation animation animator animosity annexation
annotation annuity anteroom antiquity app apprehension appropriation armband armrest arrowhead
artifact aspiration assassination assertion atrocity attribution audiobook audition augmentation
authorization autocorrect aversion awakening backache backbeat backboard backend backhoe backing
backlog backrest backseat backslash backstory backstroke backup bagpiper ballgame ballpark
ballplayer ballpoint bandstand bandwagon banknote barbell barcode barista barnyard barstool
baseboard baseline basketball bathhouse battleground beachfront beanbag beanstalk bearing beating
bedsheet bedspread beekeeper beginning bellhop belonging benchmark bestseller billfold billing
binding biofuel biopic birdbath birdcage birdhouse birthmark birthright birthstone bitcoin blackout
blockbuster blockchain blogger bloodhound bloodstream bluebell bluebird boardroom boardwalk
boathouse bodybuilder bodyguard bombing bombshell bookbinder bookend booking bookseller bookworm
borrowing bot bottleneck brainwave breadbasket breadcrumb breadstick breadwinner breakdown breakout
breakup breakwater briefing broomstick bulldozer bullseye bumblebee buttonhole buzzword calibration
calling camcorder campground cancellation candleholder capability cappuccino caregiver caretaker
carpool cartwheel carving carwash caseworker casing casting catchphrase categorization catwalk
cellphone certification chairperson chalkboard changeling characterization chatbot chatroom
chatterbox checkbook checkerboard checklist checkout checkpoint checkup cheekbone cheesecake
chessboard chipset christening churchyard clarification classification classmate clearing
cliffhanger clipboard clipping clothespin clubhouse coalition coastguard coastline coating
cobblestone coder coffeehouse coffeepot collaboration collarbone collective coloring comeback coming
commemoration commodity commonality compensation compilation completion complexion compression
compulsion computation concentration conception concession concoction concussion condemnation
configuration confirmation confiscation confrontation connotation consolation consultation
contention contraction contradiction convulsion cookbook coordination copyright corkscrew
cornerstone cornfield cornflake coronation correlation corruption cosplayer countdown counterattack
countertop courthouse courtroom covering coworker craving crossing crossroad crosswalk
cryptocurrency cufflink customization cutting cyberattack daredevil dartboard dashboard dataset
daybed dealing deception deckchair deduction defection deflection deformation deformity delegation
deletion deliberation demolition demotion denomination depiction depletion deposition depreciation
depression derivation desertion designation desktop detection detention detonation deviation
digression disability disagreement disconnection dishcloth disparity disposition disqualification
disruption dissection dissertation dissolution distillation distortion diversion dongle doorframe
doorstop downfall downside downturn drainpipe dramatization drawback drawbridge drawstring dressing
dropdown dropout dropping drugstore drumbeat drumstick duplication dustbin dwelling dysfunction
earache earbud earphone earpiece earplug earthling ebook eccentricity ecosystem ejection elaboration
elimination emission emoji emoticon emulator ending engraving escalation espresso estimation etching
eternity ethnicity evacuation eventuality eviction exaggeration excavation exclusion execution
exemption exhalation expansion expiration exposition extinction extortion extraction extremity
eyesore fabrication failing fairground fairytale fanbase farmstead fastening fatality festivity
filename filing filling filmmaker fingerboard firehouse firewall fishbowl fitting fixation fixing
flagship flashback flashcard flatbread flatmate flavoring fledgling flirtation floodgate floodlight
floorboard flowchart flowerbed flowerpot fluctuation foodie footbridge foothold footing footstool
foreboding forefather forefinger foreground forerunner formality formulation fortification framework
fraternity freelancer frontend frontrunner frosting frustration furnishing gamekeeper gatekeeper
gathering gearbox gelding generality generalization getaway gigabyte giveaway goalkeeper goalpost
godmother goosebump granddaughter grandfather grandmother grandstand gravestone greengrocer greeting
groundhog grouping guardrail guidebook hackathon hairbrush hairdryer hairstyle hallucination
handbrake handcart handlebar handprint handset handstand hanging hangout hangover happening hardback
hashtag hatchback hatchling headboard heading headlamp headrest headstone hearing heartache
heartbreak heartthrob heatwave heavyweight helpdesk helping helpline hesitation holding homecoming
homemaker homeowner homepage hometown honeymoon hostility hotdog hotline hotspot houseboat
houseguest housekeeper housemate houseplant housing hoverboard humiliation hyperlink icebreaker
icing identification illumination impersonation implementation imposition impossibility
improbability improvisation impurity inauguration inbox incantation incarnation inclination
incompatibility indentation induction inequality inequity infatuation infestation infidelity
infirmity inflammation inflection influencer infographic infraction inhalation inhibition initiation
injection injunction inkling innkeeper innovation inoculation inquisition insecurity insertion
insinuation installer integration intensity interception interface intermission interpretation
interrogation intervention intonation intrusion intuition invasion invocation irregularity
irritation jackhammer jellybean jurisdiction justification keychain keystroke kickoff killing
kilobyte kingfisher lampshade landing landline lawmaker lawnmower leaning leaving lifejacket
lifesaver lifespan lifestyle lineup listing livestream locality lockdown lodging login logout
longing loudspeaker lunchbox mailing makeover making malfunction manifestation manipulation mapping
marking masterclass matching matchmaker matchstick medication meditation meetup megabyte megapixel
meltdown meme microchip microplastic microprocessor migration millennial mindset minefield minivan
miscalculation miscommunication misconception misgiving misinterpretation misrepresentation
moderator modulation molding monstrosity mooring motherboard motivation motorbike motorboat motorway
mountainside mountaintop mousetrap mouthpiece mudslide mugging multiplication municipality musing
namesake narration nationality newbie newlywed newscaster newsfeed newsroom newsstand nightingale
nightstand notation nutcracker obscenity obsession obstruction offering opening optimization
orientation oscillation outfielder outpouring overpass pacemaker painkiller pairing pandemic
paperclip paperweight parting passageway passcode paycheck payday payload payoff payout paywall
peacekeeper peacemaker peculiarity penthouse peppercorn peppermint perception permutation
persecution pickpocket pillowcase pincushion placeholder placemat planting playhouse playlist
playoff playroom plaything playwright plugin podcast podcaster ponytail popup postcode posting
pothole powerhouse practicality precaution precondition premonition preoccupation preposition
prequel pressing presumption principality printing probability proceeding procession processor
proclamation progression prohibition projection pronunciation proposition prosecution protection
provision provocation pullover pushover quarterback racecar racehorse racetrack rainforest rainstorm
rambling ramification ranking rating realization rebellion reception recession recitation reckoning
recollection reconciliation recording recreation reduction reincarnation rejection relocation remix
rendering rendition renovation reorganization repercussion repetition representation reproduction
resignation restoration revelation revision ringleader ringtone riverboat roadblock roadmap
rollercoaster rotation roundabout router ruling rumbling runaway safeguard salutation sampling
sandstorm scaffolding scapegoat schoolboy schoolgirl schoolhouse schoolmate schoolteacher scolding
scoreboard scorecard screening screenplay screensaver screenshot screenwriter searchlight seasoning
seatbelt security selfie sensibility sensitivity separation serving setback shoestring shooting
shopfront shoplifter shoreline shortcoming showdown showing showroom shutdown sidebar sideboard
sideline siding sighting signing similarity simplification simulation sitting skydiver sledgehammer
sleepover sleepwalker slideshow slowdown smartphone smartwatch smattering snowdrift snowfall
snowmobile snowplow sorority soundtrack spacesuit spammer specialization speculation spelling
spiderweb spoiler spoonful springboard sprinkling stagecoach stairwell stakeholder standing
standpoint startup staycation stepbrother stepdaughter stepfather stepladder stepmother stepsister
stepson stipulation stirring stockbroker stockholder storefront storeroom storybook storyline
streetcar streetlight stronghold stuffing subdivision subheading subscriber substitution subtitle
subtraction suffering sunburn sunroof superfood superpower superstar supposition surfboard
suspension suspicion swelling swordfight tablespoonful tabletop taillight takeaway takeoff takeover
taskmaster tasting teabag teaching teaspoonful technicality telecommunication terabyte termination
thanksgiving thrashing thumbnail thunderbolt thundercloud tightrope timeframe timekeeper timeline
timeout timepiece timestamp toolbar toothache touchdown touchpad touchscreen townhouse tracing
trackpad tracksuit tradeoff trailblazer trailhead training transcription transfusion transgression
trendsetter tribulation trimming triviality troublemaker truckload tumbleweed turnaround turnover
turnstile turntable turtleneck typeface undercurrent undergraduate underling underpinning undershirt
understatement undertaker undertaking unveiling upbringing upside username vaccination validation
valuation variation verification videogame viewing visitation visualization vlog vlogger voicemail
volleyball vulnerability waistband waistcoat waistline walkthrough wallflower wallpaper wandering
washcloth washing wastebasket wasteland watchtower waterfront watermark wavelength webcam webcast
webinar webpage wedding weeknight wetsuit whipping whispering whistleblower whiteboard wiki
wildflower windbreaker windowpane windowsill windshield wineglass wishbone wishlist woodcutter
workaround workflow workforce workhorse workload worksheet workspace workstation wormhole wrapping
wristwatch wrongdoing yearning zookeeper
