abandonment abduction aberration abnormality abrasion abstraction absurdity acceleration
accommodation accompaniment accomplishment accreditation accumulation acknowledgement acknowledgment
acquisition activation addiction admin administration administrator adoption advancement adversary
adversity advertiser adviser advisor affection affiliation affinity affirmation affliction afterglow
aftershock aftertaste afterthought aggression airbag airbase airbrush airliner airlock airspace
airstrip airway algorithm alignment allegation allocation allotment allusion altercation ambiguity
amenity amputation analogue animation animator animosity annexation annotation annoyance annuity
anomaly antagonist anteroom antibiotic antibody antiquity app appetizer appraisal apprehension
apprenticeship appropriation archaeologist armband armrest arrowhead artifact aspiration assailant
assassination assertion assortment atrocity attainment attribution audiobook audition auditor
auditorium augmentation authorization autocorrect aversion awakening backache backbeat backboard
backend backhoe backing backlog backrest backseat backslash backstory backstroke backup bagpiper
ballgame ballpark ballplayer ballpoint bandstand bandwagon banknote bankruptcy barbell barcode
barista barnyard barstool baseboard baseline basketball bathhouse battleground beachfront beanbag
beanstalk bearing beating bedsheet bedspread beekeeper beginning bellhop belonging benchmark
beneficiary bestseller billfold billing binding biofuel biographer biography biopic birdbath
birdcage birdhouse birthmark birthright birthstone bitcoin blackout blockbuster blockchain blogger
bloodhound bloodstream bluebell bluebird boardroom boardwalk boathouse bodybuilder bodyguard
bombardment bombing bombshell bookbinder bookend booking bookseller bookworm borrower borrowing bot
bottleneck brainwave breadbasket breadcrumb breadstick breadwinner breakdown breakout breakup
breakwater briefing broadcaster broomstick bulldozer bullseye bumblebee bureaucrat buttonhole
buzzword cafeteria calibration calling camcorder campaigner campground cancellation candleholder
capability cappuccino caregiver caretaker carpool cartoonist cartwheel carving carwash caseworker
casing casting casualty catastrophe catchphrase categorization catwalk cellphone centimeter
certification chairperson chalkboard challenger changeling characterization chatbot chatroom
chatterbox checkbook checkerboard checklist checkout checkpoint checkup cheekbone cheesecake
chessboard chipset christening churchyard clarification classification classmate clearing
cliffhanger clipboard clipping clothespin clubhouse coalition coastguard coastline coating
cobblestone coder coffeehouse coffeepot collaboration collaborator collarbone collective collector
coloring columnist comeback coming commemoration commentator commissioner commodity commonality
communicator commuter compensation compilation completion complexion compression compulsion
computation concentration conception concession concoction concussion condemnation conditioner
condolence configuration confinement confirmation confiscation confrontation connotation consolation
constituency constituent constraint consultation contention contingency contraction contractor
contradiction controller convulsion cookbook coordination coordinator copyright corkscrew
cornerstone cornfield cornflake coronation correlation correspondent corruption cosplayer countdown
counterargument counterattack countertop courthouse courtroom covering coworker craving creditor
crossing crossroad crosswalk cryptocurrency cufflink customization cutting cyberattack daredevil
dartboard dashboard dataset daybed dealership dealing deception deckchair deduction defection
defendant deficiency deflection deformation deformity delegation deletion deliberation delinquent
demolition demotion denomination dependent depiction depletion deployment deposition depreciation
depression derivation descendant desertion designation desktop detachment detection detector
detention detergent detonation deviation diagnostic digression disability disagreement disclaimer
disclosure disconnection discrepancy dishcloth disinfectant disparity displacement disposition
disqualification disruption dissection dissertation dissolution distillation distortion distributor
diversion dongle doorframe doorstop dormitory downfall downside downturn drainpipe dramatization
drawback drawbridge drawstring dressing dropdown dropout dropping drugstore drumbeat drumstick
duplication dustbin dwelling dysfunction earache earbud earphone earpiece earplug earthling ebook
eccentricity economist ecosystem educator ejection elaboration elimination emission emoji emoticon
empowerment emulator enchantment encouragement ending endowment enforcement engraving enhancement
enlargement enlightenment enrichment enrollment entitlement entrepreneur environmentalist equivalent
escalation espresso estimation etching eternity ethnicity evacuation eventuality eviction
exaggeration examiner excavation exclusion execution executive exemption exhalation expansion
expiration exposition extinction extortion extraction extremist extremity eyesore fabrication
facilitator failing fairground fairytale fanbase farmstead fastening fatality festivity filename
filing filling filmmaker finalist fingerboard firehouse firewall fishbowl fitting fixation fixing
flagship flashback flashcard flatbread flatmate flavoring fledgling flirtation floodgate floodlight
floorboard flowchart flowerbed flowerpot fluctuation foodie footbridge foothold footing footstool
foreboding forefather forefinger foreground forerunner formality formulation fortification framework
fraternity freelancer frontend frontrunner frosting frustration fulfillment fundraiser furnishing
gamekeeper gatekeeper gathering gearbox gelding generality generalization geologist getaway gigabyte
giveaway goalkeeper goalpost godmother goosebump granddaughter grandfather grandmother grandstand
gravestone greengrocer greeting groundhog grouping guardrail guidebook hackathon hairbrush hairdryer
hairstyle hallucination handbrake handcart handlebar handprint handset handstand hanging hangout
hangover happening hardback hashtag hatchback hatchling headboard heading headlamp headrest
headstone hearing heartache heartbreak heartthrob heatwave heavyweight helpdesk helping helpline
hesitation holding homecoming homemaker homeowner homepage hometown honeymoon hostility hotdog
hotline hotspot houseboat houseguest housekeeper housemate houseplant housing hoverboard humiliation
hyperlink icebreaker icing identification identifier illumination impairment impediment
impersonation implementation imposition impossibility imprisonment improbability improvisation
impurity inaccuracy inauguration inbox incantation incarnation inclination incompatibility
inconsistency indentation indictment induction inequality inequity infatuation infestation
infidelity infirmity inflammation inflection influencer infographic infraction infrastructure
infringement inhalation inhibition initiation injection injunction inkling innkeeper innovation
inoculation inquisition insecurity insertion insinuation installer installment instrumental
integration intensity interception interface intermission internship interpretation interrogation
intervention interviewer intonation intrusion intuition invasion invocation involvement irregularity
irritation jackhammer jellybean jurisdiction justification keychain keystroke kickoff killing
kilobyte kilometer kingfisher lampshade landing landline lawmaker lawnmower leaning leaving lecturer
legislator legislature lifejacket lifesaver lifespan lifestyle lineup listing livestream locality
lockdown lodging login logout longing loudspeaker lunchbox mailing makeover making malfunction
manifestation manipulation mannerism mapping marking masterclass masterwork matching matchmaker
matchstick mediator medication meditation meetup megabyte megapixel meltdown membership meme
metabolism methodology microchip microplastic microprocessor migration millennial milligram
millimeter mindset minefield minivan miscalculation miscommunication misconception misgiving
misinterpretation misrepresentation moderator modulation moisturizer molding monstrosity mooring
motherboard motivation motorbike motorboat motorway mountainside mountaintop mousetrap mouthpiece
mudslide mugging multiplication municipality musing namesake narration nationality newbie newlywed
newscaster newsfeed newsroom newsstand nightingale nightstand notation nutcracker nutritionist
obscenity obsession obstruction occurrence offender offering opening optimization organizer
orientation oscillation outfielder outpouring overpass pacemaker painkiller pairing pandemic
paperclip paperweight paramedic parting passageway passcode paycheck payday payload payoff payout
paywall peacekeeper peacemaker peculiarity pediatrician penthouse peppercorn peppermint perception
permutation perpetrator persecution pesticide pharmacist philanthropist philosophy physicist
pickpocket pillowcase pincushion placeholder placemat placement planting playhouse playlist playoff
playroom plaything playwright plugin podcast podcaster ponytail popup postcode posting postponement
pothole powerhouse practicality practitioner precaution precondition predecessor predicament
premonition preoccupation preposition prequel presenter preservative pressing presumption
principality printing probability proceeding procession processor proclamation procurement
progression prohibition projection promoter pronunciation proposition proprietor prosecution
prosecutor protagonist protection protester provision provocation psychiatrist pullover pushover
quarterback racecar racehorse racetrack rainforest rainstorm rambling ramification ranking rating
realization rebellion reception receptionist recession recipient recitation reckoning recollection
reconciliation recording recreation recruiter recruitment reduction reenactment refinement rehearsal
reimbursement reincarnation reinforcement rejection relocation remix rendering rendition renovation
reorganization repayment repercussion repetition representation reproduction resemblance resentment
resignation restoration retailer retirement revelation reviewer revision ringleader ringtone
riverboat roadblock roadmap rollercoaster rotation roundabout router ruling rumbling runaway
safeguard salutation sampling sandstorm scaffolding scapegoat schoolboy schoolgirl schoolhouse
schoolmate schoolteacher scolding scoreboard scorecard screening screenplay screensaver screenshot
screenwriter searchlight seasoning seatbelt security selfie sensibility sensitivity separation
serving setback shoestring shooting shopfront shoplifter shoreline shortcoming showdown showing
showroom shutdown sidebar sideboard sideline siding sighting signing similarity simplification
simulation sitting skydiver sledgehammer sleepover sleepwalker slideshow slowdown smartphone
smartwatch smattering snowdrift snowfall snowmobile snowplow sorority soundtrack spacesuit spammer
specialization speculation spelling spiderweb spoiler sponsorship spoonful springboard sprinkling
stagecoach stairwell stakeholder standing standpoint startup staycation stepbrother stepdaughter
stepfather stepladder stepmother stepsister stepson stipulation stirring stockbroker stockholder
storefront storeroom storybook storyline strategist streetcar streetlight stronghold stuffing
subcommittee subcontractor subdivision subheading subscriber substitution subtitle subtraction
successor suffering sunburn sunroof superfood superintendent superlative superpower superstar
supplier supporter supposition surfboard suspension suspicion swelling swordfight tablespoonful
tabletop taillight takeaway takeoff takeover taskmaster tasting teabag teaching teaspoonful
technicality technologist telecommunication temperament terabyte termination thanksgiving therapist
thrashing thumbnail thunderbolt thundercloud tightrope timeframe timekeeper timeline timeout
timepiece timestamp toolbar toothache touchdown touchpad touchscreen townhouse tracing trackpad
tracksuit tradeoff trailblazer trailhead training transcription transfusion transgression translator
transmitter trendsetter tribulation trimming triviality troublemaker truckload tumbleweed turnaround
turnover turnstile turntable turtleneck typeface uncertainty undercurrent undergraduate underling
underpinning undershirt understatement undertaker undertaking unveiling upbringing upside username
vaccination validation valuation variation ventilator verification videogame viewing visitation
visualization vlog vlogger voicemail volleyball vulnerability waistband waistcoat waistline
walkthrough wallflower wallpaper wandering washcloth washing wastebasket wasteland watchtower
waterfront watermark wavelength webcam webcast webinar webpage wedding weeknight wetsuit whipping
whispering whistleblower whiteboard wiki wildflower windbreaker windowpane windowsill windshield
wineglass wishbone wishlist withdrawal woodcutter workaround workflow workforce workhorse workload
worksheet workspace workstation wormhole wrapping wristwatch wrongdoing yearning zookeeper
