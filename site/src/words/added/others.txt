abdication abnormally abolition abruptness absently absentminded absentmindedly absentmindedness
absorption abstractly absurdly abundantly abysmally academically acceptability acceptably
accessibility accessibly acclimation accountability accusingly acidity acoustically adamantly
adaptability additionally adequately admirably admiringly admittedly adorably adoration adulation
adventurously adventurousness adversely aeration aesthetically affectionately affordability
affordably aftercare afterlife aftermath aftershave aggravation aggressively aggressiveness
agitation agreeably aimlessly aimlessness aircraft airflow airily airiness airmail airtime alacrity
alarmingly alertness alienation allegedly alleviation aloofness alphabetically alternately
alternation ambiguously ambitiously amiably amicably amortization amplification amusingly
analytically analytics angriness annihilation annoyingly anonymity anonymously anxiously
apologetically appallingly appealingly applesauce applicability appreciatively apprehensively
appropriately appropriateness approvingly aptness arbitrarily architecturally ardently arduously
arguably arrogantly artfully articulation artificially artistically assertively assertiveness
assimilation assuredly astonishingly astronomically astutely athletically atrociously attentively
attentiveness attractively attractiveness attrition audibly authentically authentication
authenticity automation availability awesomeness awfulness awkwardness backbreaking backhanded
bagginess baldness balminess bandwidth bareback bareness bashfully bashfulness bathwater battiness
beachwear beadiness beautification beefiness belatedly believability bigness biodegradable
biodiversity biologically biotechnology bitterness bittersweet blackness blandness blankness
blatantly bleakly bleakness bleariness blindness blissfully blithely blitheness blogged blogging
blondness bloodiness bloodshed bloodthirsty blotchiness blueness bluetooth bluntness blurriness
boastfully bodybuilding bogginess boldness boniness bookkeeping bookshelves boringly bossily
bossiness bounciness boxiness brainchild braininess brainpower brashly brashness brassiness
braveness brawniness brazenly breathable breathlessly breathlessness breathtakingly breezily
breeziness briefness brininess briskness brittleness broadminded broadness brokenly brokenness
brusquely brutality brutally bubbliness bulbously bulkiness bulletproof bumpiness burliness
bushiness businesslike businessmen businesswoman businesswomen buttermilk callously callousness
calmness cameraman cameramen candlelit canniness capably captivation carefulness carelessness
casualness catchiness categorically cattiness causality cautiousness ceaselessly centrally chairmen
chairwoman chalkiness chanciness characteristically charitably charmingly chastity chattiness
cheapness cheekily cheekiness cheerfulness cheeriness cheerleading cheesiness chemically chewiness
childbirth childcare childishly childishness childproof chilliness choosiness choppiness chronically
chronologically chubbiness chumminess chunkiness circumnavigation civilly clamminess classically
classiness cleanness clearness clerically cleverness clickable clickbait clinginess clinically
closeness cloudiness clumsiness clunkiness coarsely coarseness cockily cockiness cognition
coherently cohesion cohesiveness coincidentally coldness collation collectively collusion
colonization colorfully combustion comfiness comically commercialization commercially compactness
comparably comparatively compassionately compatibility compellingly competently competitively
competitiveness completeness comprehension comprehensively compulsively conceivably conceptually
concisely conciseness conclusively concurrently condensation conditionally conductivity
confidentiality confidentially conformity confusingly congestion congratulation congressman
congresswoman conically connectivity consciously conscription consecutively consequently
conservatively considerably considerately consistently consolidation conspicuously consternation
constructively contagiously contamination contemplation contentedly continually continuity
continuously contrition controversially conveniently conventionally conversely convincingly coolness
cooperatively copiously cordially cornbread corniness cornstarch correctness correspondingly
corrosion cosplay costliness counterclockwise counterproductive countryman countrymen courageously
courteously covertly coyness coziness crabbiness craftiness craftsmen cragginess crankiness
craziness creakiness creaminess creatively credibility credibly creepily creepiness cremation
criminally crispiness crispness critically crookedly crookedness crucially crudeness cruelness
crumbliness crumminess crunchiness crustiness cryptically crypto cuddliness culpability cultivation
culturally cumulatively cunningly curiously curliness curtness curviness cushiness customarily
customizable cuteness cyber cyberbullying cybercrime cybersecurity cyberspace cynically daftness
daintily daintiness dankness daringly daycare dazzlingly deadliness deafness dearness deceitfully
decently decentralization deceptively decidedly decisively decisiveness decomposition decompression
decryption deepness defensively defensiveness defiantly definitively deflation deforestation
deftness degradation dehydration dejectedly delicately deliciously deliciousness delightedly
delightfully democratically denseness dependability dependably deportation depravity depressingly
deprivation deservedly desirability desirously desolation desperation destructively destructiveness
deterioration devastation deviously devotedly devoutly dewiness dexterously diagonally dictation
differentiation differently diffusion digestion digitally dilation diligently dinginess dinkiness
dinnertime diplomatically directness direness dirtiness disappointingly disapprovingly disastrously
discreetly discretion discrimination disgracefully disgustingly dishonestly disinformation
disintegration dismally dismissively disorientation disproportionately disrespectfully
dissatisfaction dissemination distantly distinctively distinctiveness disturbingly divinely
dizziness documentation dodginess domestically domestication domesticity domination dottiness
doubtfully dowdiness downhearted downiness downtime downtrodden downwards draftiness drastically
dreadfully dreaminess drearily dreariness dressiness droopiness drunkenly drunkenness dubiously
dumbness dumpiness durability duskiness dustiness dutifully dynamically eagerness earliness
earnestly earnestness earsplitting earthenware earthiness easiness ecologically ecommerce
economically ecotourism ecstatically edginess educationally eeriness effectiveness effortlessly
elaborately elasticity electrically electrification electronically elegantly eligibility eloquently
emanation emancipation embarrassingly emigration eminently emotionally emphatically empirically
emulation encouragingly encryption energetically engineering enjoyably enormously enthusiastically
enviously environmentally equalization eradication erratically erroneously esports eternally
ethically ethnically evaporation evasively evenness evidently exasperation exceedingly excellently
exceptionally excessively excitedly exclusivity exhaustively exhilaration expectantly expensively
experimentally expertly explicitly exploitation explosively exponentially expressively
expressiveness expressivity exquisitely extensively extermination externally extraordinarily
extravagantly exuberantly eyeglasses eyewitnesses fabulously facilitation factually fainthearted
faintness faithfulness falseness familiarity fanciness fantastically farsighted farsightedness
fascination fashionably fatness fattiness fatuously faultiness favorably fearfully fearfulness
fearlessly fearlessness feasibility federally feebleness feistiness femininity fermentation
ferociously fertilization fervently feverishly fickleness fierceness fieriness figuratively
filminess filthiness filtration financially fineness firefighting firepower firmware fiscally
fishermen fishiness fitfully fittingly fizziness flabbiness flagrantly flakiness flamboyantly
flashiness flatness flawlessly fleeciness fleetingly fleshiness flexibly flightiness flimsiness
flippantly floppiness fluffiness foaminess fogginess foolishness forcefully forcefulness
forgetfulness forlornly forthcoming fourthly foxiness fractiously fragility fragmentation frailness
frankness frantically freakishly freshmen frighteningly frightfully frilliness friskiness
frivolously frizziness frostily frostiness frothiness frugality fruitfulness fruitiness fruitlessly
frumpiness frustratingly fumigation functionally fundamentally funkiness funniness furriness
fussiness fuzziness gallantly gameplay gaminess garrulously gassiness gaudiness gauntness gawkiness
genetically gentleness gentrification genuineness geographically geolocation geometrically
germination gestation ghastliness giddiness gingerbread gingersnap gingersnaps glamorously glaringly
glassiness glitziness globalization gloominess glorification gloriously glossiness goodhearted
goofiness gorgeously goriness gracefulness graciously graciousness graininess grammatically
grandchildren grandness grassiness gratefulness gratification gratuitously gravitation grayness
greasiness greediness greenness gregariously grievously griminess grittiness groggily grogginess
grooviness grossness grotesquely grouchiness groundbreaking groundwater grubbiness grudgingly
gruffness grumpiness guardedly guiltiness gullibility gumminess gustiness gutsiness habitually
hairiness halfhearted halfheartedly haltingly handicapped handiness handpicked handsomely
haphazardly hardily hardiness hardworking harmlessly harmlessness harmoniously harshness hastiness
haughtiness hauntingly hazardously haziness headiness headscarves healthcare healthily healthiness
heartbreaking heartiness heartlessly heartlessness heartwarming heaviness heftiness heinously
helically helpfulness helplessly helplessness heroically hesitantly hibernation hideously
hilariously hilliness hoariness hoarseness hollowness homelessness homeliness homesickness honorably
hopefulness hopelessly hopelessness horizontally horrifically hospitably hospitalization hotness
housekeeping housewarming housewives huffily huffiness hugeness humbleness humongously humorously
hungriness huskiness hydration hyperactivity hyperinflation hypertext hypothetically hysterically
iciness ickiness identically idiotically idleness ignorantly illegally illicitly illogically
imaginatively immaculately immaturity immeasurably imminently immobility immorality immortality
immunization impartiality impartially impassively impeccably imperceptibly imperfectly impiously
implicitly impolitely impossibly impractically imprecisely impressively improbably improperly
impulsively inaccurately inactivity inadequately inadvertently inappropriately inattention
incessantly incidentally inclusiveness inclusivity incoherently incompletely inconsistently
inconveniently incorporation incorrectly incredulity incredulously incrementally incubation
indebtedness indecision indecisiveness indefinitely independently indifferently indigestion
indignantly indignation indiscriminately individuality individually industrialization industriously
ineffectively ineffectiveness inefficiently inescapably inevitability inevitably inexpensively
inexplicably infamously inferiority infertility infinitely inflexibility informally infrequently
ingeniously inherently initialization inkiness innately innocently inquisitively insanely
insensitivity insidiously insincerity insistently instability instantaneously instigation
instinctively instrumentation insufficiently insulation intellectually intelligently intensification
intensively interactively interchangeably interconnection interestingly intermittently internally
internationally intimately intimidation intoxication intricately intrinsically intuitively
invariably inventiveness inversely invincibility invisibility invisibly invitingly involuntarily
ironically irrationality irrationally irregularly irresistibly irresponsibility irresponsibly
irreversibly irrevocably irrigation irritability irritably itchiness jauntiness jazziness jealously
jerkiness joblessness jolliness jowliness joyfulness jubilation judiciously juiciness jumpiness
kindliness kitchenware knobbiness knottiness kookiness laboriously laciness lameness lamination
lankiness largeness laterally laughably laughingly lawlessness laxness leafiness leakiness leanness
leeriness legalization legibility legitimately lengthiness leniently levelheaded levitation
lexically liberation lifelessly lightheaded lighthearted lightheartedness likeliness linearly
linguistically listlessly listlessness litheness litigation liveliness loaminess localization
loftiness logistically longstanding looniness loopiness looseness lousiness loveliness lowliness
lowness lubrication luckiness ludicrously luminously lumpiness lusciously lushness lustiness
lustrously luxuriously lyrically magnetically magnification magnificently majestically maliciously
malnutrition manginess manliness marginally marination marketability marshiness marvelously
masculinity masterfully materially mathematically maturely maximization mealiness meaningfully
meaninglessness measliness measurably meatiness mechanically mechanization mediation melodiously
memorization mercifully mercilessly merriness messiness metadata metaphorically methodically
meticulously metrically microscopically mightiness militarily milkiness mindfully mindfulness
mindlessly minimally minimization mintiness miraculously mischievously misinformation mistakenly
mistiness mitigation mobilization mockingly moderately moderation modernization moistness moldiness
momentarily momentously monetization monotonously monstrously monumentally moodiness morbidly
mortification mossiness mountainously mournfully mousiness mouthwatering muckiness muddiness
mugginess multimedia multiplayer murderously murkiness mushiness musicality muskiness mustiness
mutinously mystically mythically nakedness nanotechnology narrowness nastiness nationalization
nattiness naughtiness nauseously nautically nearsighted nearsightedness nebulously neediness
needlessly nefariously negatively negativity negligently nerdiness nervousness newspaperman
niftiness nimbleness nippiness nobleness noiselessly noisiness nonchalantly normalization nosiness
nostalgically noticeably notoriously notwithstanding noxiously numerically numerously nutritionally
nutritiously nuttiness obediently objectively objectivity obliteration obliviously obnoxiously
obscurely obsessively obstinately odiously odorously offensively offhandedly officiously oiliness
oldness onerously openhearted operationally optically optimally optimistically optionally
orchestration orderliness organically originality origination ostensibly outlandishly outrageously
outspokenness outstandingly overpopulation overpriced overqualified overwhelmingly painlessly
painstaking painstakingly paltriness paradoxically parlously participation pasteurization pastiness
patchiness pathetically patriotically peacefulness peacekeeping peachiness pearliness pendulously
penetration peppiness perceptively perilously periodically perkiness permeation permissiveness
perniciously perpetually persistently personalization personification perspiration persuasively
persuasiveness peskiness pessimistically pettiness phenomenally philosophically phishing
phonetically phoniness pickiness pinkness piratically pithiness placation plausibility pleasantness
pleasingly plenteously plentifully pluckiness plumpness plushness podcasting poetically poignantly
pointiness pointlessly pointlessness poisonously polarization policewoman pollination ponderously
poorness populously porously portability portentously portliness poshness positivity possessively
possessiveness posthumously powerlessness pragmatically precariously preciously precociously
predictability predictably predominantly prematurely preparedness preposterously prettiness
prickliness prissiness privatization proactively procrastination prodigiously productively
professionally proficiently profitability profitably programmable progressively prohibitively
proliferation prominently propagation propitiously proportionally prosperously protectively
proudness provisionally provocatively psychologically pudginess puffiness pugnaciously pulpiness
punctuality puniness purification purposefully pushiness quaintness qualitatively quantitatively
queasiness querulously questionably questioningly quirkiness quizzically raciness radioactivity
raininess rambunctiously rancorously ranginess ransomware rapaciously rapturously raspiness
ratification rationality rattiness readability realistically reassuringly rebelliously
rebelliousness rebuilding rechargeable reciprocity recklessness recognizably reconstruction
recuperation recursively reediness reflexively refreshingly regeneration regretfully regrettably
rehabilitation rejuvenation relentlessly reliability religiously remorsefully remuneration
repetitiously replication resentfully resoundingly resourcefulness respectability respectably
respectively respiration responsibly responsiveness restlessness resuscitation retaliation
retribution retroactively retrospectively reunification rhetorically rhythmically righteously
righteousness riskiness ritziness roadworks rockiness romantically roominess ruddiness ruggedness
runniness rustiness ruthlessness sacredness safeness sagaciously salespeople salesperson saleswoman
salinity salivation saltiness sandiness saneness sanitation sappiness sarcastically sassiness
satirically satisfactorily satisfyingly saturation sauciness scalability scalable scaliness
scandalously scantiness scarceness scariness schoolchildren scientifically scornfully scrappiness
scratchiness scrawniness scrollable scruffiness scrumptiously scrupulously seamlessly searchable
seasickness seasonally secretively secretiveness seductively sedulously seediness segregation
selectively selfishness selflessly selflessness sensationally senselessly sensitively sensuously
sentimentality sentimentally sequentially seriousness severeness shabbiness shadiness shagginess
shakiness shallowness shamefully shamelessly shamelessness shareable sheepishly sheerness shiftiness
shininess shockingly shoddily shoddiness shortsighted shortsightedness showiness shrewdness
shrillness sickliness sightseeing silkiness siltiness simpleness simultaneously sinuously
skateboarding skeptically sketchiness skimpiness skinniness slanderously sleaziness sleekness
sleepiness sleeplessly sleeplessness sleepwalking slenderness slickness slightness sliminess
slinkiness slipperiness sloppiness sluggishly sluggishness slushiness smelliness smogginess
smokiness snakiness snappiness snazziness sneakiness snootiness snowboarding snowiness soapiness
sociability socialization softhearted sogginess solicitously sonorously soothingly sootiness
soppiness sorriness sorrowfully soundlessly soupiness spaciously spaciousness spammed spamming
sparseness specificity speciously spectacularly speediness spherically spiffiness spikiness
spindliness spininess spirituality spiritually spokesmen spokesperson spokeswoman sponginess
spontaneity spontaneously spookiness sporadically sportiness sportsmen spottiness springiness
spunkiness spuriously squeakiness squishiness stabilization staggeringly standardization starchiness
starriness startlingly stateliness statesmen statistically steadfastness stealthiness steaminess
steeliness stepchildren stereotypically sterilization stimulation stinginess stinkiness stockiness
stodginess stoniness storminess storytelling straightforwardly straightness strategically
streakiness strenuously stretchiness stringiness strongness structurally stubbiness stubbornness
stumpiness stunningly stupendously stylistically subconsciously subjectively subjectivity
substantially subtleness successively sudsiness suffocation suggestively suitability sulkiness
sultriness sumptuously sunnily sunniness superficiality superficially superheroes superiority
superstitiously supervision surreptitiously susceptibility suspiciously sustainability sustainably
swampiness swankiness swarthiness sweatiness symbolically symmetrically sympathetically
synchronization synonymously synthetically systematically tackiness tactfully tactfulness tactically
tallness tameness tangibly tanginess tantalizingly tardiness tastefully tastiness tattiness tautness
tawdriness tawniness tearfully teariness teasingly technologically tediously teeniness telecommuting
tellingly temptingly tenaciously tenderness tenseness tentatively tenuously terminally terrifically
terrifyingly terseness testiness thankfulness theatrically thematically theoretically thereabouts
thereafter thinness thirstiness thorniness thoroughbred thoroughness thoughtfulness thoughtlessly
thoughtlessness threateningly thriftiness thunderously thunderstruck tidiness tightness timelessness
timeliness timesaving timorously tininess tinniness tipsily tipsiness tiredness tirelessly
toastiness togetherness tolerably toleration toothiness topically tortuously touchiness townspeople
trailblazing traitorously transparently trashiness treacherously tremulously trendiness trepidation
trickiness triteness triumphantly tropically troubleshooting truncation trustiness trustworthiness
truthfulness tubbiness tumultuously twistiness twitchiness tyrannically unacceptably unambiguously
unanimity unanimously unavoidably unbearably unbelievably uncannily unceremoniously uncomfortably
uncommonly unconditionally unconsciously unconsciousness uncontrollably unctuously undeniably
underestimation underprivileged understandably underweight undulation uneasiness unequally
unequivocally unethically unevenness unfailingly unfairness unfamiliarity unfavorably unforgettably
unfriendliness ungratefully unhappiness unhelpfully unhurriedly unification uniformity unilaterally
unintentionally uniqueness universality unkindness unknowingly unlawfully unluckiness unmistakably
unnaturally unnecessarily unofficially unpleasantly unpleasantness unpopularity unpredictability
unpredictably unquestionably unrealistically unreasonably unreliability unruliness unselfishly
unselfishness unsteadily unsuccessfully unsurprisingly unthinkingly untidily untidiness untypically
unwillingly unwillingness unwittingly uproariously urbanization usuriously utilization vacuously
vagueness vainness valiantly vaporously variability variously vehemently venomously vertically
vibrantly vicariously viciously viciousness victoriously vigilantly vigorously vileness vindication
vindictively vindictiveness virtuously viscously vivaciously vividness vlogged vlogging volatility
voraciously wackiness wakefulness wantonly warmhearted warmness wastefully wastefulness watchfully
watercraft waviness waxiness wealthiness wearables weatherproofing weediness weepiness weightiness
weightlessness weightlifting wellbeing wheeziness whimsically whininess wholeheartedly wholesomeness
wifi wiliness wimpiness windiness windsurfing wintriness wirelessly wiriness wiseness wispiness
wistfulness wobbliness wolfhounds wonkiness woodiness woodworking woolliness wooziness worminess
worryingly worthlessness wretchedness youthfulness yuckiness yumminess zestiness zippiness
zoologically
