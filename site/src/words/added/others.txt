abdication abnormal abnormally abolition abrasive abruptness absently absentminded absentmindedly
absentmindedness absorption abstractly absurdly abundantly abusive abysmally academically
acceptability acceptably accessibility accessibly acclimation accountability accountable accusingly
achievable acidity acoustically adamantly adaptability adaptable addictive additionally adequately
adjustable administrative admirably admiringly admittedly adorably adoration adulation advantageous
adventurously adventurousness adversely advisable advisory aeration aesthetic aesthetically
aesthetics affectionately affirmative affordability affordably aftercare afterlife aftermath
aftershave aggravation aggressively aggressiveness agitation agreeable agreeably aimlessly
aimlessness aircraft airflow airily airiness airmail airtime alacrity alarmingly alcoholic alertness
alienation allegedly alleviation aloofness alphabetically alternately alternation ambiguously
ambitiously amiably amicably amortization amplification amusingly analytical analytically analytics
anatomical anecdotal angriness annihilation annoyingly anonymity anonymously antisocial anxiously
apologetic apologetically appallingly appealingly applesauce applicability appreciative
appreciatively apprehensive apprehensively approachable appropriately appropriateness approvingly
aptness arbitrarily archaeological architectural architecturally ardently arduously arguably
argumentative aristocratic arrogance arrogant arrogantly artfully articulation artificially
artistically assertive assertively assertiveness assimilation assuredly astonishingly astronomical
astronomically astutely athletically atrociously attainable attentively attentiveness attractively
attractiveness attrition audacious audibly auditory auspicious authentically authentication
authenticity authoritative autobiography automation autonomous autonomy availability avoidable
awesomeness awfulness awkwardness babysit babysitter babysitters babysitting backbreaking backhanded
bagginess baldness balminess bandwidth bareback bareness bashfully bashfulness bathwater battiness
beachwear beadiness beautification beefiness behavioral belatedly believability believable
belligerent benevolent bewilderment bigness bilingual biochemistry biodegradable biodiversity
biographical biologically biotechnology bitterness bittersweet blackness blandness blankness
blatantly bleakly bleakness bleariness blindness blissfully blithely blitheness blogged blogging
blondness bloodiness bloodshed bloodthirsty blotchiness blueness bluetooth bluntness blurriness
boastfully bodybuilding bogginess boisterous boldness boniness bookkeeping bookshelves boringly
bossily bossiness botanical bounciness boxiness brainchild braininess brainpower brashly brashness
brassiness braveness brawniness brazenly breathable breathlessly breathlessness breathtakingly
breezily breeziness briefness brininess briskness brittleness broadcasts broadminded broadness
brokenly brokenness brusquely brutality brutally bubbliness bulbously bulkiness bulletproof
bumpiness bureaucratic burliness bushiness businesslike businessmen businesswoman businesswomen
buttermilk callously callousness calmness cameraman cameramen candlelit canniness capably capitalism
capitalist captivation cardiovascular carefulness carelessness casualness catchiness categorically
cattiness causality cautiousness ceaselessly centrally ceremonial chairmen chairwoman chalkiness
chanciness characteristically charismatic charitably charmingly chastity chattiness cheapness
cheekily cheekiness cheerfulness cheeriness cheerleading cheesiness chemically chewiness childbirth
childcare childishly childishness childproof chilliness choosiness choppiness chronically
chronological chronologically chubbiness chumminess chunkiness cinematic circumference
circumnavigation civilly clairvoyant clamminess classically classiness cleanness clearness
clerically cleverness clickable clickbait clinginess clinically closeness cloudiness clumsiness
clunkiness coarsely coarseness cockily cockiness cognition cognitive coherently cohesion
cohesiveness coincidentally coldness collaborative collation collectible collectively collusion
colonization colorfully combustible combustion comfiness comically commendable commercialization
commercially communicative communism communist compactness comparably comparative comparatively
compassionate compassionately compatibility compellingly competence competently competitively
competitiveness complacent complementary completeness compliance complimentary comprehensible
comprehension comprehensively compulsive compulsively computational conceivable conceivably
conceptual conceptually concisely conciseness conclusive conclusively concurrent concurrently
condensation condescending conditionally conductivity confidentiality confidentially conformity
confusingly congestion congratulation congressman congresswoman conically connectivity conscientious
consciously conscription consecutively consequential consequently conservatively considerably
considerately consistently consolidation conspicuous conspicuously consternation constitutional
constructive constructively contagiously containment contamination contemplation contemplative
contemptuous contented contentedly contentious contentment contextual continually continuity
continuously contradictory contrition controversial controversially conveniently conventionally
conversational conversely convertible convincingly coolness cooperative cooperatively copiously
cordially cornbread corniness cornstarch corrective correctness correspondingly corrosion corrosive
cosmopolitan cosplay costliness countable counterclockwise counterproductive countryman countrymen
courageously courteously covertly coyness coziness crabbiness craftiness craftsmen cragginess
crankiness craziness creakiness creaminess creatively credential credentials credibility credibly
creepily creepiness cremation criminally crispiness crispness critically crookedly crookedness
crucially crudeness cruelness crumbliness crumminess crunchiness crustiness cryptically crypto
cuddliness culpability cultivation culturally cumulative cumulatively cunningly curiously curliness
curriculum curtness curviness cushiness customarily customizable cuteness cyber cyberbullying
cybercrime cybersecurity cyberspace cynically daftness daintily daintiness dankness daringly daycare
dazzlingly deadliness deafness dearness deceitfully decently decentralization deceptive deceptively
decidedly decisively decisiveness decomposition decompression decorative decryption deductible
deepness defective defenseless defensive defensively defensiveness defiantly deficient definitive
definitively deflation deforestation deftness degradation dehydration dejectedly delicately
deliciously deliciousness delightedly delightfully delirious democratically demographic demographics
demonstrative denseness dependability dependably deplorable deportation depravity depressingly
deprivation derivative derogatory deservedly desirability desirously desolation desperation
destructively destructiveness detachable deterioration detrimental devastation developmental
deviously devotedly devoutly dewiness dexterously diagonally dictation differential differentiation
differently diffusion digestion digestive digitally dilation diligently diminutive dinginess
dinkiness dinnertime diplomatically directional directness direness dirtiness disagreeable disagreed
disagreeing disagrees disappointingly disapproval disapprovingly disastrously discontent discreetly
discretion discrimination disgracefully disgruntled disgustingly dishonestly disinformation
disintegration dismally dismissively disobedience disobedient disorderly disorganized disorientation
disposable disproportionate disproportionately disrespectful disrespectfully disruptive
dissatisfaction dissemination distantly distasteful distinctive distinctively distinctiveness
distinguishable disturbingly divinely dizziness documentation dodginess domestically domestication
domesticity domination dottiness doubtfully dowdiness downhearted downiness downtime downtrodden
downwards draftiness drastically dreadfully dreaminess drearily dreariness dressiness droopiness
drunkenly drunkenness dubiously dumbness dumpiness durability duskiness dustiness dutifully
dynamically dysfunctional eagerness earliness earnestly earnestness earsplitting earthenware
earthiness easiness ecological ecologically ecommerce economical economically economics ecotourism
ecstatically edginess educationally eeriness effectiveness effortlessly egotistical elaborately
elasticity electoral electrically electrification electromagnetic electronically elegantly
eligibility eloquently emanation emancipation embarrassingly emergence emigration eminently
emotionally emphatically empirical empirically emulation encouragingly encryption energetically
enjoyably enormously enthusiastically entrepreneurial enviously environmentally equalization
equilibrium eradication erratically erroneously esports eternally ethically ethnically evaporation
evasively evenness evidently evolutionary exasperation exceedingly excellently exceptionally
excessively excitedly exclusivity exemplary exhaustive exhaustively exhilaration existential
expectantly expendable expensively experimentally expertly explanatory explicitly exploitation
exploratory explosively exponential exponentially expressive expressively expressiveness
expressivity exquisitely extensively extermination externally extracurricular extraordinarily
extraterrestrial extravagantly exuberantly eyeglasses eyewitnesses fabulously facilitation factually
fainthearted faintness faithfulness falseness familiarity fanciness fantastically farsighted
farsightedness fascination fashionably fashionista fatness fattiness fatuously faultiness favorably
fearfully fearfulness fearlessly fearlessness feasibility federally feebleness feistiness femininity
fermentation ferociously fertilization fervently feverishly fickleness fictitious fierceness
fieriness figurative figuratively filminess filthiness filtration financially fineness firefighting
firepower firmware fiscally fishermen fishiness fitfully fittingly fizziness flabbiness flagrantly
flakiness flamboyantly flashiness flatness flawlessly fleeciness fleetingly fleshiness flexibly
flightiness flimsiness flippantly floppiness fluffiness foaminess fogginess foolishness forbidding
forcefully forcefulness foreseeable foreseeing forgetfulness forgettable forgivable forlornly
formatted formatting forthcoming fourthly foxiness fractiously fragility fragmentation frailness
frankness frantically fraudulent freakishly freshmen frighteningly frightfully frilliness friskiness
frivolously frizziness frostily frostiness frothiness frugality fruitfulness fruitiness fruitlessly
frumpiness frustratingly fumigation functionally fundamentally funkiness funniness furriness
fussiness fuzziness gallantly gameplay gaminess garrulously gassiness gaudiness gauntness gawkiness
generational genetically gentleness gentrification genuineness geographic geographically geolocation
geological geometrically geopolitical germination gestation ghastliness giddiness gingerbread
gingersnap gingersnaps glamorously glaringly glassiness glitziness globalization gloominess
glorification gloriously glossiness goodhearted goofiness gorgeously goriness governmental
gracefulness graciously graciousness graininess grammatically grandchildren grandness grassiness
gratefulness gratification gratuitously gravitation gravitational grayness greasiness greediness
greenness gregariously grievously griminess grittiness groggily grogginess grooviness grossness
grotesquely grouchiness groundbreaking groundwater grubbiness grudgingly gruffness grumpiness
guaranteeing guardedly guiltiness gullibility gumminess gustiness gutsiness habitually hairiness
halfhearted halfheartedly haltingly handicapped handiness handpicked handsomely haphazardly
harassment hardily hardiness hardworking harmlessly harmlessness harmoniously harshness hastiness
haughtiness hauntingly hazardously haziness headiness headscarves healthcare healthily healthiness
heartbreaking heartiness heartlessly heartlessness heartwarming heaviness heftiness heinously
helically helpfulness helplessly helplessness heroically hesitantly hibernation hideously
hilariously hilliness hoariness hoarseness hollowness homelessness homeliness homesickness honorably
hopefulness hopelessly hopelessness horizontally horrendous horrifically hospitable hospitably
hospitalization hotness housekeeping housewarming housewives huffily huffiness hugeness humanitarian
humbleness humongously humorously hungriness huskiness hydration hyperactive hyperactivity
hyperinflation hypertext hypocritical hypothetically hysterical hysterically iciness ickiness
idealistic identically identifiable ideological idiotically idleness ignorantly illegally
illegitimate illicitly illiterate illogically illustrious imaginable imaginatively immaculate
immaculately immaturity immeasurable immeasurably imminently immobility immorality immortality
immunization impartiality impartially impassively impeccable impeccably impenetrable imperative
imperceptible imperceptibly imperfectly impersonal impiously implausible implicitly impolitely
impossibly impractically imprecisely impressionable impressively improbable improbably improperly
impulsively inaccessible inaccurate inaccurately inactivity inadequate inadequately inadvertent
inadvertently inanimate inappropriate inappropriately inattention inattentive incessantly
incidentally inclusiveness inclusivity incoherent incoherently incomparable incompatible
incompetence incompetent incompletely incomprehensible inconceivable inconclusive inconsequential
inconsiderate inconsistent inconsistently inconspicuous inconveniently incorporation incorrectly
incredulity incredulous incredulously incremental incrementally incubation incurable indebtedness
indecision indecisive indecisiveness indefinite indefinitely independently indescribable
indestructible indicative indifference indifferent indifferently indigenous indigestion indignantly
indignation indiscriminately indispensable indistinguishable individuality individually
industrialization industrious industriously ineffective ineffectively ineffectiveness inefficiency
inefficient inefficiently ineligible inescapable inescapably inevitability inevitably inexcusable
inexpensively inexperience inexperienced inexplicable inexplicably infallible infamously infectious
inferiority infertility infinitely inflammable inflammatory inflatable inflexibility inflexible
informally informational infrequent infrequently ingeniously inherently inhospitable initialization
inkiness innately innocently innumerable inputting inquisitive inquisitively insanely insatiable
insensitive insensitivity inseparable insidiously insightful insignificant insincerity insistently
inspirational instability instantaneous instantaneously instigation instinctive instinctively
institutional instructional instructive instrumentation insufficient insufficiently insulation
insurmountable intangible intellectually intelligently intelligible intensification intensively
interactively interchangeable interchangeably interconnection interdependent interestingly
interference intermittent intermittently internally internationally interpersonal interstate
intimately intimidation intolerable intolerance intolerant intoxication intricately intrinsically
introductory introspective introverted intuitively invaluable invariably inventiveness inversely
investigative invincibility invincible invisibility invisibly invitingly involuntarily involuntary
ironically irrational irrationality irrationally irregularly irrelevant irreplaceable irresistibly
irresponsibility irresponsible irresponsibly irreversible irreversibly irrevocably irrigation
irritability irritably itchiness jauntiness jazziness jealously jerkiness joblessness jolliness
journalistic jowliness joyfulness jubilation judgmental judiciously juiciness jumpiness kindliness
kitchenware knobbiness knottiness kookiness laboriously laciness lameness lamination lankiness
largeness laterally laughably laughingly lawlessness laxness leafiness leakiness leanness leeriness
legalization legibility legislative legitimately lengthiness leniently levelheaded levitation
lexically liberation lifelessly lightheaded lighthearted lightheartedness likeliness linearly
linguistic linguistically linguistics listlessly listlessness litheness litigation liveliness
loaminess localization loftiness logistical logistically longstanding looniness loopiness looseness
lousiness loveliness lowliness lowness lubrication luckiness ludicrously luminously lumpiness
lusciously lushness lustiness lustrously luxuriously lyrically magnetically magnification
magnificently majestically maliciously malnutrition manageable managerial manginess manipulative
manliness marginally marination marketability marshiness marvelously masculinity masterfully
materialistic materially mathematically maturely maximization mealiness meaningfully meaninglessness
measliness measurable measurably meatiness mechanically mechanization mediation mediocrity
melodiously melodramatic memorization merchandise mercifully mercilessly merriness messiness
metadata metaphorical metaphorically meteorology methodically meticulous meticulously metrically
metropolitan microscopic microscopically mightiness militarily milkiness mindfully mindfulness
mindlessly minimally minimization mintiness miraculously mischievously misinformation misleading
misreading mistakenly mistiness misunderstands mitigation mobilization mockingly moderately
moderation modernization moistness moldiness momentarily momentously monetization monotonously
monstrously monumentally moodiness morbidly mortification mossiness motivational mountainously
mournfully mousiness mouthwatering muckiness muddiness mugginess multicolored multicultural
multilingual multimedia multinational multiplayer multipurpose murderously murkiness mushiness
musicality muskiness mustiness mutinously mystically mythically nakedness nanotechnology narrowness
nastiness nationalization nattiness naughtiness nauseously nautically nearsighted nearsightedness
nebulously neediness needlessly nefariously negatively negativity negligence negligently negotiable
nerdiness nervousness neurological neuroscience newspaperman niftiness nimbleness nippiness
nobleness noiselessly noisiness nonchalantly nonexistent nonsensical normalization nosiness
nostalgically noticeably notoriously notwithstanding noxiously numerically numerously nutritionally
nutritiously nuttiness obediently objectionable objectively objectivity obliteration obliviously
obnoxiously obscurely observable obsessively obstinately obtainable occupational odiously odorously
offensively offhandedly officiously oiliness oldness onerously openhearted operational operationally
opinionated oppressive optically optimally optimistically optionally orchestration orderliness
organically organizational originality origination ostensibly outgrowing outlandishly outputting
outrageously outspokenness outstandingly overcomes overcoming overhearing overpopulation overpriced
overprotective overqualified overriding overseeing oversees oversleeping overspending overtakes
overtaking overthrowing overthrown overwhelmingly painlessly painstaking painstakingly paltriness
paradoxical paradoxically parliamentary parlously participation pasteurization pastiness patchiness
pathetically patriotically peacefulness peacekeeping peachiness pearliness pendulously penetration
peppiness perceptively perfectionist perilously periodically perkiness permeation permissible
permissiveness perniciously perpetually perseverance persistence persistently personalization
personification perspiration persuasively persuasiveness peskiness pessimistic pessimistically
pettiness pharmaceutical phenomenally philosophically phishing phonetically phoniness physiological
pickiness pinkness piratically pithiness placation plausibility pleasantness pleasingly plenteously
plentifully pluckiness plumpness plushness podcasting poetically poignantly pointiness pointlessly
pointlessness poisonously polarization policewoman pollination ponderously poorness populously
porously portability portentously portliness poshness positivity possessively possessiveness
posthumously powerlessness pragmatically precariously preciously precociously predictability
predictably predominant predominantly prehistoric prematurely preparedness preposterously
prerequisite presentable presidential prestigious presumptuous pretentious prettiness preventable
preventative prickliness prissiness privatization proactively procrastination prodigiously
productively professionally proficiency proficiently profitability profitably programmable
progressively prohibitive prohibitively proliferation prominently promotional proofreading
propagation propitiously proportional proportionally proprietary prospective prosperously
protectively proudness provisional provisionally provocative provocatively psychiatric
psychologically pudginess puffiness pugnaciously pulpiness punctuality puniness purification
purposefully pushiness quaintness qualitative qualitatively quantitative quantitatively queasiness
querulously questionably questioningly quintessential quirkiness quizzically raciness radioactivity
raininess rambunctiously rancorously ranginess ransomware rapaciously rapturously raspiness
ratification rationality rattiness readability realistically reassurance reassuringly rebelliously
rebelliousness rebuilding rechargeable reciprocity recklessness recognizably reconnaissance
reconstruction recuperation recursively reediness reflexively refreshingly regeneration regretfully
regrettable regrettably rehabilitation rejuvenation relentlessly reliability religiously
remorsefully remuneration repetitiously replaceable replication reproductive rereading resentfully
resetting residential resoundingly resourceful resourcefulness respectability respectably
respectively respiration responsibly responsiveness restlessness resuscitation retaliation retelling
rethinking rethinks retribution retroactively retrospective retrospectively reunification rewinding
rewriting rhetorically rhythmically ridership righteously righteousness riskiness ritziness
roadworks rockiness romantically roominess ruddiness rudimentary ruggedness runniness rustiness
ruthlessness sacredness safeness sagaciously salespeople salesperson saleswoman salinity salivation
saltiness sandiness saneness sanitation sappiness sarcastically sassiness satirically satisfactorily
satisfyingly saturation sauciness scalability scalable scaliness scandalously scantiness scarceness
scariness schoolchildren scientifically scornfully scrappiness scratchiness scrawniness scrollable
scruffiness scrumptiously scrupulously seamlessly searchable seasickness seasonally secretively
secretiveness seductively sedulously seediness segregation selectively selfishness selflessly
selflessness semiconductor sensationally senselessly sensitively sensuously sentimentality
sentimentally sequentially seriousness severeness shabbiness shadiness shagginess shakiness
shallowness shamefully shamelessly shamelessness shareable sheepishly sheerness shiftiness shininess
shockingly shoddily shoddiness shortsighted shortsightedness showiness shrewdness shrillness
sickliness sightseeing silkiness siltiness simpleness simultaneously sinuously situational
skeptically sketchiness skimpiness skinniness slanderously sleaziness sleekness sleepiness
sleeplessly sleeplessness sleepwalking slenderness slickness slightness sliminess slinkiness
slipperiness sloppiness sluggishly sluggishness slushiness smelliness smogginess smokiness snakiness
snappiness snazziness sneakiness snootiness snowiness soapiness sociability socialization
softhearted sogginess solicitously sonorously soothingly sootiness soppiness sorriness sorrowfully
soundlessly soupiness spaciously spaciousness spammed spamming sparseness specificity speciously
spectacularly speediness spherically spiffiness spikiness spindliness spininess spirituality
spiritually spokesmen spokesperson spokeswoman sponginess spontaneity spontaneously spookiness
sporadically sportiness sportsmen spottiness springiness spunkiness spuriously squeakiness
squishiness stabilization staggeringly standardization starchiness starriness startlingly
stateliness statesmen statistical statistically steadfastness stealthiness steaminess steeliness
stepchildren stereotypical stereotypically sterilization stimulation stinginess stinkiness
stockiness stodginess stoniness storminess storytelling straightforwardly straightness strategically
streakiness strenuously stretchiness stringiness strongness structurally stubbiness stubbornness
stumpiness stunningly stupendously stylistically subconsciously subjectively subjectivity
substantially subterranean subtleness successively sudsiness suffocation suggestively suitability
sulkiness sultriness sumptuously sunnily sunniness superficiality superficially superfluous
superheroes superiority superstitiously supervision supplementary surreptitiously surveillance
susceptibility susceptible suspiciously sustainability sustainably swampiness swankiness swarthiness
sweatiness symbolically symmetrical symmetrically sympathetically synchronization synonymously
synthetically systematically tackiness tactfully tactfulness tactically tallness tameness tangibly
tanginess tantalizingly tantamount tardiness tastefully tastiness tattiness tautness tawdriness
tawniness tearfully teariness teasingly technologically tediously teeniness telecommuting tellingly
temperamental temptingly tenaciously tenderness tenseness tentatively tenuously terminally
terminology terrestrial terrifically terrifyingly territorial terrorism terrorist terseness
testimonial testiness thankfulness theatrically thematically theoretically therapeutic thereabouts
thereafter thermodynamics thinness thirstiness thorniness thoroughbred thoroughness thoughtfulness
thoughtlessly thoughtlessness threateningly thriftiness thunderously thunderstruck tidiness
tightness timelessness timeliness timesaving timorously tininess tinniness tipsily tipsiness
tiredness tirelessly toastiness togetherness tolerably toleration toothiness topically tortuously
touchiness townspeople trailblazing traitorously transferable transformative transitional
translucent transparency transparently trashiness treacherous treacherously tremulously trendiness
trepidation trickiness triteness triumphantly tropically troubleshooting truncation trustiness
trustworthiness truthfulness tubbiness tumultuously twistiness twitchiness tyrannically unacceptably
unaccompanied unaffected unambiguous unambiguously unanimity unanimously unannounced unanswered
unapologetic unappealing unattended unattractive unauthorized unavoidably unbearably unbelievably
uncannily unceremoniously uncomfortably uncommonly uncomplicated unconcerned unconditional
unconditionally unconsciously unconsciousness unconstitutional uncontrollable uncontrollably
unconventional unconvinced unconvincing uncooperative unctuously undeniable undeniably
underdeveloped underestimation undergoes undergoing underprivileged underrepresented understaffed
understandably undertaken undertakes underweight undesirable undetected undeveloped undisclosed
undiscovered undisputed undisturbed undulation uneasiness uneducated unemotional unenthusiastic
unequally unequivocally unethically unevenness uneventful unexplained unexplored unfailingly
unfairness unfaithful unfamiliarity unfashionable unfavorable unfavorably unforeseen unforgettably
unforgivable unforgiving unfriendliness unfulfilled ungratefully unhappiness unhelpfully unhurriedly
unidentified unification uniformity unilaterally unimaginable unimaginative unimpressed uninformed
uninhabited uninspired unintelligible unintended unintentional unintentionally uninterested
uninteresting uninterrupted uninvited uniqueness universality unjustified unkindness unknowingly
unlawfully unluckiness unmanageable unmistakably unnaturally unnecessarily unnoticeable unofficial
unofficially unorganized unorthodox unparalleled unpleasantly unpleasantness unpopularity
unprecedented unpredictability unpredictably unproductive unprofessional unprofitable unprotected
unpublished unqualified unquestionable unquestionably unrealistic unrealistically unreasonably
unrecognizable unrelenting unreliability unremarkable unresolved unresponsive unrestricted
unruliness unsatisfactory unsatisfied unscheduled unscientific unselfishly unselfishness
unsophisticated unspeakable unspecified unsteadily unstoppable unsuccessfully unsuitable
unsupervised unsupported unsurprising unsurprisingly unsuspecting unsustainable unsympathetic
unthinkingly untidily untidiness untrustworthy untypically unwarranted unwillingly unwillingness
unwittingly upholding uproariously urbanization usuriously utilization vacuously vagueness vainness
valiantly vaporously variability variously vehemently venomously vertically vibrantly vicariously
viciously viciousness victoriously vigilantly vigorously vileness vindication vindictive
vindictively vindictiveness virtuously viscously vivaciously vividness vlogged vlogging vocational
volatility voluminous voraciously wackiness wakefulness wantonly warmhearted warmness wastefully
wastefulness watchfully watercraft waviness waxiness wealthiness wearables weatherproofing weediness
weepiness weightiness weightlessness weightlifting wellbeing wheeziness whimsically whininess
wholeheartedly wholesomeness wifi wiliness wimpiness windiness windsurfing wintriness wirelessly
wiriness wiseness wispiness wistfulness withdrawing withholding withstanding wobbliness wolfhounds
wonkiness woodiness woodworking woolliness wooziness worminess worryingly worthlessness wretchedness
youthfulness yuckiness yumminess zestiness zippiness zoologically
