abdication abnormally abolition abruptness absently absentmindedly absentmindedness absorption
abstractly absurdly abundantly abysmally academically acceptability acceptably accessibility
accessibly acclimation accountability accusingly acidity acoustically adamantly adaptability
additionally adequately admirably admiringly admittedly adorably adoration adulation adventurously
adventurousness adversely aeration aesthetically affectionately affordability affordably aggravation
aggressively aggressiveness agitation agreeably aimlessly aimlessness airily airiness alacrity
alarmingly alertness alienation allegedly alleviation aloofness alphabetically alternately
alternation ambiguously ambitiously amiably amicably amortization amplification amusingly
analytically angriness annihilation annoyingly anonymity anonymously anxiously apologetically
appallingly appealingly applicability appreciatively apprehensively appropriately appropriateness
approvingly aptness arbitrarily architecturally ardently arduously arguably arrogantly artfully
articulation artificially artistically assertively assertiveness assimilation assuredly
astonishingly astronomically astutely athletically atrociously attentively attentiveness
attractively attractiveness attrition audibly authentically authentication authenticity automation
availability awesomeness awfulness awkwardness bagginess baldness balminess bareness bashfully
bashfulness battiness beadiness beautification beefiness belatedly believability bigness
biodiversity biologically bitterness blackness blandness blankness blatantly bleakly bleakness
bleariness blindness blissfully blithely blitheness blondness bloodiness blotchiness blueness
bluntness blurriness boastfully bogginess boldness boniness boringly bossily bossiness bounciness
boxiness braininess brashly brashness brassiness braveness brawniness brazenly breathlessly
breathlessness breathtakingly breezily breeziness briefness brininess briskness brittleness
broadness brokenly brokenness brusquely brutality brutally bubbliness bulbously bulkiness bumpiness
burliness bushiness callously callousness calmness canniness capably captivation carefulness
carelessness casualness catchiness categorically cattiness causality cautiousness ceaselessly
centrally chalkiness chanciness characteristically charitably charmingly chastity chattiness
cheapness cheekily cheekiness cheerfulness cheeriness cheesiness chemically chewiness childishly
childishness chilliness choosiness choppiness chronically chronologically chubbiness chumminess
chunkiness circumnavigation civilly clamminess classically classiness cleanness clearness clerically
cleverness clinginess clinically closeness cloudiness clumsiness clunkiness coarsely coarseness
cockily cockiness cognition coherently cohesion cohesiveness coincidentally coldness collation
collectively collusion colonization colorfully combustion comfiness comically commercialization
commercially compactness comparably comparatively compassionately compatibility compellingly
competently competitively competitiveness completeness comprehension comprehensively compulsively
conceivably conceptually concisely conciseness conclusively concurrently condensation conditionally
conductivity confidentiality confidentially conformity confusingly congestion congratulation
conically connectivity consciously conscription consecutively consequently conservatively
considerably considerately consistently consolidation conspicuously consternation constructively
contagiously contamination contemplation contentedly continually continuity continuously contrition
controversially conveniently conventionally conversely convincingly coolness cooperatively copiously
cordially corniness correctness correspondingly corrosion costliness courageously courteously
covertly coyness coziness crabbiness craftiness cragginess crankiness craziness creakiness
creaminess creatively credibility credibly creepily creepiness cremation criminally crispiness
crispness critically crookedly crookedness crucially crudeness cruelness crumbliness crumminess
crunchiness crustiness cryptically cuddliness culpability cultivation culturally cumulatively
cunningly curiously curliness curtness curviness cushiness customarily cuteness cynically daftness
daintily daintiness dankness daringly dazzlingly deadliness deafness dearness deceitfully decently
decentralization deceptively decidedly decisively decisiveness decomposition decompression
decryption deepness defensively defensiveness defiantly definitively deflation deforestation
deftness degradation dehydration dejectedly delicately deliciously deliciousness delightedly
delightfully democratically denseness dependability dependably deportation depravity depressingly
deprivation deservedly desirability desirously desolation desperation destructively destructiveness
deterioration devastation deviously devotedly devoutly dewiness dexterously diagonally dictation
differentiation differently diffusion digestion digitally dilation diligently dinginess dinkiness
diplomatically directness direness dirtiness disappointingly disapprovingly disastrously discreetly
discretion discrimination disgracefully disgustingly dishonestly disinformation disintegration
dismally dismissively disorientation disproportionately disrespectfully dissatisfaction
dissemination distantly distinctively distinctiveness disturbingly divinely dizziness documentation
dodginess domestically domestication domesticity domination dottiness doubtfully dowdiness downiness
draftiness drastically dreadfully dreaminess drearily dreariness dressiness droopiness drunkenly
drunkenness dubiously dumbness dumpiness durability duskiness dustiness dutifully dynamically
eagerness earliness earnestly earnestness earthiness easiness ecologically economically ecstatically
edginess educationally eeriness effectiveness effortlessly elaborately elasticity electrically
electrification electronically elegantly eligibility eloquently emanation emancipation
embarrassingly emigration eminently emotionally emphatically empirically emulation encouragingly
encryption energetically engineering enjoyably enormously enthusiastically enviously environmentally
equalization eradication erratically erroneously eternally ethically ethnically evaporation
evasively evenness evidently exasperation exceedingly excellently exceptionally excessively
excitedly exclusivity exhaustively exhilaration expectantly expensively experimentally expertly
explicitly exploitation explosively exponentially expressively expressiveness expressivity
exquisitely extensively extermination externally extraordinarily extravagantly exuberantly
fabulously facilitation factually faintness faithfulness falseness familiarity fanciness
fantastically farsightedness fascination fashionably fatness fattiness fatuously faultiness
favorably fearfully fearfulness fearlessly fearlessness feasibility federally feebleness feistiness
femininity fermentation ferociously fertilization fervently feverishly fickleness fierceness
fieriness figuratively filminess filthiness filtration financially fineness fiscally fishiness
fitfully fittingly fizziness flabbiness flagrantly flakiness flamboyantly flashiness flatness
flawlessly fleeciness fleetingly fleshiness flexibly flightiness flimsiness flippantly floppiness
fluffiness foaminess fogginess foolishness forcefully forcefulness forgetfulness forlornly fourthly
foxiness fractiously fragility fragmentation frailness frankness frantically freakishly
frighteningly frightfully frilliness friskiness frivolously frizziness frostily frostiness
frothiness frugality fruitfulness fruitiness fruitlessly frumpiness frustratingly fumigation
functionally fundamentally funkiness funniness furriness fussiness fuzziness gallantly gaminess
garrulously gassiness gaudiness gauntness gawkiness genetically gentleness gentrification
genuineness geographically geometrically germination gestation ghastliness giddiness gingerbread
glamorously glaringly glassiness glitziness globalization gloominess glorification gloriously
glossiness goofiness gorgeously goriness gracefulness graciously graciousness graininess
grammatically grandness grassiness gratefulness gratification gratuitously gravitation grayness
greasiness greediness greenness gregariously grievously griminess grittiness groggily grogginess
grooviness grossness grotesquely grouchiness grubbiness grudgingly gruffness grumpiness guardedly
guiltiness gullibility gumminess gustiness gutsiness habitually hairiness halfheartedly haltingly
handiness handsomely haphazardly hardily hardiness harmlessly harmlessness harmoniously harshness
hastiness haughtiness hauntingly hazardously haziness headiness healthily healthiness heartiness
heartlessly heartlessness heaviness heftiness heinously helically helpfulness helplessly
helplessness heroically hesitantly hibernation hideously hilariously hilliness hoariness hoarseness
hollowness homelessness homeliness homesickness honorably hopefulness hopelessly hopelessness
horizontally horrifically hospitably hospitalization hotness huffily huffiness hugeness humbleness
humongously humorously hungriness huskiness hydration hyperactivity hyperinflation hypothetically
hysterically iciness ickiness identically idiotically idleness ignorantly illegally illicitly
illogically imaginatively immaculately immaturity immeasurably imminently immobility immorality
immortality immunization impartiality impartially impassively impeccably imperceptibly imperfectly
impiously implicitly impolitely impossibly impractically imprecisely impressively improbably
improperly impulsively inaccurately inactivity inadequately inadvertently inappropriately
inattention incessantly incidentally inclusiveness inclusivity incoherently incompletely
inconsistently inconveniently incorporation incorrectly incredulity incredulously incrementally
incubation indebtedness indecision indecisiveness indefinitely independently indifferently
indigestion indignantly indignation indiscriminately individuality individually industrialization
industriously ineffectively ineffectiveness inefficiently inescapably inevitability inevitably
inexpensively inexplicably infamously inferiority infertility infinitely inflexibility informally
infrequently ingeniously inherently initialization inkiness innately innocently inquisitively
insanely insensitivity insidiously insincerity insistently instability instantaneously instigation
instinctively instrumentation insufficiently insulation intellectually intelligently intensification
intensively interactively interchangeably interconnection interestingly intermittently internally
internationally intimately intimidation intoxication intricately intrinsically intuitively
invariably inventiveness inversely invincibility invisibility invisibly invitingly involuntarily
ironically irrationality irrationally irregularly irresistibly irresponsibility irresponsibly
irreversibly irrevocably irrigation irritability irritably itchiness jauntiness jazziness jealously
jerkiness joblessness jolliness jowliness joyfulness jubilation judiciously juiciness jumpiness
kindliness knobbiness knottiness kookiness laboriously laciness lameness lamination lankiness
largeness laterally laughably laughingly lawlessness laxness leafiness leakiness leanness leeriness
legalization legibility legitimately lengthiness leniently levitation lexically liberation
lifelessly lightheartedness likeliness linearly linguistically listlessly listlessness litheness
litigation liveliness loaminess localization loftiness logistically looniness loopiness looseness
lousiness loveliness lowliness lowness lubrication luckiness ludicrously luminously lumpiness
lusciously lushness lustiness lustrously luxuriously lyrically magnetically magnification
magnificently majestically maliciously malnutrition manginess manliness marginally marination
marketability marshiness marvelously masculinity masterfully materially mathematically maturely
maximization mealiness meaningfully meaninglessness measliness measurably meatiness mechanically
mechanization mediation melodiously memorization mercifully mercilessly merriness messiness
metaphorically methodically meticulously metrically microscopically mightiness militarily milkiness
mindfully mindfulness mindlessly minimally minimization mintiness miraculously mischievously
misinformation mistakenly mistiness mitigation mobilization mockingly moderately moderation
modernization moistness moldiness momentarily momentously monetization monotonously monstrously
monumentally moodiness morbidly mortification mossiness mountainously mournfully mousiness muckiness
muddiness mugginess murderously murkiness mushiness musicality muskiness mustiness mutinously
mystically mythically nakedness narrowness nastiness nationalization nattiness naughtiness
nauseously nautically nearsightedness nebulously neediness needlessly nefariously negatively
negativity negligently nerdiness nervousness niftiness nimbleness nippiness nobleness noiselessly
noisiness nonchalantly normalization nosiness nostalgically noticeably notoriously noxiously
numerically numerously nutritionally nutritiously nuttiness obediently objectively objectivity
obliteration obliviously obnoxiously obscurely obsessively obstinately odiously odorously
offensively offhandedly officiously oiliness oldness onerously operationally optically optimally
optimistically optionally orchestration orderliness organically originality origination ostensibly
outlandishly outrageously outspokenness outstandingly overpopulation overwhelmingly painlessly
painstakingly paltriness paradoxically parlously participation pasteurization pastiness patchiness
pathetically patriotically peacefulness peachiness pearliness pendulously penetration peppiness
perceptively perilously periodically perkiness permeation permissiveness perniciously perpetually
persistently personalization personification perspiration persuasively persuasiveness peskiness
pessimistically pettiness phenomenally philosophically phonetically phoniness pickiness pinkness
piratically pithiness placation plausibility pleasantness pleasingly plenteously plentifully
pluckiness plumpness plushness poetically poignantly pointiness pointlessly pointlessness
poisonously polarization pollination ponderously poorness populously porously portability
portentously portliness poshness positivity possessively possessiveness posthumously powerlessness
pragmatically precariously preciously precociously predictability predictably predominantly
prematurely preparedness preposterously prettiness prickliness prissiness privatization proactively
procrastination prodigiously productively professionally proficiently profitability profitably
progressively prohibitively proliferation prominently propagation propitiously proportionally
prosperously protectively proudness provisionally provocatively psychologically pudginess puffiness
pugnaciously pulpiness punctuality puniness purification purposefully pushiness quaintness
qualitatively quantitatively queasiness querulously questionably questioningly quirkiness
quizzically raciness radioactivity raininess rambunctiously rancorously ranginess rapaciously
rapturously raspiness ratification rationality rattiness readability realistically reassuringly
rebelliously rebelliousness rebuilding reciprocity recklessness recognizably reconstruction
recuperation recursively reediness reflexively refreshingly regeneration regretfully regrettably
rehabilitation rejuvenation relentlessly reliability religiously remorsefully remuneration
repetitiously replication resentfully resoundingly resourcefulness respectability respectably
respectively respiration responsibly responsiveness restlessness resuscitation retaliation
retribution retroactively retrospectively reunification rhetorically rhythmically righteously
righteousness riskiness ritziness rockiness romantically roominess ruddiness ruggedness runniness
rustiness ruthlessness sacredness safeness sagaciously salinity salivation saltiness sandiness
saneness sanitation sappiness sarcastically sassiness satirically satisfactorily satisfyingly
saturation sauciness scalability scaliness scandalously scantiness scarceness scariness
scientifically scornfully scrappiness scratchiness scrawniness scruffiness scrumptiously
scrupulously seamlessly seasickness seasonally secretively secretiveness seductively sedulously
seediness segregation selectively selfishness selflessly selflessness sensationally senselessly
sensitively sensuously sentimentality sentimentally sequentially seriousness severeness shabbiness
shadiness shagginess shakiness shallowness shamefully shamelessly shamelessness sheepishly sheerness
shiftiness shininess shockingly shoddily shoddiness shortsightedness showiness shrewdness shrillness
sickliness silkiness siltiness simpleness simultaneously sinuously skeptically sketchiness
skimpiness skinniness slanderously sleaziness sleekness sleepiness sleeplessly sleeplessness
slenderness slickness slightness sliminess slinkiness slipperiness sloppiness sluggishly
sluggishness slushiness smelliness smogginess smokiness snakiness snappiness snazziness sneakiness
snootiness snowiness soapiness sociability socialization sogginess solicitously sonorously
soothingly sootiness soppiness sorriness sorrowfully soundlessly soupiness spaciously spaciousness
sparseness specificity speciously spectacularly speediness spherically spiffiness spikiness
spindliness spininess spirituality spiritually sponginess spontaneity spontaneously spookiness
sporadically sportiness spottiness springiness spunkiness spuriously squeakiness squishiness
stabilization staggeringly standardization starchiness starriness startlingly stateliness
statistically steadfastness stealthiness steaminess steeliness stereotypically sterilization
stimulation stinginess stinkiness stockiness stodginess stoniness storminess straightforwardly
straightness strategically streakiness strenuously stretchiness stringiness strongness structurally
stubbiness stubbornness stumpiness stunningly stupendously stylistically subconsciously subjectively
subjectivity substantially subtleness successively sudsiness suffocation suggestively suitability
sulkiness sultriness sumptuously sunnily sunniness superficiality superficially superiority
superstitiously supervision surreptitiously susceptibility suspiciously sustainability sustainably
swampiness swankiness swarthiness sweatiness symbolically symmetrically sympathetically
synchronization synonymously synthetically systematically tackiness tactfully tactfulness tactically
tallness tameness tangibly tanginess tantalizingly tardiness tastefully tastiness tattiness tautness
tawdriness tawniness tearfully teariness teasingly technologically tediously teeniness tellingly
temptingly tenaciously tenderness tenseness tentatively tenuously terminally terrifically
terrifyingly terseness testiness thankfulness theatrically thematically theoretically thinness
thirstiness thorniness thoroughness thoughtfulness thoughtlessly thoughtlessness threateningly
thriftiness thunderously tidiness tightness timelessness timeliness timorously tininess tinniness
tipsily tipsiness tiredness tirelessly toastiness togetherness tolerably toleration toothiness
topically tortuously touchiness traitorously transparently trashiness treacherously tremulously
trendiness trepidation trickiness triteness triumphantly tropically truncation trustiness
trustworthiness truthfulness tubbiness tumultuously twistiness twitchiness tyrannically unacceptably
unambiguously unanimity unanimously unavoidably unbearably unbelievably uncannily unceremoniously
uncomfortably uncommonly unconditionally unconsciously unconsciousness uncontrollably unctuously
undeniably underestimation understandably undulation uneasiness unequally unequivocally unethically
unevenness unfailingly unfairness unfamiliarity unfavorably unforgettably unfriendliness
ungratefully unhappiness unhelpfully unhurriedly unification uniformity unilaterally unintentionally
uniqueness universality unkindness unknowingly unlawfully unluckiness unmistakably unnaturally
unnecessarily unofficially unpleasantly unpleasantness unpopularity unpredictability unpredictably
unquestionably unrealistically unreasonably unreliability unruliness unselfishly unselfishness
unsteadily unsuccessfully unsurprisingly unthinkingly untidily untidiness untypically unwillingly
unwillingness unwittingly uproariously urbanization usuriously utilization vacuously vagueness
vainness valiantly vaporously variability variously vehemently venomously vertically vibrantly
vicariously viciously viciousness victoriously vigilantly vigorously vileness vindication
vindictively vindictiveness virtuously viscously vivaciously vividness volatility voraciously
wackiness wakefulness wantonly warmness wastefully wastefulness watchfully waviness waxiness
wealthiness weediness weepiness weightiness weightlessness wheeziness whimsically whininess
wholeheartedly wholesomeness wiliness wimpiness windiness wintriness wirelessly wiriness wiseness
wispiness wistfulness wobbliness wonkiness woodiness woolliness wooziness worminess worryingly
worthlessness wretchedness youthfulness yuckiness yumminess zestiness zippiness zoologically
