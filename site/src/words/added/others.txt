abnormally absently absentmindedly abstractly absurdly abundantly abysmally academically acceptably
accessibly accusingly acoustically adamantly additionally adequately admirably admiringly admittedly
adorably adventurously adversely aesthetically affectionately affordably aggressively agreeably
aimlessly airily alarmingly allegedly alphabetically alternately ambiguously ambitiously amiably
amicably amusingly analytically annoyingly anonymously anxiously apologetically appallingly
appealingly appreciatively apprehensively appropriately approvingly arbitrarily architecturally
ardently arduously arguably arrogantly artfully artificially artistically assertively assuredly
astonishingly astronomically astutely athletically atrociously attentively attractively audibly
authentically bashfully belatedly biologically blatantly bleakly blissfully blithely boastfully
boringly bossily brashly brazenly breathlessly breathtakingly breezily brokenly brusquely brutally
bulbously callously capably categorically ceaselessly centrally characteristically charitably
charmingly cheekily chemically childishly chronically chronologically civilly classically clerically
clinically coarsely cockily coherently coincidentally collectively colorfully comically commercially
comparably comparatively compassionately compellingly competently competitively comprehensively
compulsively conceivably conceptually concisely conclusively concurrently conditionally
confidentially confusingly conically consciously consecutively consequently conservatively
considerably considerately consistently conspicuously constructively contagiously contentedly
continually continuously controversially conveniently conventionally conversely convincingly
cooperatively copiously cordially correspondingly courageously courteously covertly creatively
credibly creepily criminally critically crookedly crucially cryptically culturally cumulatively
cunningly curiously customarily cynically daintily daringly dazzlingly deceitfully decently
deceptively decidedly decisively defensively defiantly definitively dejectedly delicately
deliciously delightedly delightfully democratically dependably depressingly deservedly desirously
destructively deviously devotedly devoutly dexterously diagonally differently digitally diligently
diplomatically disappointingly disapprovingly disastrously discreetly disgracefully disgustingly
dishonestly dismally dismissively disproportionately disrespectfully distantly distinctively
disturbingly divinely documentation domestically doubtfully drastically dreadfully drearily
drunkenly dubiously dutifully dynamically earnestly ecologically economically ecstatically
educationally effortlessly elaborately electrically electronically elegantly eloquently
embarrassingly eminently emotionally emphatically empirically encouragingly energetically
engineering enjoyably enormously enthusiastically enviously environmentally erratically erroneously
eternally ethically ethnically evasively evidently exceedingly excellently exceptionally excessively
excitedly exhaustively expectantly expensively experimentally expertly explicitly explosively
exponentially expressively exquisitely extensively externally extraordinarily extravagantly
exuberantly fabulously factually fantastically fashionably fatuously favorably fearfully fearlessly
federally ferociously fervently feverishly figuratively financially fiscally fitfully fittingly
flagrantly flamboyantly flawlessly fleetingly flexibly flippantly forcefully forlornly fourthly
fractiously frantically freakishly frighteningly frightfully frivolously frostily fruitlessly
frustratingly functionally fundamentally gallantly garrulously genetically geographically
geometrically gingerbread glamorously glaringly gloriously gorgeously graciously grammatically
gratuitously gregariously grievously groggily grotesquely grudgingly guardedly habitually
halfheartedly haltingly handsomely haphazardly hardily harmlessly harmoniously hauntingly
hazardously healthily heartlessly heinously helically helplessly heroically hesitantly hideously
hilariously honorably hopelessly horizontally horrifically hospitably huffily humongously humorously
hypothetically hysterically identically idiotically ignorantly illegally illicitly illogically
imaginatively immaculately immeasurably imminently impartially impassively impeccably imperceptibly
imperfectly impiously implicitly impolitely impossibly impractically imprecisely impressively
improbably improperly impulsively inaccurately inadequately inadvertently inappropriately
incessantly incidentally incoherently incompletely inconsistently inconveniently incorrectly
incredulously incrementally indefinitely independently indifferently indignantly indiscriminately
individually industriously ineffectively inefficiently inescapably inevitably inexpensively
inexplicably infamously infinitely informally infrequently ingeniously inherently innately
innocently inquisitively insanely insidiously insistently instantaneously instinctively
insufficiently intellectually intelligently intensively interactively interchangeably interestingly
intermittently internally internationally intimately intricately intrinsically intuitively
invariably inversely invisibly invitingly involuntarily ironically irrationally irregularly
irresistibly irresponsibly irreversibly irrevocably irritably jealously judiciously laboriously
laterally laughably laughingly legitimately leniently lexically lifelessly linearly linguistically
listlessly logistically ludicrously luminously lusciously lustrously luxuriously lyrically
magnetically magnificently majestically maliciously marginally marvelously masterfully materially
mathematically maturely meaningfully measurably mechanically melodiously mercifully mercilessly
metaphorically methodically meticulously metrically microscopically militarily mindfully mindlessly
minimally miraculously mischievously mistakenly mockingly moderately momentarily momentously
monotonously monstrously monumentally morbidly mountainously mournfully murderously mutinously
mystically mythically nauseously nautically nebulously needlessly nefariously negatively negligently
noiselessly nonchalantly nostalgically noticeably notoriously noxiously numerically numerously
nutritionally nutritiously obediently objectively obliviously obnoxiously obscurely obsessively
obstinately odiously odorously offensively offhandedly officiously onerously operationally optically
optimally optimistically optionally organically ostensibly outlandishly outrageously outstandingly
overwhelmingly painlessly painstakingly paradoxically parlously pathetically patriotically
pendulously perceptively perilously periodically perniciously perpetually persistently persuasively
pessimistically phenomenally philosophically phonetically piratically pleasingly plenteously
plentifully poetically poignantly pointlessly poisonously ponderously populously porously
portentously possessively posthumously pragmatically precariously preciously precociously
predictably predominantly prematurely preposterously proactively prodigiously productively
professionally proficiently profitably progressively prohibitively prominently propitiously
proportionally prosperously protectively provisionally provocatively psychologically pugnaciously
purposefully qualitatively quantitatively querulously questionably questioningly quizzically
rambunctiously rancorously rapaciously rapturously realistically reassuringly rebelliously
rebuilding recognizably recursively reflexively refreshingly regretfully regrettably relentlessly
religiously remorsefully repetitiously resentfully resoundingly respectably respectively responsibly
retroactively retrospectively rhetorically rhythmically righteously romantically sagaciously
sarcastically satirically satisfactorily satisfyingly scandalously scientifically scornfully
scrumptiously scrupulously seamlessly seasonally secretively seductively sedulously selectively
selflessly sensationally senselessly sensitively sensuously sentimentally sequentially shamefully
shamelessly sheepishly shockingly shoddily simultaneously sinuously skeptically slanderously
sleeplessly sluggishly solicitously sonorously soothingly sorrowfully soundlessly spaciously
speciously spectacularly spherically spiritually spontaneously sporadically spuriously staggeringly
startlingly statistically stereotypically straightforwardly strategically strenuously structurally
stunningly stupendously stylistically subconsciously subjectively substantially successively
suggestively sumptuously sunnily superficially superstitiously surreptitiously suspiciously
sustainably symbolically symmetrically sympathetically synonymously synthetically systematically
tactfully tactically tangibly tantalizingly tastefully tearfully teasingly technologically tediously
tellingly temptingly tenaciously tentatively tenuously terminally terrifically terrifyingly
theatrically thematically theoretically thoughtlessly threateningly thunderously timorously tipsily
tiredness tirelessly tolerably topically tortuously traitorously transparently treacherously
tremulously triumphantly tropically tumultuously tyrannically unacceptably unambiguously unanimously
unavoidably unbearably unbelievably uncannily unceremoniously uncomfortably uncommonly
unconditionally unconsciously uncontrollably unctuously undeniably understandably unequally
unequivocally unethically unfailingly unfavorably unforgettably ungratefully unhappiness unhelpfully
unhurriedly unilaterally unintentionally unknowingly unlawfully unmistakably unnaturally
unnecessarily unofficially unpleasantly unpredictably unquestionably unrealistically unreasonably
unselfishly unsteadily unsuccessfully unsurprisingly unthinkingly untidily untypically unwillingly
unwittingly uproariously usuriously vacuously valiantly vaporously variously vehemently venomously
vertically vibrantly vicariously viciously victoriously vigilantly vigorously vindictively
virtuously viscously vivaciously voraciously wantonly wastefully watchfully whimsically
wholeheartedly wirelessly worryingly zoologically
