abet abhor acquit admit allot annul bag ban bar bat beg blab blip blot blur bob bop brag bud cap
char chat chip chop chug clap clip clog clot club commit compel con concur confer control cram crop
cup dab dam debug defer deter dim dip dispel don dot drag drip drop drum dub embed emit entrap equip
excel expel extol fan fib fit flag flap flip flit flog flop fret gab gag grab grin grip grit hop hug
hum impel incur infer jab jam jog jot jut kidnap knit knot lag lap lob log lop lug map mar mob mop
nab nag nap net nip nod occur omit outwit overlap pad pan pat patrol peg pen permit pet pin plan
plod plop plot plug pop prefer prod program prop propel quip ram rap rebel rebut recap recur refer
regret remit repel rev rig rip rob rot rub sag sap scam scan scar scrap scrub ship shop shred shrug
shun sin sip skid skim skin skip slam slap slim slip slog slop slot slur snag snap snip snub sob sop
span spar spot spur squat stab star stem step stir stop strip strum strut stun submit sum sup swap
swat swig tag tan tap tar thin throb thrum thud tip top transfer transmit trap trek trim trip trot
tug unclog unpin unplug unwrap unzip wag wed whet whip whir wrap yap yip zap zip
