acclimate affiliate aggregate alleviate annihilate annotate antagonize appall ascertain assassinate
assimilate authenticate autocomplete backpack bankrupt befuddle begrudge behead bookmark boomerang
brainwash campaign capitalize caption catalog catapult centralize channel circumnavigate colonize
combat commercialize commission compliment compromise condition coordinate correlate corroborate
counterbalance critique crowdfund crowdsource daydream deactivate debrief decentralize declutter
decompress decrypt dehydrate deliberate demoralize depreciate differentiate digitize disallow
disapprove disassemble disbelieve discipline discolor discredit disembark disengage disentangle
dishearten disillusion disorient disrespect dissatisfy disseminate dissipate distance diversify
domesticate downplay downsize downvote earmark economize electrocute emancipate empathize
encapsulate encompass engineer enumerate envision equalize eradicate evidence exacerbate exasperate
exemplify exhilarate exterminate extrapolate factor familiarize fantasize formalize franchise
fundraise globalize google headline homeschool hospitalize hypothesize immortalize immunize
implicate inaugurate incapacitate inconvenience index industrialize infiltrate inoculate insinuate
interconnect interface interject interlock internalize intertwine intoxicate invalidate invigorate
invoice jeopardize journey landscape legislate leverage livestream lobby localize malfunction
marginalize market materialize mentor message microwave miscalculate misdirect misinform mismanage
misrepresent misspell monetize monopolize mortgage multitask muscle mushroom network neutralize
nickname nosedive outperform outsource overestimate overprotect overreact oversimplify overstate
parachute paraphrase partner pattern perpetuate persecute personify petition photobomb pioneer
popularize preheat preoccupy preorder pressure pressurize procrastinate profile proliferate
propagate prototype punctuate quarantine rationalize reactivate readjust reaffirm realign reassemble
reassess reassign reboot rebrand recalculate recapture reciprocate recollect reconfigure reconnect
recuperate redecorate redefine redesign rediscover redistribute reevaluate reference regroup
rehabilitate reheat reinstall reinstate reintroduce reinvent reiterate rejuvenate rekindle
relinquish reminisce repost reprimand repurpose reschedule reshape restructure resurface resurrect
resuscitate retaliate retrain retweet revitalize revolutionize safeguard sanitize script segregate
sequence shoplift skateboard skyrocket snowboard spearhead stereotype stipulate structure subdivide
subordinate subsidize substantiate synthesize tabulate telephone terrorize transition transplant
traumatize trend unblock unclutter underscore understate unfollow unfriend uninstall unmute
unsubscribe upcycle upvote vacation vacuum vandalize vape victimize videotape vindicate whitewash
