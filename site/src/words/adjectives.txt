airy angry baggy bald balmy bare batty beady beefy black bland blank bleak bleary blithe blond
bloody blotchy blue blunt blurry boggy bold bony bossy bouncy boxy brainy brash brassy brave brawny
breezy brief bright briny brisk broad bubbly bulky bumpy burly bushy busy calm canny catchy catty
chalky chancy chatty cheap cheeky cheery cheesy chewy chilly choosy choppy chubby chummy chunky
clammy classy clean clear clever clingy close cloudy clumsy clunky coarse cocky cold comfy cool
corny costly coy cozy crabby crafty craggy cranky crazy creaky creamy creepy crisp crispy crude
cruel crumbly crummy crunchy crusty cuddly curly curt curvy cushy cute daft dainty damp dank dark
deadly deaf dear deep deft dense dewy dingy dinky dire dirty dizzy dodgy dopey dotty dowdy downy
drafty dreamy dreary dressy droopy drowsy dull dumb dumpy dusky dusty early earthy easy edgy eerie
faint fair false fancy fast fatty faulty feeble feisty few fierce fiery filmy filthy fine firm fishy
fizzy flabby flaky flashy fleecy fleshy flighty flimsy floppy fluffy foamy foggy fond foxy frail
frank fresh friendly frilly frisky frizzy frosty frothy fruity frumpy full funky funny furry fussy
fuzzy gamy gassy gaudy gaunt gawky gentle ghastly giddy glassy glitzy gloomy glossy goofy gory
grainy grand grassy gray greasy great greedy green grimy gritty groggy groovy gross grouchy grubby
gruff grumpy guilty gummy gusty gutsy hairy handy happy hard hardy harsh hasty haughty hazy heady
healthy hearty heavy hefty high hilly hoarse hoary holy homely huffy huge hungry husky icky icy inky
itchy jaunty jazzy jerky jolly jowly juicy jumpy keen kind kindly knobby knotty kooky lacy lame
lanky large late lax lazy leafy leaky lean leery lengthy light likely lithe lively loamy lofty
lonely long loony loopy loose loud lousy lovely low lowly lucky lumpy lush lusty mangy manly marshy
mealy mean measly meaty meek merry messy mighty mild milky minty misty moist moldy moody mossy mousy
mucky muddy muggy murky mushy musky musty narrow nasty natty naughty near neat needy nerdy new nice
nifty nimble nippy noble noisy nosy nutty odd oily old pale paltry pasty patchy peachy pearly peppy
perky pesky petty phony picky pink pithy plain plucky plump plush pointy polite poor portly posh
pretty pricey prickly prissy proud pudgy puffy pulpy puny pure pushy quaint queasy quick quiet
quirky racy rainy rangy rare rash raspy ratty raw ready reedy remote rich ripe risky ritzy rocky
roomy rosy rough round rowdy ruddy rude runny rusty safe salty sandy sane sappy sassy saucy scaly
scanty scarce scary scrappy scratchy scrawny scruffy seedy severe shabby shady shaggy shaky shallow
sharp sheer shifty shiny shoddy short showy shrewd shrill sick sickly silky silly silty simple
sketchy skimpy skinny sleazy sleek sleepy slick slight slimy slinky sloppy slow slushy small smart
smelly smoggy smoky smooth snaky snappy snazzy sneaky snooty snowy soapy soft soggy sooty soppy sore
sorry soupy sour sparse speedy spicy spiffy spiky spindly spiny spongy spooky sporty spotty springy
spunky squeaky squishy stale starchy stark starry stately steady stealthy steamy steely steep stern
sticky stiff still stingy stinky stocky stodgy stony stormy stout straight strange streaky stretchy
strict stringy strong stubby stuffy stumpy sturdy subtle sudsy sulky sultry sunny sure surly swampy
swanky swarthy sweaty sweet swift tacky tall tame tangy tardy tasty tatty taut tawdry tawny teary
teeny tense terse testy thick thirsty thorny thrifty tidy tight timely tinny tiny tipsy toasty
toothy touchy tough trashy trendy tricky trite true trusty tubby twisty twitchy ugly unhappy unlucky
unruly untidy vague vain vast vile wacky warm wary wavy waxy weak wealthy weary weedy weepy weighty
weird wheezy whiny white wide wild wily wimpy windy wintry wiry wise wispy witty wobbly wonky woody
woolly woozy wordy wormy worthy young yucky yummy zany zesty zippy
