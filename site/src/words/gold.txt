acorn agate amber amulet angel anthem apple aria aurora autumn azure ballad bangle beacon beryl
bliss bloom blossom bonanza bounty brooch bugle bullion butter cameo canary candle carat castle
cello chalice charm cherry chime cider clover cocoa coin comet coral cosmos crocus crown crystal
dahlia daisy dawn diadem diamond dragon dream ducat eagle elixir ember emerald eureka fable falcon
feast fiddle finch firefly flame florin flute fortune galaxy garnet ginger gleam glint glory glow
goblet grace guinea halo harp harvest haven hazel heart honey hope ingot iris ivory jackpot jade
jasper jewel jubilee karma lagoon lark laurel legend lemon lilac lily locket lotus luck lyric magic
mango maple marvel meadow medal melody mirth moon music myth nectar nugget oasis onyx opal orchid
oriole palace peach pearl phoenix plum poem prism prize quartz queen quill rainbow raven relic
riches river robin royal ruby saffron silk silver sonnet spark spice spirit star summer sunrise swan
syrup tiara tiger toffee topaz trophy trove tulip velvet violet waltz wealth willow wish wonder
zenith zephyr zircon
