expect forms("pebble", :noun) == ["pebble", "pebbles"]
expect forms("gulch", :noun) == ["gulch", "gulches"]
expect forms("pony", :noun) == ["pony", "ponies"]
expect forms("valley", :noun) == ["valley", "valleys"]

expect forms("wash", :verb) == ["wash", "washes", "washed", "washing"]
expect forms("rinse", :verb) == ["rinse", "rinses", "rinsed", "rinsing"]
expect forms("purify", :verb) == ["purify", "purifies", "purified", "purifying"]
expect forms("sway", :verb) == ["sway", "sways", "swayed", "swaying"]
expect forms("pan", :doubling_verb) == ["pan", "pans", "panned", "panning"]

expect forms("pure", :adjective) == ["pure", "purer", "purest"]
expect forms("muddy", :adjective) == ["muddy", "muddier", "muddiest"]
expect forms("gray", :adjective) == ["gray", "grayer", "grayest"]
