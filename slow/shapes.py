#!/usr/bin/env -S python3 -B
"""Times the built page on more shapes: `stet build && SITE=site/tmp/site slow/shapes.py`."""
import os, sys

sys.path.insert(0, os.path.join(os.path.dirname(__file__), "../test"))
import games
from checks import prizes, refusal, sheet

# The shares grow with the number of edits, the depth, the weights and the kinds of roll.
sheet("30 tiers", games.tiers(30), "Prize 0", 90)
sheet("50 deep", games.chain(always=0), "Prize 0", 50)
sheet("50 deep, by 20 kinds of roll", games.chain(always=19), "Prize 0", 50)
heavy = games.tiers(40, rolls=20, base=3_999_000_000)
sheet("40 tiers of the largest weights", heavy, "Prize 0", 120, is_offered=True, will_wait=True)

# Each attempt at a group solves the tables again.
refusal("20 tiers of 10 tables", games.tiers(20, width=10), prizes[:1])
refusal("50 deep, by 20 kinds of roll", games.chain(always=19), prizes[:1])
refusal("300 sets", games.sets(300), ["Gem"])
