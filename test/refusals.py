#!/usr/bin/env -S python3 -B
"""A refusal shows in time. slow/shapes.py has more shapes of tables."""
import games
from checks import prizes, refusal

refusal("30 tiers", games.tiers(30), prizes)

# With few edits to try, the search for a group traces every attempt.
refusal("30 tiers with 4 edits", games.tiers(30, edited=4), prizes)
