#!/usr/bin/env -S python3 -B
"""An item's sheet opens in time. slow/shapes.py has more shapes of tables."""
import games
from checks import sheet

assert sheet("300 sets", games.sets(300), "Gem", 300) == ["53.35%", "54.56%", "53.35%"]
sheet("1,000 sets", games.sets(1000), "Gem", 1000, is_offered=True)
