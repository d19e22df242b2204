#!/usr/bin/env -S python3 -B
"""Sets the guess at the shares' time beside the real wait, to fit site/src/rules/share_time.stet.

From the project's top: `stet build && SITE=site/tmp/site slow/share_times.py`.
"""
import json, os, subprocess, sys

sys.path.insert(0, os.path.join(os.path.dirname(__file__), "../test"))
import games
from checks import offers_in
from page import Page


def show(what, tables, item):
    """The tables have to be large enough to get the button, whose wait is for the shares alone."""
    workload = f"workload_of({', '.join(json.dumps(text) for text in [*tables, item])})"
    line = f"it = {workload}; (it, it.seconds())"
    guess = subprocess.run(["stet", "eval", "site/src/rules/share_time.stet", "--for", "5m"],
                           input=line, text=True, capture_output=True, check=True).stdout
    with Page() as page:
        page.compare(*tables)
        page.type("Find an item", item)
        page.click(item)
        wait = page.click(offers_in(page)[0])
    print(f"{what}: {wait:.1f} s, for the workload and guess {guess.split('=> ')[1].strip()}", flush=True)


def heavy(count, rolls, **shape):
    return games.tiers(count, rolls, base=3_999_000_000, **shape)


# Many edits bring out the cost of each share, few edits that of the rates, and many kinds of roll
# that of the gains.
show("1,000 sets", games.sets(1000), "Gem")
show("40 tiers", heavy(40, 20), "Prize 0")
show("49 tiers of 4, with 4 edits", heavy(49, 20, width=4, edited=4), "Prize 0")
always = "".join(f"\nalways 1 @T{i // 3} {i % 3}" for i in range(19))
by_kinds = [text.replace("rolls 1", "rolls 1" + always) for text in heavy(40, 1)]
show("40 tiers, by 20 kinds of roll", by_kinds, "Prize 0")
