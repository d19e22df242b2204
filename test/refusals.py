#!/usr/bin/env -S python3 -B
"""A refusal shows within 20 seconds, with every lock that would break."""
import games
from page import Page, expect_within


def refuse(what, tables, items):
    with Page() as page:
        page.compare(*tables)
        page.type("Find an item", items[0].split()[0])
        for item in items:
            page.click(f"Lock {item}")
        expect_within(20, what, page.click("Accept edit 1"))
        assert page.texts(".breach strong:first-child:not(.kind *)") == items
        assert len(page.texts(".paths li")) >= len(items)
        assert page.texts(".tally")[0].startswith("0 accepted, 0 rejected")


prizes = [f"Prize {k}" for k in range(10)]
refuse("30 tiers", games.tiers(30), prizes)

# The search for a group is slow if it has few edits to try, since it then traces every attempt, or
# if the tables take long to solve.
refuse("30 tiers with 4 edits", games.tiers(30, edited=4), prizes)
refuse("20 tiers of 10 tables", games.tiers(20, width=10), prizes[:1])
refuse("50 deep, by 20 kinds of roll", games.chain(always=19), prizes[:1])
refuse("300 sets", games.sets(300), ["Gem"])
