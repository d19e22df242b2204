#!/usr/bin/env -S python3 -B
"""A refusal shows within 20 seconds, with every lock that would break."""
import games
from page import Page, expect_within


def refuse(what, tables, items):
    with Page() as page:
        page.compare(*tables)
        page.type("Find an item", items[0].split()[0])
        for item in items:
            page.click(f"Lock {item}")
        expect_within(20, what, page.click("Accept edit 1"))
        assert page.texts(".breach strong:first-child:not(.kind *)") == items
        assert len(page.texts(".paths li")) >= len(items)
        assert page.texts(".tally")[0].startswith("0 accepted, 0 rejected")


prizes = [f"Prize {k}" for k in range(10)]
refuse("30 tiers", games.tiers(30), prizes)
