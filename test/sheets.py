#!/usr/bin/env -S python3 -B
"""An item's sheet opens within 15 seconds, with its shares or else a button for them."""
import games
from page import Page, expect_within


def open_sheet(page, what, tables, item):
    page.compare(*tables)
    page.type("Find an item", item)
    expect_within(15, what, page.click(item))
    assert len(page.texts(".version .headline")) == 3 and page.texts(".paths li")
    return len(page.texts(".shares .edit-line"))


with Page() as page:
    assert open_sheet(page, "300 sets", games.sets(300), "Gem") == 300
    assert page.texts(".version .headline") == ["53.35%", "54.56%", "53.35%"]

# The shares grow with the number of edits, the depth, the weights and the kinds of roll.
for what, tables, item, shares in [
    ("30 tiers", games.tiers(30), "Prize 0", 90),
    ("50 deep", games.chain(always=0), "Prize 0", 50),
    ("50 deep, by 20 kinds of roll", games.chain(always=19), "Prize 0", 50),
    ("1,000 sets", games.sets(1000), "Gem", 0),
    ("40 tiers of the largest weights", games.tiers(40, rolls=20, base=3_999_000_000), "Prize 0", 0),
]:
    with Page() as page:
        assert open_sheet(page, what, tables, item) == shares
        offers = [it for it in page.texts("button") if it.startswith("Work out the shares (a wait of")]
        assert len(offers) == (shares == 0)
        if "weights" in what:
            page.click(offers[0])
            assert len(page.texts(".shares .edit-line")) == 120
