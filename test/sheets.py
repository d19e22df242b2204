#!/usr/bin/env -S python3 -B
"""An item's sheet opens within 15 seconds."""
import games
from page import Page, expect_within

with Page() as page:
    page.compare(*games.sets(300))
    page.type("Find an item", "Gem")
    expect_within(15, "300 sets", page.click("Gem"))
    assert page.texts(".version .headline") == ["53.35%", "54.56%", "53.35%"]
    assert len(page.texts(".shares .edit-line")) == 300
