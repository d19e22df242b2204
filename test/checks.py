"""The waits that the page is held to."""
from page import Page

prizes = [f"Prize {k}" for k in range(10)]


def expect_within(limit, what, seconds):
    print(f"{what}: {seconds:.1f} s", flush=True)
    assert seconds <= limit, f"{what} took over {limit} s"


def offers_in(page):
    return [it for it in page.texts("button") if it.startswith("Work out the shares (a wait of")]


def sheet(what, tables, item, shares, is_offered=False, will_wait=False):
    """The sheet opens within 15 seconds, with its shares or else a button. Returns its chances."""
    with Page() as page:
        page.compare(*tables)
        page.type("Find an item", item)
        expect_within(15, f"The sheet of {what}", page.click(item))
        assert page.texts(".paths li")
        offers = offers_in(page)
        assert len(offers) == is_offered
        assert len(page.texts(".shares .edit-line")) == (0 if is_offered else shares)
        if will_wait:
            page.click(offers[0])
            assert len(page.texts(".shares .edit-line")) == shares
        return page.texts(".version .headline")


def refusal(what, tables, items):
    """With these items locked, edit 1 is refused within 20 seconds, and every lock is listed."""
    with Page() as page:
        page.compare(*tables)
        page.type("Find an item", items[0].split()[0])
        for item in items:
            page.click(f"Lock {item}")
        expect_within(20, f"A refusal in {what}", page.click("Accept edit 1"))
        assert page.texts(".breach > p > strong") == items
        assert len(page.texts(".paths li")) >= len(items)
        assert page.texts(".tally")[0].startswith("0 accepted, 0 rejected")
