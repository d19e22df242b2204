# Loot Table Odds Review

Adding one sword to a reward table makes everything else in it rarer. This page compares two versions of a game's nested reward tables by the odds that players face, and shows which items changed without being edited. It runs in the browser, with no server.

It's written in Stet, whose pages are experimental, and has only been tried in Chromium.

    stet run --watch    # serves it at http://127.0.0.1:8080
    stet prove          # proves the claims
    stet test           # runs the tests
    stet release        # writes the site to site/dist

## Using it

It opens on a sample.

1. **Paste** the live and the proposed tables, as text or JSON, and press Compare.
2. **Review** each chest. A *side effect* is an item whose chance changed though no edit in that chest's tables names it, and an item has *backfired* if it was edited one way and went the other. Click an item for its exact fractions, its paths and each edit's share of its shift. Lock the odds that matter, and accept or reject each edit.
3. **Export** the live tables with the accepted edits, and a summary of the review.

```
chest Golden Chest  # Players open a chest.
  rolls 3           # It's rolled once unless it says so.
  9 Gold Pouch      # A whole weight, and an item.
  1 @Armory         # One roll on another table.

table Armory
  1 Frost Axe
```

The review is saved in the browser, and verdicts, locks and comparisons can be undone.

## Where the brief was silent

- **The chance per chest** is that of getting at least one, over the chest's independent rolls. An entry always rolls once on its table, even if that's a chest with several rolls.
- **A lock** holds one item in one chest at its *merged* chance when it was locked, even if that's zero. So it also refuses taking back an accepted edit.
- **Edits can be decided together,** all or nothing, since two that cancel out would each be refused alone. A refusal offers such a group if a short search finds one.
- **An edit is also refused** if the merged tables would have a loop, a missing table, a table with no weight, or no chest.
- **The edits named for an item** include each one that would change its chance if it alone were accepted, or if it alone were left out. Precisely, an entry's edit is named if the chest can reach its table, by entries of either version, and in either version that entry gives the item more or less often than its table does. A change to the chest's rolls is named if it matters in either version. The entry for a new or removed table is named in place of that table.
- **Edits that interact** share a shift by the formula in [blame.stet](site/src/rules/blame.stet), which doesn't depend on their order. So a share isn't always what that edit would do alone, and a named edit may have none. If one edit adds a sword to a table and another makes that table likelier, the first has the whole share, and the second is listed under *Its chance also depends on*.
- **Pasting again** keeps the verdicts on edits that are the same, and the locks whose chances are. It asks before it loses any.
- **Limits:** weights are whole numbers up to 4,000,000,000, where 0 switches an entry off. A chest has up to 20 rolls, and tables nest up to 50 deep. At most 8 paths are listed for an item.
- Names are compared exactly, so a renamed table is one removed and one added. An export leaves out comments, and puts new entries and tables last.

## The rules, and how they're kept

The rules are in site/src/rules, reading and writing in site/src/formats, and the views in site/src/views. A proof covers the calls that return. It isn't proved that nothing panics or runs forever.

| Rule | Proved | Only tested |
|-|-|-|
| Chances are exact | Adding, subtracting, multiplying and dividing fractions is exact, and so is 1 − (1 − p)ⁿ. Each table's odds are the weighted average of what its entries give. | Looking up a chest's odds and rolls, keeping fractions in lowest terms, and rounding for display. |
| One roll's chances add up to one | They do for every table, and none is negative. | That the page lists them all. |
| No table rolls on itself | In tables that are let in, whether pasted or merged, no chain of rolls comes back to its start. | That sound tables are let in, and that the loop is named correctly. |
| Locked odds don't change | No verdict changes a locked chance, and a refusal changes nothing. A verdict that leaves valid tables and keeps every lock goes through. Pasting again keeps each lock or lists it as lost. | The paths named in a refusal, the question before a lock is lost, and undo and reload. |
| Only accepted edits are exported | The merged tables come from applying the accepted edits, and no others, to the live ones. | Finding the edits, applying each one, and reading and writing the formats. |
| Every shift is traced | Nothing. | The edits' shares add up exactly to each shift, on generated tables. |

The arithmetic uses the library's greatest common divisor, which isn't proved, so each division by it is checked on every call. What the page shows is only tested, by page tests that read back its figures and its diagram.

A made-up game of 10 chests, 650 items and 40 edits took about 1.5 seconds to compare, and 0.2 seconds for a verdict. The page doesn't respond while it works.

## Stet's parts

It uses the look, data_table, code_view, diff_view, undo, uploads, icons, dialog, tabs, toasts, tooltips and shortcuts. It leaves two that might have fit. tree_view shows one tree in rows of equal size, while the diagram needs two, with each entry as wide as its chance. panes fill a parent of a set size, while these columns scroll with the page and stack on a phone.
