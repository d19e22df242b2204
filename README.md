# Loot Table Odds Review

Adding one sword to a reward table makes everything else in it rarer. This page compares two versions of a game's nested reward tables by the odds that players face, and shows which items changed without being edited. It runs in the browser, with no server.

It's written in Stet, whose pages are experimental, and has only been tried in Chromium.

    stet run --watch    # serves it at http://127.0.0.1:8080
    stet prove          # proves the claims
    stet test           # runs the tests
    stet release        # writes the site to site/dist

## Using it

It opens on a sample.

1. **Paste** the live and the proposed tables, as text or JSON, and press Compare.
2. **Review** each chest. A *side effect* is an item whose chance changed though its own weights in that chest's tables didn't, and an item has *backfired* if it was only edited one way and went the other. It's *count changed* if its chance stays while its average count per chest moves, and its row then gives the average's change. Click an item for its exact fractions, its paths and each edit's share of its shift. Lock the chances and averages that matter, and accept or reject each edit, or change its number.
3. **Export** the live tables with the accepted edits, and a summary of the review.

```
chest Golden Chest  # Players open a chest.
  rolls 3           # It's rolled once unless it says so.
  always 1 @Armory  # So many more rolls on a table,
  always 2 Key      # or so many of an item.
  9 Gold Pouch      # A whole weight, and an item.
  1 @Armory         # One roll on another table.

table Armory
  1 Frost Axe
```

Only a chest has always lines, anywhere among its lines, and it still needs weighted entries. It has one at most for each item or table, which may be a weighted entry too. A count is at least 1, and a chest's rolls and counts come to 20 at most. Always lines count for loops, missing tables and depth, even in a chest that's inside another. A chest's own rolls are one *kind of roll*, and each always line is another.

A comment runs to the end of its line. It begins at a # that starts the line, or at one that has a space before and after it. So `1 Sword # new` gives Sword, and Potion #9 and C# Manual are names.

In both formats, a name is refused if it has two spaces in a row, any space but the plain one (no-break and zero-width too), or a word that begins with # and no digit, as in `1 Sword #new`. In text, the spaces around a name aren't part of it, and a tab counts as a plain space. Other look-alikes remain different names, and so get past a lock: a different case, a letter from another alphabet, or the invisible joiners that emoji and Persian need.

The review is saved in the browser, and verdicts, locks, changed numbers and comparisons can be undone. Text that hasn't been compared is kept for its own tab alone. The page asks before a button or a file replaces it, and the browser asks before leaving it, or a review that couldn't be saved. A saved review that can't be read, such as one with a refused name, gives way to the sample, and stays in the browser's storage as review.unread.

## Changing an edit's number

An edit that adds or changes a weighted entry or an always line has a field for its number. Enter applies what's typed, and Escape or leaving the field drops it.

- The number replaces the proposal's own. The edit keeps its place and its verdict, and if it's accepted, the merged tables and the export follow. Other verdicts, the locks and the ticks stay.
- A number is refused if the proposal would be refused with it when pasted, or if it's the live number. An accepted edit's is also refused as a verdict would be: if the merged tables wouldn't work, or if locked odds would change. The card gives the reason, and the field goes back to the edit's number. A lock's refusal also shows the paths.
- Each change is one step of undo, whose keys work in the field too unless something's being typed. The same number again does nothing, even if it's written as 010 or +10.
- In a text proposal only that number changes, and a JSON one is written afresh. If either field under Paste has text that hasn't been compared, both are left alone, so comparing them then brings back the number that they have.

## What an export changes

When the live tables and the export are both text, the export is the live text as pasted, with only the accepted edits made.

- A changed weight, count of rolls or always count changes only that number, and a change between chest and table changes that word. Those lines keep their live comments. A live table only gains a rolls line for more than one roll, and only loses one when it stops being a chest.
- A removed entry or always line loses its line, and a removed table its heading, rolls, always and entry lines. A line that goes takes its end-of-line comment with it. Blank lines and comment lines always stay.
- A new rolls line follows its heading, a new entry follows its table's last live entry, and a new table goes last, after a blank line. A new always line follows its chest's last live always line, or else its rolls line, even a new one, or else its heading. New lines are copied from the proposal, with their indents and end-of-line comments, and get the live text's line ends. The proposal's comment lines aren't copied. If it's JSON, new lines are written afresh.
- The diff is against the live text as pasted. It doesn't count a missing line end at the very end of either.

Any other export is written afresh, with new entries, always lines and tables last, and its diff is against the live tables written the same way. The screen says that it leaves out comments if either version has any.

## Where the brief was silent

- **The chance per chest** is that of getting at least one, from all of the chest's independent rolls together. An item's own always line counts as one of its weights, in that chest alone.
- **A chest inside a chest** is rolled once, like any other table, and without its always lines, so a change to those or to its rolls passes the outer chest's locks. When the chest on show can reach another that has several rolls or an always line, in the live, the proposed or the merged tables, the page names it and says so. An entry that's switched off reaches nothing.
- **A lock** holds one item in one chest at its *merged* chance, or its merged average, when it was locked, even if that's zero. So it also refuses taking back an accepted edit. The two are set and removed separately, and an average is only locked from the item's sheet. The table's lock is on the chance, even while it shows averages. A lock on the chance doesn't hold how many players get, so a chest that only gives gold can go from 1 roll to 20 unless its gold's average is locked.
- **A refusal** goes through each kind of roll that can give the locked item, before or after, and whose count or chance per roll would change. For each it gives both counts, up to 8 paths, and the refused edits to the tables on them. Also, if a table has a refused edit, and one roll on it would give the item a different chance, it lists a changed path through that table if there is one, and the table's refused edits either way. The list may pass 8 for this. Whenever the listed paths don't add up to the whole change per roll, a last line gives the rest as an exact fraction. An always line's edit is only listed under that line. The edits to a table that some of the listed kinds reach are only listed under those.
- **Edits can be decided together,** all or nothing, since two that cancel out would each be refused alone. A refusal offers such a group if a short search finds one.
- **An edit is also refused** if the merged tables would have a loop, a missing table, a table with no weight, no chest, an always line outside a chest, or more than 20 rolls and counts in one.
- **The edits named for an item** need only settle its chance: with none of them accepted it keeps its live chance, and with all of them it has its proposed one, whatever else is accepted. So an edit is named if accepting it alone, or leaving out it alone, would change that chance and leave valid tables. One that only matters when just some of the named ones are accepted may not be named itself. For a new or removed table inside the chest, the entry that rolls on it is named. So in the sample, the edit that adds Winter Festival marks no row. If an item's chance is the same in both versions, the named edits settle its average too. In a chest with always lines, an item that's at 100% in either version may also name an edit that only moves its average. Locks don't rely on these names.
- **Edits that interact** share a shift by the formula in [blame.stet](site/src/rules/blame.stet), which doesn't depend on their order. With several kinds of roll, it takes rolls away first, then edits the entries, and then adds rolls, and edits in the same stage split it by what each adds to the average. Shares are of the chance alone. So a share isn't always what that edit would do alone, and a named edit may have none. If one edit adds a sword to a table and another makes that table likelier, the first has the whole share, and the second is listed under *Its chance also depends on*.
- **Pasting again** keeps the verdicts on edits that are the same, and the locks whose chances or averages are. If the accepted edits no longer make valid tables, they all become undecided. It asks before it loses anything.
- **Figures.** A change that's too small for a figure, or just short of 100%, is put in words. An average has two places or three digits, unless it's exactly a whole number. An item's sheet has each fraction whole, and folds away one of 500 digits or more until it's clicked. The table ends a long one with an ellipsis. In a Count changed row, the Change column's bar and order follow the average too.
- **Tabs share one review.** Comparing in a second tab replaces the first tab's tables, unasked if no verdict or lock is lost, and only the second can undo it.
- **Limits:** weights are whole numbers up to 4,000,000,000, where 0 switches an entry off. Tables nest up to 50 deep. An item's sheet lists at most 8 paths, or one for each kind of roll that gives the item if that's more. With 20 rolls through 50 edited tables of the largest weights, a refusal freezes the page for about 6 seconds, and the deepest item's sheet for 4. If 19 of the rolls are always lines on different tables, those take 40 and 9.
- Names are compared exactly, so a renamed table is one removed and one added. An item that only goes from removed tables to new ones, at the same weights, doesn't count as edited.

## The rules, and how they're kept

The rules and their claims are in site/src/rules, with the longer proofs in its folder proofs. Reading and writing are in site/src/formats, and the views in site/src/views.

| Rule | Proved | Only tested |
|-|-|-|
| Chances and averages are exact | Adding, subtracting, multiplying, dividing and comparing fractions is exact. They stay in lowest terms, so two are equal exactly when they're the same number. Each table's odds are the weighted average of what its entries give, and n rolls with a chance of p each give a chance of 1 − (1 − p)ⁿ and an average of n × p. A chest's chance joins those of its own rolls and its always lines as independent events, and its average is their sum. | Rounding for display. |
| One roll's chances add up to one | They do for every table and always line, and none is negative. The averages of a chest's items add up to its rolls plus its always counts. A chest's comparison has a row for every item that either version, or any merge, can drop. | That the page draws every row, and that the diagram fills its width. |
| No table rolls on itself | Tables, whether pasted or merged, are let in exactly when they have a chest, and no loop, missing table, table without weight, nesting past the limit, always line outside a chest, or chest of over 20 rolls and counts. Always lines count as rolls on their tables. The fault that's reported is real, so a reported loop is a chain of rolls that comes back to its start. The check always ends. | That the limit is 50, and a fault's wording and line number. That a count of 0, or a second always line for one target, is refused as it's read. |
| Locked odds don't change | No verdict or changed number changes a locked chance or a locked average, and a refusal changes nothing. A verdict goes through exactly when it leaves valid tables and keeps every lock. Locking adds just the lock that was asked for. Within a review, only unlocking removes a lock. Pasting again keeps each lock or lists it as lost, and only loses one after a yes in a dialog. | What that dialog says, and that it asks again if another tab has changed the review meanwhile. Undo, reload and other tabs. |
| A refusal gives the path responsible | It lists just the locks that would break, each with the chance or average that it would have. For each it lists just the kinds of roll that can give the item and whose count or chance per roll would change, of which there's at least one. Each kind has its true counts and at least one path. Each path goes from that roll to the item, can be taken before or after the verdict, and has the right weights and chances. The search for them only returns paths whose chance changes, unless that kind's count does. A kind's paths and the rest that's given for its last line add up exactly to its change per roll. | That each edited table that moves the item gets a changed path if it has one, against a list of every path. That no path is listed twice. Which other paths are listed, and their order. The edits that a refusal lists or offers. |
| Only accepted edits are exported | The edits are exactly the differences between the versions, each listed once with its old and new values. An edit changes only what it names. In the merged tables, what an accepted edit names is as proposed, and all the rest is as it's live, so accepting them all gives the proposal, apart from order. Pasting again never gives an edit a verdict that it didn't have. | Reading and writing the formats, and the summary. That an export reads back as the merged tables, and that a text export changes just the lines that it should, against a model. That pasting again keeps verdicts, and counts and asks about those that it loses. |
| A changed number is all that changes | The proposed tables differ by just that number, and the edits keep their places and verdicts. The merged tables follow if the edit is accepted, and otherwise stay. A refused number leaves the review as it was. A number goes through exactly when it's in range and isn't the live one, the proposal stays valid, and for an accepted edit the merged tables stay valid and keep every lock. The kind of reason that's given is true, and a lock's refusal has its paths, as above. | Reading what's typed, and the reason's wording. That the proposal's text changes by just that number, or stays JSON, and reads back as the same edits in the same order. The Paste screen, the ticks, undo, reload and other tabs. |
| Every shift is traced | Each row has the item's true chances. If they're equal, it's called unchanged when its averages are too, and otherwise count changed, and no other row is called either. Every row that isn't unchanged names at least one edit, and the named edits settle the chance or the average, as described above. A shift is only called edited if one of the item's own weights, or its always count, moved that way, or backfired if one moved the other. | That no edit is named needlessly, against every merge of generated tables. That the shares add up exactly, don't depend on the edits' order, and belong to the right edits. That those weights are in the chest's own tables, and that no edited item is called a side effect. |

Where the proofs stop:
- A proof covers the calls that return. It isn't proved that the page never panics, or that anything but the check of tables ends.
- Each division by a common factor, and each that shares out a table's odds, is checked on every call to leave nothing over. So is the validity of the tables that tracing builds from the two versions.
- The proofs start from the tables that were read, and end at the values that the views are given. Page tests check that the page passes those along and shows them, by reading back its figures and its diagram.
- The claim about the dialog relies on Stet's experimental model of a page. It doesn't say that the review that's revised is the current one, or that the yes was the latest answer.

A made-up game of 10 chests, 650 items and 40 edits took about half a second to compare, 0.1 for a verdict and half a second to export. A changed number compares the chests again, and took under a second. The page doesn't respond while it works.

## Stet's parts

It uses the look, data_table, code_view, diff_view, undo, uploads, icons, dialog, tabs, toasts, tooltips and shortcuts. It leaves two that might have fit. tree_view shows one tree in rows of equal size, while the diagram needs two, with each entry as wide as its chance. panes fill a parent of a set size, while these columns scroll with the page and stack on a phone.
