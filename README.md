# Loot Table Odds Review

Adding one sword to a reward table makes everything else in it rarer. This page compares two versions of a game's nested reward tables by the odds that players face, and shows which items changed without being edited. It runs in the browser, with no server.

It's written in Stet, whose pages are experimental, and has only been tried in Chromium.

    stet run --watch    # serves it at http://127.0.0.1:8080
    stet prove          # proves the claims
    stet test           # runs the tests, and with --scripts times the built page
    stet release        # writes the site to site/dist

## Using it

It opens on a sample.

1. **Paste** the live and the proposed tables, as text or JSON, and press Compare.
2. **Review** each chest. A *side effect* is an item whose chance changed though its own weights in that chest's tables didn't, and an item has *backfired* if it was only edited one way and went the other. It's *count changed* if its chance stays while its average count per chest moves, and its row then gives the average's change. Click an item for its exact fractions, its paths and each edit's share of its shift. Lock the chances and averages that matter, and accept or reject each edit, or change its number.
3. **Export** the live tables with the accepted edits, and a summary of the review.

```
chest Golden Chest  # Players open a chest.
  rolls 3           # It's rolled once unless it says so.
  always 1 @Armory  # So many more rolls on a table,
  always 2 Key      # or so many of an item.
  9 Gold Pouch      # A whole weight, and an item.
  1 @Armory         # One roll on another table.

table Armory
  1 Frost Axe
```

Only a chest has always lines, anywhere among its lines, and it still needs weighted entries. It has one at most for each item or table, which may be a weighted entry too. A count is at least 1, and a chest's rolls and counts come to 20 at most. Always lines count for loops, missing tables and depth, even in a chest that's inside another. A chest's own rolls are one *kind of roll*, and each always line is another.

A comment runs to the end of its line. It begins at a # that starts the line, or at one that has a space before and after it. So `1 Sword # new` gives Sword, and Potion #9 and C# Manual are names.

A line of text ends with a line feed, alone or after a carriage return. Text is refused if it has any other character that can break a line, even in a comment: a lone carriage return, U+000B, U+000C, U+0085, U+2028 or U+2029. A review that was saved with one still opens, with a space in its place, which is how it was read.

In both formats, a name is refused if it has two spaces in a row, any space but the plain one (no-break and zero-width too), or a word that begins with # and no digit, as in `1 Sword #new`. In text, the spaces around a name aren't part of it, and a tab counts as a plain space. Other look-alikes remain different names, and so get past a lock: a different case, a letter from another alphabet, or the invisible joiners that emoji and Persian need.

The review is saved in the browser, and verdicts, locks, changed numbers and comparisons can be undone. Text that hasn't been compared is kept for its own tab alone. The page asks before a button or a file replaces it, and the browser asks before leaving it, or a review that couldn't be saved. A saved review that can't be read, such as one with a refused name, gives way to the sample, and stays in the browser's storage as review.unread.

## Changing an edit's number

An edit that adds or changes a weighted entry or an always line has a field for its number. Enter applies what's typed, and so does moving to anything else on the page. Escape drops it, and going to another window leaves it typed.

- A button that's clicked from the field does its usual work on the new number, as a second step of undo. If the number is refused, that click gives no verdict, and doesn't undo or redo. Other buttons still work, and if one leads to another screen, the reason is shown there too.
- The number replaces the proposal's own. The edit keeps its place and its verdict, and if it's accepted, the merged tables and the export follow. Other verdicts, the locks and the ticks stay.
- A number is refused if the proposal would be refused with it when pasted, or if it's the live number. An accepted edit's is also refused as a verdict would be: if the merged tables wouldn't work, or if locked odds would change. The card gives the reason, and the field goes back to the edit's number. A lock's refusal also shows the paths.
- Each change is one step of undo, whose keys work in the field too unless something's being typed. The same number again does nothing, even if it's written as 010 or +10.
- In a text proposal only that number changes, and a JSON one is written afresh. If either field under Paste has text that hasn't been compared, both are left alone, so comparing them then brings back the number that they have.

## What an export changes

When the live tables and the export are both text, the export is the live text as pasted, with only the accepted edits made.

- A changed weight, count of rolls or always count changes only that number, and a change between chest and table changes that word. Those lines keep their live comments. A live table only gains a rolls line for more than one roll, and only loses one when it stops being a chest.
- A removed entry or always line loses its line, and a removed table its heading, rolls, always and entry lines. A line that goes takes its end-of-line comment with it. Blank lines and comment lines always stay.
- A new rolls line follows its heading, a new entry follows its table's last live entry, and a new table goes last, after a blank line. A new always line follows its chest's last live always line, or else its rolls line, even a new one, or else its heading. New lines are copied from the proposal, with their indents and end-of-line comments, and get the live text's line ends. The proposal's comment lines aren't copied. If it's JSON, new lines are written afresh.
- The diff is against the live text as pasted. It doesn't count a missing line end at the very end of either.

Any other export is written afresh, with new entries, always lines and tables last, and its diff is against the live tables written the same way. The screen says that it leaves out comments if either version has any.

## Where the brief was silent

- **The chance per chest** is that of getting at least one, from all of the chest's independent rolls together. An item's own always line counts as one of its weights, in that chest alone.
- **A chest inside a chest** is rolled once, like any other table, and without its always lines, so a change to those or to its rolls passes the outer chest's locks. When the chest on show can reach another that has several rolls or an always line, in the live, the proposed or the merged tables, the page names it and says so. An entry that's switched off reaches nothing.
- **A lock** holds one item in one chest at its *merged* chance, or its merged average, when it was locked, even if that's zero. So it also refuses taking back an accepted edit. The two are set and removed separately, and an average is only locked from the item's sheet. The table's lock is on the chance, even while it shows averages. A lock on the chance doesn't hold how many players get, so a chest that only gives gold can go from 1 roll to 20 unless its gold's average is locked.
- **A refusal** goes through each kind of roll that can give the locked item, before or after, and whose count or chance per roll would change. For each it gives both counts, up to 8 paths, and the refused edits to the tables on them. Also, if a table has a refused edit, and one roll on it would give the item a different chance, it lists a changed path through that table if there is one, and the table's refused edits either way. The list may pass 8 for this. Whenever the listed paths don't add up to the whole change per roll, a last line gives the rest as an exact fraction. An always line's edit is only listed under that line. The edits to a table that some of the listed kinds reach are only listed under those.
- **Edits can be decided together,** all or nothing, since two that cancel out would each be refused alone. A refusal offers such a group if a short search finds one.
- **An edit is also refused** if the merged tables would have a loop, a missing table, a table with no weight, no chest, an always line outside a chest, or more than 20 rolls and counts in one.
- **The edits named for an item** need only settle its chance: with none of them accepted it keeps its live chance, and with all of them it has its proposed one, whatever else is accepted. So an edit is named if accepting it alone, or leaving out it alone, would change that chance and leave valid tables. One that only matters when just some of the named ones are accepted may not be named itself. For a new or removed table inside the chest, the entry that rolls on it is named. So in the sample, the edit that adds Winter Festival marks no row. If an item's chance is the same in both versions, the named edits settle its average too. In a chest with always lines, an item that's at 100% in either version may also name an edit that only moves its average. Locks don't rely on these names.
- **Edits that interact** share a shift by the formula in [blame.stet](site/src/rules/blame.stet), which doesn't depend on their order. With several kinds of roll, it takes rolls away first, then edits the entries, and then adds rolls, and edits in the same stage split it by what each adds to the average. Shares are of the chance alone. So a share isn't always what that edit would do alone, and a named edit may have none. If one edit adds a sword to a table and another makes that table likelier, the first has the whole share, and the second is listed under *Its chance also depends on*.
- **Pasting again** keeps the verdicts on edits that are the same, and the locks whose chances or averages are. If the accepted edits no longer make valid tables, they all become undecided. If the kept verdicts would move a lock, the accepted edits become undecided in its chest, and in each table on a path that a player could take from there to its item, in the new live or the new proposed tables. That's only done if it leaves valid tables and keeps every lock. It asks before it loses a verdict or a lock, but not a changed number, and gives each lost lock's merged chance or average before and after.
- **Figures.** A change that's too small for a figure, or just short of 100%, is put in words. An average has two places or three digits, unless it's exactly a whole number. An item's sheet has each fraction whole, and folds away one of 500 digits or more until it's clicked. The table ends a long one with an ellipsis. In a Count changed row, the Change column's bar and order follow the average too.
- **Tabs share one review.** Comparing in a second tab replaces the first tab's tables, unasked if no verdict or lock is lost, and only the second can undo it.
- **Limits:** weights are whole numbers up to 4,000,000,000, where 0 switches an entry off. Tables nest up to 50 deep. An item's sheet lists at most 8 paths, or one for each kind of roll that gives the item if that's more.
- Names are compared exactly, so a renamed table is one removed and one added. An item that only goes from removed tables to new ones, at the same weights, doesn't count as edited.

## Known limits

- An offered group may hold an edit that it doesn't need.
- The summary gives a changed number as if it had been proposed.
- Renaming a table can turn Backfired into Edited, and a new chest's items can count as side effects.
- `1 000 Gold` is weight 1 of "000 Gold", and `1 Rare` is an item even beside a table Rare.
- A name with combining accents gets past a lock on its look-alike.
- Typing in a field turns a file's Windows line ends into plain ones.
- The table of chances keeps its page when the chest changes, and its search also matches effects.

## The rules, and how they're kept

The rules and their claims are in site/src/rules, with the longer proofs in its folder proofs. Reading and writing are in site/src/formats, and the views in site/src/views.

**Chances and averages are exact.**
- Proved: each chance and average follows exactly from the weights, rolls and always lines. Sums on fractions lose nothing, and two fractions only count as equal if they're the same number.
- Only tested: the rounded figures that are made from them, such as the percentages, "1 in N" and the Change column.

**One roll's chances add up to one.**
- Proved: they do for every table and always line, and none is negative. A chest's averages add up to its rolls plus its always counts. Its comparison has every item that either version, or any merge, can drop.
- Only tested: that every chest is listed, and the diagram's widths and figures.

**No table rolls on itself.**
- Proved: pasted or merged tables pass the check exactly when they have a chest and none of these faults: a loop, a missing table, a table with no weight, nesting past the limit, an always line outside a chest, or a chest of over 20 rolls and counts. Always lines count as rolls on their tables. The fault that's reported is real, and the check always ends.
- Only tested: that the limit is 50, and a fault's line number.

**Locked odds don't change.**
- Proved: no verdict or changed number moves a locked chance or average, and a refusal changes nothing. A verdict goes through exactly when it leaves valid tables and keeps every lock. Locking adds just the lock that was asked for, and no verdict, number or other lock removes it. Pasting again only loses a lock after a yes in a dialog.
- Only tested: that pasting again keeps the locks whose odds are the same, and which verdicts it takes back to keep them. That the dialog has each lost lock's figures, is about the review as it now stands, and is asked again if another tab changes it.

**A refusal gives the path responsible.**
- Proved: it lists just the locks that would break, each with the chance or average that it would have. Under each are just the kinds of roll that change for that item, with their true counts. There's at least one kind, and each has at least one path. A player could take each path, before or after the verdict, and its weights and chances are right. The paths and the last line add up exactly to the change per roll. The search for paths only finds ones whose chance changes, unless the count of rolls does.
- Only tested: that they're the paths to blame, with a changed path through each edited table that moves the item and has one. Their order, and that none is listed twice. The edits that a refusal lists or offers.

**Only accepted edits are exported.**
- Proved: the edits are exactly the differences between the versions, each listed once with its old and new values. The merged tables are the live ones with just the accepted edits made, so accepting them all gives the proposal, apart from order. Pasting again never gives an edit a verdict that it didn't have.
- Only tested: that the exported file holds those merged tables, and changes just the lines that it should. The summary. That pasting again keeps verdicts, and asks before it loses one.

**A changed number is all that changes.**
- Proved: the proposed tables differ by just that number, and the edits keep their places and verdicts. The merged tables follow only if the edit is accepted. A refused number changes nothing in the review. A number goes through exactly when it's in range, isn't the live one and leaves the proposal valid. An accepted edit's also has to leave the merged tables valid and keep every lock. The reason for a refusal is true, and a lock's refusal has its paths.
- Proved of the page: every button that gives a verdict first calls on the step that applies a typed number, and stops if that reports a refusal.
- Only tested: that step itself, that Undo and Redo wait for it, and that leaving a field applies its number. That the same number, and nothing else, is written into the proposal's text or JSON. The Paste screen, undo, a reload and the export's new lines all rely on that text. That the ticks stay.

**Every shift is traced.**
- Proved: an item is called unchanged exactly when its chance and average both stay, and count changed exactly when its average alone moves. Every item that changed names at least one edit. With none of the named edits accepted it keeps its live chance, and with all of them it has its proposed one. If its chance stays, that holds for its average. It's only called edited if one of its own weights, or its always count, moved the same way as its chance, and backfired if one moved the other way.
- Only tested: that those weights are in this chest's tables, and that no edited item is called a side effect. That no edit is named needlessly. That the shares add up, belong to the right edits and don't depend on their order. The paths on an item's sheet, and a card's "Also moves".

Where the proofs stop, for all of these rules:
- **Reading and writing are only tested.** The proofs start from the tables as they were read, and say nothing of the pasted text, a typed number or a downloaded file. That includes refusing a stray line break, a bad name, a count of 0 or a repeated line.
- **What the page shows is only tested,** by reading back its figures, wording and diagram.
- **Undo, reloading and other tabs are only tested.** Each replaces the whole review, so an undo or another tab can remove a lock without asking.
- **It isn't proved that the page never stops with an error, or that it answers in good time.** Two things are checked on every call, and not proved: that dividing out a common factor or sharing out a table's odds leaves nothing over, and that the tables built for tracing are valid.
- The proofs about the dialog and a typed number rely on Stet's experimental model of a page.

## The longest waits

The page doesn't respond while it works. A made-up game of 10 chests, 650 items and 40 edits takes under a second to compare. The long waits come from long fractions, which grow with the number of tables under a chest that have different totals, with the size of their weights, and with its rolls. These are seconds on the built page, in Chromium, with nearly every table edited:

| Tables | Compare | An item's sheet | Its shares, by the button | Refusing one edit |
|-|-:|-:|-:|-:|
| 300 sets, reached by 17 rolls and 3 always rolls | 2 | 3 | | 1, with one lock |
| The same with 1,000 sets | 4 | 1 | 40 | 1, with one lock |
| One chest of 3,000 items, all edited | 10 | 4 | | 2, with one lock |
| A chain of 50 tables of the largest weights, with 19 always lines | 2 | 2 | | 1, with one lock |
| 30 tiers of 3 tables, each rolling on all of the next tier | 2 | 1 | | 4 to 7, with ten locks |
| 20 tiers of 10 tables | 7 | 3 | | 9, with ten locks |
| 49 tiers of 3, with the largest weights and 20 rolls | 14 | 4 | 14 | 29, with ten locks |
| The same, with 19 of the rolls as always lines | 20 to 27 | 11 to 16 | 23 | 44, with ten locks |

Nothing limits how many tables or locks there are, so larger ones take longer. A changed number and a reload both compare again.

- **A sheet** leaves out the shares, and the edits that have none, if it guesses that they'd take over 8 seconds. A button then offers them, and says how long the wait may be. The rest of the sheet is never put off.
- **A refusal** always traces every broken lock, so its time grows with the locks and the kinds of roll. Its search for a group tries 24 at most, and starts none later than 6 seconds after the click. So on large tables, what's offered can depend on the machine.

Arithmetic on long numbers runs as WebAssembly. The scripts in test/ and slow/ time the built page on several of these shapes, and hold a sheet to 15 seconds and a refusal to 20.

## Stet's parts

It uses the look, data_table, code_view, diff_view, undo, uploads, icons, dialog, tabs, toasts, tooltips and shortcuts. It leaves two that might have fit. tree_view shows one tree in rows of equal size, while the diagram needs two, with each entry as wide as its chance. panes fill a parent of a set size, while these columns scroll with the page and stack on a phone.
