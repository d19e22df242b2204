# Loot Table Odds Review

Adding one sword to a reward table makes everything else in it rarer. This page lets a game's team see that before players do. You paste the live and the proposed tables, and it shows each item's exact chance in both, and which items changed without being edited. You then lock the odds that matter, accept or reject each edit, and export the merged tables.

## Starting it

The page runs in the browser, with no server. It's written in Stet, whose pages are experimental, and has only been tried in Chromium.

Run `stet run --watch` in this folder, and go to http://127.0.0.1:8080. The page opens on a sample. To publish it, run `stet release`, which writes the site to site/dist.

## A first review

**1. Paste both versions.** Click **Paste**, and then **Clear both**. Put this under *Live tables*. It's a chest that gives a coin nine times in ten, and otherwise an egg.

```
chest Box
  9 Coin  # filler
  1 Egg
```

Put this under *Proposed tables*, and click **Compare**.

```
chest Box
  7 Coin
  1 Egg
  2 Hat
  10 Sword
```

**2. Read the odds.** The page finds three edits. Edit 1 lowers Coin, edit 2 adds Hat, and edit 3 adds Sword. Its headline is "1 item changed without being edited", since the egg has become half as likely.

| Item | Effect | Live | Proposed | Change |
|-|-|-:|-:|-:|
| Egg | Side effect | 10.00% | 5.00% | −50.00% |
| Coin | Edited | 90.00% | 35.00% | −61.11% |
| Hat | Edited | 0% | 10.00% | new |
| Sword | Edited | 0% | 50.00% | new |

Clicking an item's name opens its *sheet*, which has its exact fractions, its paths and each edit's share of its shift.

**3. Lock the egg.** Click the padlock in Egg's row, and then the ✓ on edit 3 to accept the sword. The page refuses, and shows the path from Box to Egg, which would go from 1/10 to 1/20:

> You can't accept edit 3
>
> Egg is locked at 10.00% in Box, and would go to 5.00% (−50.00%).

**4. Give each edit a verdict.** Click **Close**, and then the ✕ on edit 3 to reject it. Now click the ✓ on edit 2. That's refused by itself too, but the two fewer coins make up for the hats, so the refusal offers **Accept edits 1 and 2 together**. Click that. The Merged column, which is the live tables with the accepted edits, still has Egg at 10.00%.

**5. Export.** Click **Export**, and then **Download tables**. You get this, with the live comment still in it. **Download summary** gives a record of the review.

```
chest Box
  7 Coin  # filler
  1 Egg
  2 Hat
```

## What is proved, and what is only tested

A proved rule holds for every input. A tested one has only been tried on examples and generated inputs.

**Chances and averages are exact.** It's proved that each follows exactly from the weights, rolls and always lines, that sums on fractions lose nothing, and that two fractions are only equal if they're the same number. The rounded figures are only tested.

**One roll's chances add up to one.** It's proved that they do for every table and always line, that none is negative, and that a chest's averages add up to its rolls plus its always counts. It's also proved that its comparison has every item that either version, or any merge, can drop. The list of chests and the diagram are only tested.

**No table rolls on itself.** It's proved that the check always ends, passes just the [valid tables](#valid-tables), and reports a real fault. Tests alone check that the depth limit is 50, and that a fault has the right line number.

**Locked odds don't change.** It's proved that no verdict or changed number moves them, that a verdict goes through exactly when it leaves valid tables and keeps every lock, and that a refusal changes nothing. Locking adds just the lock that was asked for, and no verdict, number or other lock removes it. Pasting again only loses a lock after a yes in a dialog.

Tests alone cover which locks pasting again keeps, which verdicts it takes back for them, and what that dialog says. They also check that it asks again if another tab changes the review.

**A refusal gives the path responsible.** It's proved that it lists just the locks that would break, with the odds that they'd have. Under each are just the kinds of roll that change for that item, at least one, each with its true counts and at least one path. A player could take each path, before or after, and its weights and chances are right. The search only finds paths whose chance changes, unless the count of rolls does. The paths and the last line add up exactly to the change per roll.

Tests alone cover which paths are chosen, their order, that none is listed twice, and the edits that a refusal lists or offers.

**Only accepted edits are exported.** It's proved that the edits are exactly the differences between the versions, each listed once with its old and new values. The merged tables are the live ones with just the accepted edits made, so accepting them all gives the proposal, apart from order. Pasting again never gives an edit a verdict that it didn't have.

Tests alone cover the exported file and the summary, and that pasting again keeps verdicts and asks before it loses one.

**A changed number is all that changes.** It's proved that the proposed tables differ by just that number, that the edits keep their places and verdicts, and that the merged tables follow only if the edit is accepted. A number is refused in just [the cases below](#changing-an-edits-number), for a true reason, and then changes nothing. Every button that gives a verdict first calls the step that applies a typed number, and stops if that reports a refusal.

Tests alone cover that step itself, what Undo, Redo and leaving a field do about a number, and that the ticks stay. They also cover writing it into the proposal's text or JSON, on which the Paste screen, undo, a reload and the export's new lines rely.

**Every shift is traced.** It's proved that an item is Unchanged exactly when its chance and average both stay, and Count changed exactly when its average alone moves. It's only Edited if one of its own weights moved the same way as its chance, and Backfired if one moved the other way. Every item that changed names at least one edit, and the named edits [settle its odds](#tracing-a-shift).

Tests alone check that those weights are in this chest's tables, that no edited item is called a side effect, and that no edit is named needlessly. The shares, the paths on a sheet and a card's "Also moves" are only tested too.

**The proofs stop at the same places for all of these.**

- Reading and writing are only tested, including the refusal of bad text. The proofs start from the tables as they were read, and say nothing of the pasted text, a typed number or a downloaded file.
- What the page shows is only tested, and so are undo, reloading and other tabs.
- It isn't proved that the page never stops with an error, or that it answers in good time. It's checked on every call that dividing out a common factor or sharing out a table's odds leaves nothing over, and that the tables built for tracing are valid.
- The proofs about the dialog and a typed number rely on Stet's experimental model of a page.

## The rules

### Writing tables

Tables can be text or JSON, and the Paste screen shows both. This has every sort of line:

```
chest Golden Chest  # Players open a chest.
  rolls 3           # It's rolled once unless it says so.
  always 1 @Armory  # So many more rolls on a table,
  always 2 Key      # or so many of an item.
  9 Gold Pouch      # A whole weight, and an item.
  1 @Armory         # One roll on another table.

table Armory
  1 Frost Axe
```

- A weight is a whole number up to 4,000,000,000. A weight of 0 switches its entry off, so that it reaches nothing.
- An always line can go anywhere among its chest's lines, and has a count of at least 1. A chest has one at most for each item or table, which may be a weighted entry too.
- A comment runs to the end of its line. It begins at a # that starts the line, or at one that has a space before and after it. So `1 Sword # new` gives Sword, and Potion #9 and C# Manual are names.
- A line ends with a line feed, alone or after a carriage return. Text is refused if it has any other character that can break a line, even in a comment: a lone carriage return, U+000B, U+000C, U+0085, U+2028 or U+2029.
- In both formats, a name is refused if it has two spaces in a row, any space but the plain one (no-break and zero-width too), or a word that begins with # and no digit, as in `1 Sword #new`. In text, the spaces around a name aren't part of it, and a tab counts as a plain space.
- Names are compared exactly, so a renamed table is one removed and one added.

### Valid tables

The live, the proposed and the merged tables each need a chest, and can't have any of these faults:

- A table rolls on itself, directly or not.
- A table rolls on one that's missing.
- Tables nest more than 50 deep.
- A table has no entry with any weight, even if it has always lines.
- An always line is outside a chest.
- A chest's rolls and always counts come to more than 20.

Always lines count for the first three, even in a chest that's inside another.

### Chances and averages

- A chest's own rolls are one *kind of roll*, and each always line is another. An item's *chance* is that of getting at least one from all of those independent rolls together, and its *average* is its average count per chest.
- A chest inside a chest is rolled once, like any other table, and without its always lines, so a change to those or to its rolls passes the outer chest's locks. When the chest on show can reach another that has several rolls or an always line, in the live, the proposed or the merged tables, the page names it and says so.
- An average has two places or three digits, unless it's exactly a whole number. A change that's too small for a figure, or just short of 100%, is put in words.
- The table ends a long fraction with an ellipsis. A sheet has each one whole, and folds away one of 500 digits or more until it's clicked.

### Tracing a shift

- An item is a *side effect* if its chance changed though its own weights in that chest's tables didn't. It has *backfired* if it was only edited one way and went the other. Its own always line counts as one of its weights, in that chest alone. An item that only goes from removed tables to new ones, at the same weights, doesn't count as edited.
- An item is *count changed* if its chance stays while its average moves. Its figure, bar and order in the Change column then follow its average.
- The edits that are named for an item *settle* its chance. With none of them accepted it keeps its live chance, and with all of them it has its proposed one, whatever else is accepted. If its chance is the same in both versions, they settle its average too.
- So an edit is named if accepting it alone, or leaving out it alone, would change that chance and leave valid tables. One that only matters when just some of the named ones are accepted may not be named. In a chest with always lines, an item that's at 100% in either version may also name an edit that only moves its average.
- For a new or removed table inside the chest, the entry that rolls on it is named. So in the sample, the edit that adds Winter Festival marks no row.
- Edits share a shift in the chance, and not in the average, by the formula in [blame.stet](site/src/rules/blame.stet), which doesn't depend on their order. With several kinds of roll, it takes rolls away first, then edits the entries, and then adds rolls. Edits in the same stage split it by what each adds to the average.
- So a share isn't always what that edit would do alone, and a named edit may have none. If one edit adds a sword to a table and another makes that table likelier, the first has the whole share, and the second is listed under *Its chance also depends on*.
- A sheet lists at most 8 paths, or one for each kind of roll that gives the item if that's more.

### Locks

- A lock holds one item in one chest at the *merged* chance or average that it had when it was locked, even if that's zero. So it can also refuse taking back an accepted edit. Locks don't rely on which edits are named.
- The chance and the average are locked and unlocked separately. The table's padlock is on the chance, even while it shows averages, and an average is only locked from the item's sheet.
- A lock on the chance doesn't hold how many players get. A chest that only gives gold can go from 1 roll to 20 unless its gold's average is locked.

### Verdicts and refusals

- A verdict is refused if the merged tables wouldn't be valid, or if it would move locked odds.
- Edits can be ticked and decided together, all or nothing, since two that cancel out would each be refused alone. A refusal offers such a group if a short search finds one.
- A lock's refusal goes through each kind of roll that can give the locked item, before or after, and whose count or chance per roll would change. For each it gives both counts, up to 8 paths, and the refused edits to the tables on them. Whenever those paths don't add up to the whole change per roll, a last line gives the rest as an exact fraction.
- If a table has a refused edit, and one roll on it would give the item a different chance, the refusal lists that table's refused edits. It also lists a changed path through it if there is one, even if that makes more than 8.
- An always line's edit is only listed under that line. The edits to a table that some of the listed kinds reach are only listed under those.

### Changing an edit's number

- An edit that adds or changes a weighted entry or an always line has a field for its number. Enter applies what's typed, and so does moving to anything else on the page. Escape drops it, and going to another window leaves it typed.
- The number replaces the proposal's own. The edit keeps its place and its verdict, and if it's accepted, the merged tables and the export follow. Other verdicts, the locks and the ticks stay. The same number again does nothing, even if it's written as 010 or +10.
- A number is refused if it's out of range, is the live number, or would make the proposal invalid. An accepted edit's number is also refused on the same grounds as a verdict. The card gives the reason, and the field goes back to the edit's number. A lock's refusal also shows the paths.
- A button that's clicked from the field does its usual work on the new number. If the number is refused, that click gives no verdict, and doesn't undo or redo. Other buttons still work, and if one leads to another screen, the reason is shown there too.
- In a text proposal only that number changes, and a JSON one is written afresh. If either field under Paste has text that hasn't been compared, both are left alone, so comparing them then brings back the number that they have.

### Pasting again

- Comparing again keeps the verdicts on the edits that are the same, and the locks whose odds are. If the accepted edits no longer make valid tables, they all become undecided.
- If the kept verdicts would move a lock, the accepted edits become undecided in its chest, and in each table on a path that a player could take from there to its item, in the new live or the new proposed tables. That's only done if it leaves valid tables and keeps every lock.
- The page asks before it loses a verdict or a lock, but not a changed number. It gives each lost lock's merged chance or average, before and after.

### Exporting

When the live tables and the export are both text, the export is the live text as pasted, with only the accepted edits made.

- A changed weight, count of rolls or always count changes only that number, and a change between chest and table changes that word. Those lines keep their live comments. A live table only gains a rolls line for more than one roll, and only loses one when it stops being a chest.
- A removed entry or always line loses its line, and a removed table loses its heading, rolls, always and entry lines. A line that goes takes its end-of-line comment with it. Blank lines and comment lines always stay.
- A new rolls line follows its heading, a new entry follows its table's last live entry, and a new table goes last, after a blank line. A new always line follows its chest's last live always line, or else its rolls line, even a new one, or else its heading.
- New lines are copied from the proposal, with their indents and end-of-line comments, and get the live text's line ends. The proposal's comment lines aren't copied. If it's JSON, new lines are written afresh.
- The diff is against the live text as pasted. It doesn't count a missing line end at the very end of either.

Any other export is written afresh, with new entries, always lines and tables last, and its diff is against the live tables written the same way. The screen says that it leaves out comments if either version has any.

### Saving, undo and tabs

- The review is saved in the browser. One that can't be read, such as one with a refused name, gives way to the sample, and stays in the browser's storage as review.unread. One that was saved with a stray line break still opens, with a space in its place, which is how it was read.
- Each verdict, lock, changed number and comparison is one step of undo, so a click that also applies a number makes two. The undo keys work in an edit's field too, unless something's being typed.
- Tabs share one review. Comparing in a second tab replaces the first tab's tables, and only the second can undo it. An undo or another tab replaces the whole review, and so can remove a lock without asking.
- Text that hasn't been compared is kept for its own tab alone, and the page asks before a button or a file replaces it. The browser asks before you leave such text, or a review that couldn't be saved.

## Known limits

- A look-alike is a different name, and so gets past a lock. It may differ by case, by a letter from another alphabet, by combining accents, or by the invisible joiners that emoji and Persian need.
- `1 000 Gold` is weight 1 of "000 Gold", and `1 Rare` is an item even beside a table Rare.
- Typing in a field turns a file's Windows line ends into plain ones.
- Renaming a table can turn Backfired into Edited, and a new chest's items can count as side effects.
- The table of chances keeps its page when the chest changes, and its search also matches effects.
- An offered group may hold an edit that it doesn't need.
- The summary gives a changed number as if it had been proposed.

## The longest waits

The page doesn't respond while it works. A made-up game of 10 chests, 650 items and 40 edits takes under a second to compare. The long waits come from long fractions, which grow with the number of tables under a chest that have different totals, with the size of their weights, and with its rolls. These are seconds on the built page, in Chromium, with nearly every table edited:

| Tables | Compare | An item's sheet | Its shares, by the button | Refusing one edit |
|-|-:|-:|-:|-:|
| 300 sets, reached by 17 rolls and 3 always rolls | 2 | 3 | | 1, with one lock |
| The same with 1,000 sets | 4 | 1 | 40 | 1, with one lock |
| One chest of 3,000 items, all edited | 10 | 4 | | 2, with one lock |
| A chain of 50 tables of the largest weights, with 19 always lines | 2 | 2 | | 1, with one lock |
| 30 tiers of 3 tables, each rolling on all of the next tier | 2 | 1 | | 4 to 7, with ten locks |
| 20 tiers of 10 tables | 7 | 3 | | 9, with ten locks |
| 49 tiers of 3, with the largest weights and 20 rolls | 14 | 4 | 14 | 29, with ten locks |
| The same, with 19 of the rolls as always lines | 20 to 27 | 11 to 16 | 23 | 44, with ten locks |

Nothing limits how many tables or locks there are, so larger ones take longer. A changed number and a reload both compare again.

- A sheet leaves out the shares, and the edits that have none, if it guesses that they'd take over 8 seconds. A button then offers them, and says how long the wait may be. The rest of the sheet is never put off.
- A refusal always traces every broken lock, so its time grows with the locks and the kinds of roll. Its search for a group tries 24 at most, and starts none later than 6 seconds after the click. So on large tables, what's offered can depend on the machine.

## Working on the code

Run `stet prove` to prove the claims, and `stet test` to run the tests. With `--scripts`, it also runs the scripts in test/, which need Python and Chromium. They and slow/shapes.py time the built page on several of the shapes above, and hold a sheet to 15 seconds and a refusal to 20.

The code is in site/src. The rules and their claims are in rules/, with the longer proofs in rules/proofs/, and their arithmetic on long numbers runs as WebAssembly. Reading and writing are in formats/, and the views are in views/. A click goes from a view through actions.stet to session.stet, which keeps the review.

Of Stet's parts, the page uses the look, data_table, code_view, diff_view, undo, uploads, icons, dialog, tabs, toasts, tooltips and shortcuts. It leaves two that might have fit. tree_view shows one tree in rows of equal size, while the diagram needs two, with each entry as wide as its chance. panes fill a parent of a set size, while these columns scroll with the page and stack on a phone.
