# Reviews

## 2027-01-08, at 5492f07

Two bugs. Neither is in changing an edit's number, and I found no wrong fraction, label or lock for the tables that were read.

### What I tried

All of it was on the built page, in Chromium.

- About 800 random sessions of verdicts, changed numbers, locks, undo, redo and reload, on text and JSON, against a separate model in exact fractions. It checked the chances, averages, labels, the sum of the shares, what's refused, the changed proposal and both downloads. About 300 of them also added up each refusal's paths.
- Odd numbers, the undo keys in the field, a phone's width, two tabs, uncompared text, full storage and a saved review cut short.
- Files with a byte order mark, tabs and odd line ends. Broken JSON, repeated keys, the same tables twice, 50 and 51 levels, and a loop that only a merge makes.
- Games of up to 40 chests and 3,000 edits, and tiers of tables with 1 to 10 locks.

### Bugs

**1. Refusing one edit freezes the page for minutes, on 5 KB of tables.** The game has 30 tiers of 3 tables, each of which rolls on the next tier, and no weight is over 500. Paste `tiers(30, 0)` as live and `tiers(30, 1)` as proposed. Lock Prize 0 to Prize 9, and accept edit 1.

```python
def tiers(n, extra):
    text = "chest Boss\nrolls 7\n1 @T0 0\n1 @T0 1\n1 @T0 2\n"
    for i in range(n):
        for j in range(3):
            text += f"table T{i} {j}\n{100 + i * 3 + j + extra} Gear {i} {j}\n"
            if i < n - 1:
                text += "".join(f"{200 + 7 * i + 11 * j * k + k} @T{i + 1} {k}\n" for k in range(3))
            else:
                text += "".join(f"1 Prize {k}\n" for k in range(10))
    return text
```

- Right: a refusal within seconds. Comparing these tables takes 1 s, and refusing all 90 edits by *Accept the rest* takes 14 s. The longest wait that README.md gives is 40 s, with everything at its limit.
- Seen: the page was frozen for 132 s, and then refused the edit, with no group to offer. It took 17 s with one lock, and 58 s with 20 tiers and ten locks.

**2. A line after a lone carriage return is shown but not reviewed, and gets into the export.** This needs a file with mixed line ends, so it's rare. Live is `chest Box\n9 Coin\n1 Egg\n`. Open a file as the proposal that has the same, followed by `1 Hat # new\r90 Sword\n`. Compare, accept the one edit, and download the tables.

- Right: Sword is reviewed, or the file is refused, or Sword is neither shown as an entry nor exported as one. README.md says that the export has only the accepted edits, and reads back as the merged tables.
- Seen: the Paste field has `90 Sword` as a line of its own, but the only edit is "Add Hat at weight 1". Sword has no row, and Egg is merged at 9.09%. The download ends in `1 Hat # new\r90 Sword\n`. Pasted back into the page, it gives Sword 89.11% and Egg 0.990%. Nothing warns of it.

### For the owner to decide

I saw each of these, and most are choices that README.md states.

1. **Should Compare ask before it loses a changed number?** Change an undecided edit from 10 to 5, and then compare other tables, such as the sample. The 5 is gone unasked, and only Undo brings it back, until a reload. It also goes if just the *live* field had uncompared text when the number was changed: the banner says to press Compare, and that puts 10 back. If the edit has a verdict, the question only mentions "1 verdict".
2. **Should Accept use a number that's typed but not entered?** Type 5 over 10 and click that card's Accept. The edit is accepted at 10. The card does say "Enter to apply" while you type.
3. **Should the card or the summary say that a number was changed?** review.md lists "Add Sword at weight 5" as accepted, with no sign that the team proposed 10.
4. **Should a lock catch more?** With Sword locked at zero, `5 sword` is accepted. So is Épée written with combining accents, which looks the same as the locked name. With Gold's chance locked, `always 1 Gold` can become `always 19 Gold`. An inner chest can gain `always 5 Egg` past the outer chest's lock on Egg, though the page says that it's rolled without its always lines.
5. **Should an edited file keep its line ends?** Open a CRLF file as the live tables, type a character in its field, and delete it. The export then has LF on every line, so all of them differ from the file.
6. **Is a large rebalance quick enough?** With every weight changed in one table of 3,000 items that ten chests share, comparing, changing a number, exporting and reloading each took 24 to 30 s. With 1,000 items they took 4 to 7 s. The machine was busy with other trials then.

## 2027-01-08, a second review, at a31bc59

One more bug, which is a long freeze. I found no wrong figure and no lost work. The code hasn't changed since the review above, so its bugs and questions still stand.

### What I tried

All of it was on the built page, in Chromium, and aimed at what the review above left out.

- About 800 random pairs of small tables against a separate model in exact fractions, which worked out every possible merge. It checked the named edits, the shares and the paths on 4,500 item sheets, the diagram's widths, 1,300 refusals and the groups that they offer, the summary's figures, and what pasting again keeps, asks and undoes. It led to question 2. It also flagged 15 labels and shares as odd. The five that I read were all in a table that becomes or stops being a chest, and README.md allows them.
- Double clicks on the ticked edits' buttons and on Unlock. Going Back to a cached page after later work, opening a second tab, and the undo keys under a sheet or a refusal.
- Opening and dropping a file over uncompared text, the same file twice, a paste and its undo in the field, and the Copy button and the diff on 3,000 lines.
- Numbers past 2^53 and 2^64 in both formats, JSON's other ways to write a number, and names such as `__proto__`.
- The table's search and pages. The time taken by 300 chests, by 200 tables that share one of 500 items, and by the sheet of an item that's in hundreds of tables.

### Bugs

**1. Opening an item's sheet freezes the page for minutes, on 17 KB of tables.** A pack rolls on 300 sets, directly and by one always line. Each set has a Gem, whose weight goes up or down by 10. Paste `sets(300, 0)` as live and `sets(300, 1)` as proposed, compare, and click Gem. No lock or verdict is needed.

```python
def sets(n, changed):
    text = "chest Pack\nrolls 17\nalways 3 @Bonus\n"
    text += "".join(f"{1 + i % 9} @Set {i}\n" for i in range(n))
    text += "table Bonus\n" + "".join(f"{9 - i % 9} @Set {i}\n" for i in range(n))
    for i in range(n):
        gem = 50 + changed * (10 if i % 9 > 4 else -10)
        text += f"table Set {i}\n{gem} Gem\n{500 + 7 * i} Card {i}\n"
    return text
```

- Right: the sheet within seconds. Comparing these tables takes 2 s, and with `rolls 20` and no always line the sheet takes 7 s. They're only three deep, with no weight over 2,600. The longest wait that README.md gives for a sheet is 9 s, with the depth, the weights and the rolls all at their limits.
- Seen: the page was frozen for 165 s, with nothing else running, and then showed the sheet. It took 69 s with `rolls 10`, 25 s with `rolls 5`, and 28 s with 150 sets.

### For the owner to decide

I saw each of these.

1. **When pasting again, should a lock win over a verdict?** In the sample, lock Dragon Egg and accept edits 6 and 7 together. Then change `4 Ember Fox` to 5 under Paste, and compare. The page asks about losing "1 verdict and the lock on Dragon Egg". After Replace, edit 6 is still accepted, so Dragon Egg is merged at 1.40% in place of its locked 1.12%. The question doesn't say that its odds will move, and taking edit 6 back would have kept the lock.
2. **Should an offered group leave out edits that it doesn't need?** Box has `1 Egg`, `1 Coin` and `1 Hat`. The proposal doubles all three, and adds `always 5 Sword`. Lock Egg and accept its edit. The page says "It goes through together with edits 1, 3 and 4", and its main button accepts the five swords too. They are listed, but the three doubled weights go through without them.
3. **Should a renamed table keep its warnings?** `1 Egg`, `1 Coin` to `2 Egg`, `6 Coin` makes Egg Backfired. Rename their table in the same proposal, and Egg is just Edited, though its chance still halves.
4. **Should a new chest's items be side effects?** Add a chest that rolls on the sample's Armory and Relics. Its headline is "8 items changed without being edited", though no existing odds have moved.
5. **Should a likely slip get a warning?** `1 Rare`, with the @ forgotten, is an item even though there's a table Rare. `1 000 Gold` is an item "000 Gold" at weight 1. Only the card and the row show it.
6. **Should the table of chances hold to what's asked?** It keeps its page when another chest is chosen, so that chest can open on page 3, past the rows that matter most. *Find an item* also searches the effects, so in the sample "fire" finds Phoenix Feather, which has Backfired.
7. **Is a refusal quick enough in a large rebalance?** With every weight raised in one flat chest, and one lock, refusing one edit took 4 s with 1,000 items and 20 s with 3,000. Another trial was running for part of that.
