# Reviews

## 2027-01-08, at 5492f07

Two bugs. Neither is in changing an edit's number, and I found no wrong fraction, label or lock for the tables that were read.

### What I tried

All of it was on the built page, in Chromium.

- About 800 random sessions of verdicts, changed numbers, locks, undo, redo and reload, on text and JSON, against a separate model in exact fractions. It checked the chances, averages, labels, the sum of the shares, what's refused, the changed proposal and both downloads. About 300 of them also added up each refusal's paths.
- Odd numbers, the undo keys in the field, a phone's width, two tabs, uncompared text, full storage and a saved review cut short.
- Files with a byte order mark, tabs and odd line ends. Broken JSON, repeated keys, the same tables twice, 50 and 51 levels, and a loop that only a merge makes.
- Games of up to 40 chests and 3,000 edits, and tiers of tables with 1 to 10 locks.

### Bugs

**1. Refusing one edit freezes the page for minutes, on 5 KB of tables.** The game has 30 tiers of 3 tables, each of which rolls on the next tier, and no weight is over 500. Paste `tiers(30, 0)` as live and `tiers(30, 1)` as proposed. Lock Prize 0 to Prize 9, and accept edit 1.

```python
def tiers(n, extra):
    text = "chest Boss\nrolls 7\n1 @T0 0\n1 @T0 1\n1 @T0 2\n"
    for i in range(n):
        for j in range(3):
            text += f"table T{i} {j}\n{100 + i * 3 + j + extra} Gear {i} {j}\n"
            if i < n - 1:
                text += "".join(f"{200 + 7 * i + 11 * j * k + k} @T{i + 1} {k}\n" for k in range(3))
            else:
                text += "".join(f"1 Prize {k}\n" for k in range(10))
    return text
```

- Right: a refusal within seconds. Comparing these tables takes 1 s, and refusing all 90 edits by *Accept the rest* takes 14 s. The longest wait that README.md gives is 40 s, with everything at its limit.
- Seen: the page was frozen for 132 s, and then refused the edit, with no group to offer. It took 17 s with one lock, and 58 s with 20 tiers and ten locks.

**2. A line after a lone carriage return is shown but not reviewed, and gets into the export.** This needs a file with mixed line ends, so it's rare. Live is `chest Box\n9 Coin\n1 Egg\n`. Open a file as the proposal that has the same, followed by `1 Hat # new\r90 Sword\n`. Compare, accept the one edit, and download the tables.

- Right: Sword is reviewed, or the file is refused, or Sword is neither shown as an entry nor exported as one. README.md says that the export has only the accepted edits, and reads back as the merged tables.
- Seen: the Paste field has `90 Sword` as a line of its own, but the only edit is "Add Hat at weight 1". Sword has no row, and Egg is merged at 9.09%. The download ends in `1 Hat # new\r90 Sword\n`. Pasted back into the page, it gives Sword 89.11% and Egg 0.990%. Nothing warns of it.

### For the owner to decide

I saw each of these, and most are choices that README.md states.

1. **Should Compare ask before it loses a changed number?** Change an undecided edit from 10 to 5, and then compare other tables, such as the sample. The 5 is gone unasked, and only Undo brings it back, until a reload. It also goes if just the *live* field had uncompared text when the number was changed: the banner says to press Compare, and that puts 10 back. If the edit has a verdict, the question only mentions "1 verdict".
2. **Should Accept use a number that's typed but not entered?** Type 5 over 10 and click that card's Accept. The edit is accepted at 10. The card does say "Enter to apply" while you type.
3. **Should the card or the summary say that a number was changed?** review.md lists "Add Sword at weight 5" as accepted, with no sign that the team proposed 10.
4. **Should a lock catch more?** With Sword locked at zero, `5 sword` is accepted. So is Épée written with combining accents, which looks the same as the locked name. With Gold's chance locked, `always 1 Gold` can become `always 19 Gold`. An inner chest can gain `always 5 Egg` past the outer chest's lock on Egg, though the page says that it's rolled without its always lines.
5. **Should an edited file keep its line ends?** Open a CRLF file as the live tables, type a character in its field, and delete it. The export then has LF on every line, so all of them differ from the file.
6. **Is a large rebalance quick enough?** With every weight changed in one table of 3,000 items that ten chests share, comparing, changing a number, exporting and reloading each took 24 to 30 s. With 1,000 items they took 4 to 7 s. The machine was busy with other trials then.
