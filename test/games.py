"""Tables whose exact fractions are long. Each function returns the live and the proposed text."""


def sets(count, rolls=17):
    """A pack that reaches every set by two kinds of roll, which the edits move opposite ways."""
    def text(change):
        lines = ["chest Pack", f"rolls {rolls}", "always 3 @Bonus"]
        lines += [f"{1 + i % 9} @Set {i}" for i in range(count)]
        lines += ["table Bonus"] + [f"{9 - i % 9} @Set {i}" for i in range(count)]
        for i in range(count):
            gem = 50 + change if i % 9 > 4 else 50 - change
            lines += [f"table Set {i}", f"{gem} Gem", f"{500 + 7 * i} Card {i}"]
        return "\n".join(lines)

    return text(0), text(10)
