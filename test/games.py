"""Tables whose exact fractions are long. Each function returns the live and the proposed text."""


def sets(count, rolls=17):
    """A pack that reaches every set by two kinds of roll, which the edits move opposite ways."""
    def text(change):
        lines = ["chest Pack", f"rolls {rolls}", "always 3 @Bonus"]
        lines += [f"{1 + i % 9} @Set {i}" for i in range(count)]
        lines += ["table Bonus"] + [f"{9 - i % 9} @Set {i}" for i in range(count)]
        for i in range(count):
            gem = 50 + change if i % 9 > 4 else 50 - change
            lines += [f"table Set {i}", f"{gem} Gem", f"{500 + 7 * i} Card {i}"]
        return "\n".join(lines)

    return text(0), text(10)


def tiers(count, rolls=7, width=3, base=0, edited=None):
    """Tables that each roll on all of the next tier's. `edited` is how many tiers gain Gear."""
    def text(raised):
        lines = ["chest Boss", f"rolls {rolls}"] + [f"1 @T0 {j}" for j in range(width)]
        for i in range(count):
            for j in range(width):
                lines += [f"table T{i} {j}", f"{base + 100 + 3 * i + j + raised(i, j)} Gear {i} {j}"]
                if i < count - 1:
                    lines += [f"{base + 200 + 7 * i + 11 * j * k + k} @T{i + 1} {k}" for k in range(width)]
                else:
                    lines += [f"1 Prize {k}" for k in range(10)]
        return "\n".join(lines)

    return text(lambda i, j: 0), text(lambda i, j: edited is None or (j == 0 and i < edited))


def chain(always):
    """The limits: 20 rolls through 50 edited tables of the largest weights."""
    def text(change):
        lines = ["chest Boss", f"rolls {20 - always}"] + [f"always 1 @T{i + 2}" for i in range(always)]
        for i in range(50):
            lines += [f"table T{i}"] if i else []
            lines += [f"{4_000_000_000 - 7919 * i} " + (f"@T{i + 1}" if i < 49 else "Prize 0")]
            lines += [f"{40_000_003 + 104_729 * i + change * (-1) ** i} Gear {i}"]
        return "\n".join(lines)

    return text(0), text(1001)
