#!/usr/bin/env python3
"""Runs the built program on long, made-up histories, and checks it by Python's own fractions."""
import os
import random
import re
import subprocess
from fractions import Fraction

UNCHECKED = "This couldn't be checked in full, since it depends on an illegible fraction of an unknown share."


def make_up(deed_count, most_owners, blot_rate, survey_rate):
    """Returns the lines of a history, its final shares, and each blotted fraction by its name."""
    rng = random.Random(deed_count)
    lines = ["1900-01-01 the whole belongs to Owner0"]
    shares = {"Owner0": Fraction(1)}
    blotted = {}

    def written(fraction):
        if rng.random() >= blot_rate:
            return fraction
        blotted[f"?{len(lines) + 1}"] = fraction
        return "?"

    def give(amount):
        is_new = len(shares) < most_owners
        receiver = f"Owner{len(lines)}" if is_new else rng.choice(list(shares))
        shares[receiver] = shares.get(receiver, 0) + amount
        return receiver

    for _ in range(deed_count):
        giver = rng.choice(list(shares))
        held = shares[giver]
        part = Fraction(1, rng.randint(2, 7))
        if rng.random() < 0.5:
            shares[giver] -= held * part
            lines.append(f"1900-01-01 {giver} sells {written(part)} of her share to {give(held * part)}")
        else:
            del shares[giver]
            lines.append(f"1900-01-01 {giver} leaves her share to")
            lines.append(f"  {written(part)} to {give(held * part)}")
            lines.append("  the children:")
            children = rng.randint(1, 4)
            for _ in range(children):
                lines.append(f"    {give(held * (1 - part) / children)}")
        if rng.random() < survey_rate:
            holder = rng.choice(list(shares))
            lines.append(f"1900-01-01 {holder} holds {shares[holder]} of the whole")
    return lines, shares, blotted


def check(unchecked=(), **sizes):
    """`unchecked` has the lines of the statements that depend on an unsolved product."""
    lines, shares, blotted = make_up(**sizes)
    ran = subprocess.run([os.environ["PROGRAM"]], input="\n".join(lines).encode(), capture_output=True)
    assert ran.returncode == (1 if unchecked else 0), (sizes, ran.stderr, ran.stdout[:1000])
    report = ran.stdout.decode()
    if unchecked:
        flags, report = report.split("\n\n", 1)
        assert flags.splitlines() == ["FLAGGED"] + [f"  line {line}: {UNCHECKED}" for line in unchecked], flags

    rows = report.split("\n\n")[0].splitlines()[1:]
    printed = {row.split()[0]: row for row in rows}
    shares["Total"] = 1
    assert printed.keys() == shares.keys(), sizes
    assert len({row.split()[1].split("/")[1] for row in rows}) == 1, "one denominator"
    for name, row in printed.items():
        if bounds := re.search(r"between (\S+) and (\S+)$", row):
            assert Fraction(bounds[1]) <= shares[name] <= Fraction(bounds[2]), row
        else:
            assert Fraction(row.split()[1]) == shares[name], row

    forced = re.findall(r"(\?\d+) +is (\S+), forced", report)
    assert forced or not blotted, "something is filled in"
    for name, value in forced:
        assert Fraction(value) == blotted[name], name


def check_rulings(deed_count, owner_count, ruling_every):
    """Each ruling is followed by a statement that's true of the register as it stood then. Half of
    the deeds are of the first day, and the report is checked for that day too."""
    rng = random.Random(deed_count)
    owners = [f"Owner{number}" for number in range(owner_count)]
    lines = ["1900-01-01 the whole belongs to"] + [f"  {owner}" for owner in owners]
    sales, parts = [], []

    def shares():
        held = dict.fromkeys(owners, Fraction(1, owner_count))
        for (giver, buyer), part in zip(sales, parts):
            amount = held[giver] * part
            held[giver] -= amount
            held[buyer] += amount
        return held

    for number in range(deed_count):
        if number == deed_count // 2:
            first_shares = shares()
        date = "1900-01-01" if number < deed_count // 2 else "1950-01-01"
        giver, buyer = rng.sample(owners, 2)
        sales.append((giver, buyer))
        parts.append(Fraction(1, rng.randint(2, 7)))
        lines.append(f"{date} {giver} sells {parts[-1]} of her share to {buyer} [Deed {number}]")
        if (number + 1) % ruling_every == 0:
            deed = rng.randrange(number)
            parts[deed] = rng.choice([0, Fraction(1, 8)])
            act = f"cuts [Deed {deed}] to 1/8 of her share" if parts[deed] else f"voids [Deed {deed}]"
            holder = sales[deed][1]
            lines.append(f"{date} ruling {act}")
            lines.append(f"{date} {holder} holds {shares()[holder]} of the whole")

    for args, count, held in [([], deed_count, shares()), (["--on", "1900-01-01"], deed_count // 2, first_shares)]:
        ran = subprocess.run([os.environ["PROGRAM"], *args], input="\n".join(lines).encode(), capture_output=True)
        assert ran.returncode == 0, (ran.stderr, ran.stdout[:1000])
        rulings, rows, _ = ran.stdout.decode().split("\n\n", 2)
        assert len(rulings.splitlines()) == 1 + count // ruling_every
        printed = {row.split()[0]: Fraction(row.split()[1]) for row in rows.splitlines()[1:]}
        assert printed == held | {"Total": 1}


check(deed_count=200, most_owners=40, blot_rate=0.1, survey_rate=0.3)
check(deed_count=200, most_owners=40, blot_rate=0.15, survey_rate=0.1,
      unchecked=[118, 202, 243, 263, 374, 387, 417, 472, 482, 505, 513, 537, 595, 629, 645])
check(deed_count=3000, most_owners=1000, blot_rate=0, survey_rate=0.1)
check_rulings(deed_count=2000, owner_count=1000, ruling_every=10)
