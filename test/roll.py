#!/usr/bin/env python3
"""Times the built program on tax rolls with one wrong line, against a correct roll."""
import os
import random
import re
import resource
import subprocess
from fractions import Fraction

OPENING = ["1900-01-01 the whole belongs to"] + [f"  P{owner}" for owner in range(40)]


def run(lines, limit=None):
    """Returns the report, and the seconds of processor time that it took, which are within `limit`."""
    before = resource.getrusage(resource.RUSAGE_CHILDREN).ru_utime
    ran = subprocess.run([os.environ["PROGRAM"]], input="\n".join(lines).encode(), capture_output=True,
                         timeout=limit and 4 * limit)
    seconds = resource.getrusage(resource.RUSAGE_CHILDREN).ru_utime - before
    assert ran.returncode in (0, 1), ran.stderr
    assert limit is None or seconds <= limit, f"took {seconds:.1f} s, and not {limit:.1f} s"
    return ran.stdout.decode(), seconds


def roll(shares):
    return [f"2000-01-01 P{owner} holds {share} of the whole" for owner, share in enumerate(shares)]


def check_wrong_roll(deeds, shares, wrong, factor, limit):
    """Returns the report. The other lines are true, so the wrong one is blamed."""
    stated = [share * factor if owner == wrong else share for owner, share in enumerate(shares)]
    report, _ = run(deeds + roll(stated), limit)
    [flag] = [line for line in report.splitlines() if "Nothing is filled in" in line]
    assert str(len(deeds) + 1 + wrong) in re.findall(r"\d+", flag.split(".")[0]), flag
    return report


def regular_sales():
    deeds, shares = list(OPENING), [Fraction(1, 40)] * 40
    for number in range(350):
        giver, buyer = 7 * number % 40, (7 * number + 1 + 11 * number % 39) % 40
        part = Fraction(1, 2 + number % 3)
        deeds.append(f"1950-01-01 P{giver} sells {part if number % 7 else '?'} of her share to P{buyer}")
        shares[buyer] += shares[giver] * part
        shares[giver] *= 1 - part
    return deeds, shares


def drawn_deeds(rng):
    """Sales of a share or of the whole, and gifts to a list. Any fraction may be illegible."""
    deeds, shares = list(OPENING), [Fraction(1, 40)] * 40

    def written(fraction):
        return "?" if rng.random() < 0.15 else fraction

    for _ in range(200):
        giver, first, second = rng.sample(range(40), 3)
        part, kind = Fraction(1, rng.randint(2, 4)), rng.random()
        if kind < 0.2:
            deeds.append(f"1950-01-01 P{giver} gives 1/2 of her share to")
            deeds.append(f"  {written(part)} to P{first}")
            deeds.append(f"  {rng.choice(['rest', written(1 - part)])} to P{second}")
            gifts = {first: shares[giver] * part / 2, second: shares[giver] * (1 - part) / 2}
        elif kind < 0.3 and shares[giver] > Fraction(1, 100):
            deeds.append(f"1950-01-01 P{giver} sells {written('1/200')} of the whole to P{first}")
            gifts = {first: Fraction(1, 200)}
        else:
            deeds.append(f"1950-01-01 P{giver} sells {written(part)} of her share to P{first}")
            gifts = {first: shares[giver] * part}
        for receiver, amount in gifts.items():
            shares[giver] -= amount
            shares[receiver] += amount
    return deeds, shares


def listed(lines):
    return ", ".join(map(str, lines))


deeds, shares = regular_sales()
_, correct_seconds = run(deeds + roll(shares))

# The forty lines don't total one, but two of them are spare.
report = check_wrong_roll(deeds, shares, 0, Fraction(9, 10), 1.5 * correct_seconds)
assert report.split("\n\nOWNERS ON 2000-01-01\n") == [
    f"FLAGGED\n  line 431: This contradicts lines {listed([*range(392, 428), 430])}. "
    f"Nothing is filled in from lines {listed(range(392, 432))}.",
    run(deeds)[0].split("OWNERS ON 1950-01-01\n")[1]]

# No smaller file takes longer, whichever line is wrong.
for seed in range(8):
    rng = random.Random(seed)
    deeds, shares = drawn_deeds(rng)
    check_wrong_roll(deeds, shares, rng.randrange(40), Fraction(rng.choice([5, 9, 11]), 10), correct_seconds)
