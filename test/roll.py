#!/usr/bin/env python3
"""Times the built program on tax rolls with one wrong line, against a correct roll."""
import os
import resource
import subprocess
from fractions import Fraction

OPENING = ["1900-01-01 the whole belongs to"] + [f"  P{owner}" for owner in range(40)]


def run(lines, limit=None):
    """Returns the report, and the seconds of processor time that it took, which are within `limit`."""
    before = resource.getrusage(resource.RUSAGE_CHILDREN).ru_utime
    ran = subprocess.run([os.environ["PROGRAM"]], input="\n".join(lines).encode(), capture_output=True,
                         timeout=limit and 4 * limit)
    seconds = resource.getrusage(resource.RUSAGE_CHILDREN).ru_utime - before
    assert ran.returncode in (0, 1), ran.stderr
    assert limit is None or seconds <= limit, f"took {seconds:.1f} s, and not {limit:.1f} s"
    return ran.stdout.decode(), seconds


def roll(shares):
    return [f"2000-01-01 P{owner} holds {share} of the whole" for owner, share in enumerate(shares)]


def check_wrong_roll(deeds, shares, wrong, factor, limit):
    """Returns the conflict's flag. The rest of the report has to be as it is with no roll."""
    stated = [share * factor if owner == wrong else share for owner, share in enumerate(shares)]
    report, _ = run(deeds + roll(stated), limit)
    flags, rest = report.split("\n\nOWNERS ON 2000-01-01\n")
    assert rest == run(deeds)[0].split("OWNERS ON 1950-01-01\n")[1]
    [flag] = flags.splitlines()[1:]
    return flag


def regular_sales():
    deeds, shares = list(OPENING), [Fraction(1, 40)] * 40
    for number in range(350):
        giver, buyer = 7 * number % 40, (7 * number + 1 + 11 * number % 39) % 40
        part = Fraction(1, 2 + number % 3)
        deeds.append(f"1950-01-01 P{giver} sells {part if number % 7 else '?'} of her share to P{buyer}")
        shares[buyer] += shares[giver] * part
        shares[giver] *= 1 - part
    return deeds, shares


def listed(lines):
    return ", ".join(map(str, lines))


deeds, shares = regular_sales()
_, correct_seconds = run(deeds + roll(shares))
limit = 1.5 * correct_seconds

# The forty lines don't total one, but two of them are spare.
assert check_wrong_roll(deeds, shares, 0, Fraction(9, 10), limit) == (
    f"  line 431: This contradicts lines {listed([*range(392, 428), 430])}. "
    f"Nothing is filled in from lines {listed(range(392, 432))}.")
