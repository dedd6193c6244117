#!/usr/bin/env python3
"""Puts each comma and semicolon in Python's own Unicode tables between two heirs."""
import os
import re
import subprocess
import sys
import unicodedata

signs = [
    sign for sign in map(chr, range(sys.maxunicode + 1))
    if unicodedata.category(sign) == "Po" and re.search("(COMMA|SEMICOLON)$", unicodedata.name(sign))
]
assert "\N{ARABIC COMMA}" in signs

# These do the same job under other names.
signs += "\N{GREEK QUESTION MARK}\N{GREEK ANO TELEIA}\N{MYANMAR SIGN LITTLE SECTION}"

for sign in signs:
    deeds = f"1900-01-01 the whole belongs to\n  Anna\n  Bert{sign}Carl\n"
    ran = subprocess.run([os.environ["PROGRAM"]], input=deeds.encode(), capture_output=True)
    assert ran.returncode == 2 and re.search(b"line 3: .* several people", ran.stderr), unicodedata.name(sign)
