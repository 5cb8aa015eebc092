#!/usr/bin/env python3
"""Runs the built program with each mark that Unicode names as an apostrophe, in every kind of name.

Unicode has no property for these, and Stet doesn't know characters' names, so Python finds them.
"""
import json
import os
import re
import subprocess
import sys
import unicodedata


def is_apostrophe(c):
    # The categories leave out accents, invisible tags and letters that have an apostrophe attached.
    name = unicodedata.name(c, "")
    return unicodedata.category(c) in ("Po", "Lm") and re.search("APOSTROPHE|GERESH|GERSHAYIM", name)


def run(mark):
    """Reports on a catalog in which each name is written once with the mark, and otherwise plainly."""
    catalog = json.dumps({
        "reviewers": [
            {"name": f"d{mark}arc", "teams": ["l'art"], "free_days": ["tue"]},
            {"name": "ann", "teams": [f"l{mark}art"], "free_days": ["tue"], "conflicts": [f"l{mark}app"]},
        ],
        "kinds": [{"name": "l'ajout", "available_days": 1, "quorums": [{"team": "l'art", "needs": 1}]}],
        "proposals": [
            {"id": f"1{mark}", "kind": f"l{mark}ajout", "app": "l'app", "authors": ["d'arc"],
             "announced": "2027-01-04"},
        ],
    })

    command = [os.environ["PROGRAM"], "-", "--today", "2027-01-07"]
    return subprocess.run(command, input=catalog, encoding="utf-8", capture_output=True).stdout


EXPECTED = """\
1' (l'ajout of l'app): stalled
  no closing date: too few reviewers will get a turn
  l'art: 0 counted, 1 needed
    excluded: d'arc (author)
    excluded: ann (conflict)
"""

marks = [c for c in map(chr, range(sys.maxunicode + 1)) if is_apostrophe(c)]
assert len(marks) >= 9
missed = [unicodedata.name(mark) for mark in marks if run(mark) != EXPECTED]
assert not missed, missed
