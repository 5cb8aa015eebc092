#!/usr/bin/env python3
"""Runs the built program on very long lists of outsiders, apps, conflicts and teams."""
import json
import os
import subprocess

REVIEWERS, CONFLICTS = 2000, 100
NAMES = REVIEWERS * CONFLICTS


def reviewer(i):
    # Each has conflicts with their own share of the outsiders and of the apps, and is in as many teams.
    conflicts = [f"{prefix}{i * CONFLICTS + n}" for prefix in "oa" for n in range(CONFLICTS)]
    teams = ["t"] + [f"t{i * CONFLICTS + n}" for n in range(CONFLICTS)]
    return {"name": f"r{i}", "teams": teams, "free_days": ["sat"], "conflicts": conflicts}


def run(outsiders):
    catalog = json.dumps({
        "reviewers": [reviewer(i) for i in range(REVIEWERS)],
        "kinds": [{"name": "k", "available_days": 1, "quorums": [{"team": "t", "needs": 1}]}],
        "proposals": [{"id": "p", "kind": "k", "app": "a0", "authors": ["o100"], "announced": "2027-01-04"}],
        "outsiders": [f"o{n}" for n in range(outsiders)],
        "apps": [f"a{n}" for n in range(NAMES)],
        "teams": ["t"] + [f"t{n}" for n in range(NAMES)],
    })

    command = [os.environ["PROGRAM"], "-", "--today", "2027-01-20"]
    done = subprocess.run(command, input=catalog, text=True, capture_output=True, timeout=60)
    return done.returncode, done.stdout, done.stderr


code, report, error = run(outsiders=NAMES)
assert (code, error) == (0, "")
assert f"  t: {REVIEWERS - 2} counted, 1 needed\n" in report
assert report.endswith("    excluded: r0 (conflict)\n    excluded: r1 (conflict)\n")

refusal = f"objection-periods: reviewer r{REVIEWERS - 1} has the unknown conflict o{NAMES - 1}\n"
assert run(outsiders=NAMES - 1) == (1, "", refusal)
