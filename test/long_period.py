#!/usr/bin/env python3
"""Runs the built program on a kind whose period is so long that only responses can close it."""
import json
import os
import subprocess

REVIEWERS, PROPOSALS = 200, 200

catalog = json.dumps({
    "reviewers": [{"name": f"r{i}", "teams": ["t"], "free_days": ["sat"]} for i in range(REVIEWERS)],
    "kinds": [{"name": "k", "available_days": 999_999, "quorums": [{"team": "t", "needs": 1}]}],
    "proposals": [
        {"id": f"p{i}", "kind": "k", "app": "a", "authors": ["ann"], "announced": "2027-01-04"}
        for i in range(PROPOSALS)
    ],
    "outsiders": ["ann"],
})

command = [os.environ["PROGRAM"], "-", "--today", "2027-01-20"]
report = subprocess.check_output(command, input=catalog, text=True, timeout=30)
assert report.count(": stalled\n") == PROPOSALS
assert report.count("(2 of 999,999 days, counts only by responding)\n") == REVIEWERS * PROPOSALS
