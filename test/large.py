#!/usr/bin/env python3
"""Runs the built program on a catalog far larger than a real one, and checks every date."""
import json
import os
import subprocess
from datetime import date, timedelta

REVIEWERS, ABSENCES, PROPOSALS, TEAMS = 2000, 100, 1000, 10
ANNOUNCED = date(2027, 1, 4)


def day(n):
    return str(ANNOUNCED + timedelta(n))


def reviewer(i):
    # One in seven is on indefinite leave. The rest are away every other day, listed latest first.
    absences = [{"from": day(2 * n + 1), "to": day(2 * n + 1)} for n in reversed(range(ABSENCES))]
    if i % 7 == 0:
        absences.append({"from": day(0), "to": "9999-12-31"})
    free_days = ["mon", "tue", "wed", "thu", "fri", "sat", "sun"]
    return {"name": f"r{i}", "teams": [f"t{i % TEAMS}"], "free_days": free_days, "absences": absences}


def kind(days):
    quorums = [{"team": f"t{(days + n) % TEAMS}", "needs": 100} for n in range(2)]
    return {"name": f"k{days}", "available_days": days, "quorums": quorums}


def proposal(i):
    return {"id": f"p{i}", "kind": f"k{1 + i % 50}", "app": "a", "authors": [f"r{i}"], "announced": day(0)}


catalog = json.dumps({
    "reviewers": [reviewer(i) for i in range(REVIEWERS)],
    "kinds": [kind(days) for days in range(1, 51)],
    "proposals": [proposal(i) for i in range(PROPOSALS)],
})

command = [os.environ["PROGRAM"], "-", "--today", day(50)]
reports = subprocess.check_output(command, input=catalog, text=True).split("\n\n")
assert len(reports) == PROPOSALS
for i, report in enumerate(reports):
    days = 1 + i % 50
    closes = 2 * days + 1
    status = "accepted" if closes <= 50 else "open"
    expected = [f"p{i} (k{days} of a): {status}", f"  earliest closing date: {day(closes)}"]
    assert report.splitlines()[:2] == expected, report

# The same catalog, where everyone follows the app and 20 others, and every kind waits 60 days. Some
# followers are on indefinite leave, so nothing closes before the wait's end.
followed = json.loads(catalog)
followed["apps"] = [f"a{n}" for n in range(20)] + ["a"]
for each in followed["reviewers"]:
    each["follows"] = followed["apps"]
for each in followed["kinds"]:
    each["follower_wait"] = 60

# r1999 loses their first 10 available days, so their turn comes 20 days after the others'.
followed["reviewers"][-1]["absences"].append({"from": day(1), "to": day(20)})
catalog = json.dumps(followed)

command = [os.environ["PROGRAM"], "-", "--today", day(70)]
reports = subprocess.check_output(command, input=catalog, text=True).split("\n\n")
assert len(reports) == PROPOSALS
reminders = []
for i, report in enumerate(reports):
    days = 1 + i % 50
    closes = max(2 * days + 1, 61)
    status = "accepted" if closes <= 70 else "open"
    expected = [f"p{i} (k{days} of a): {status}", f"  earliest closing date: {day(closes)}"]
    teams, followers = report.split(f"  followers: wait ends {day(61)}\n")
    assert teams.splitlines()[:2] == expected, report
    assert len(followers.splitlines()) == REVIEWERS
    if closes < 2 * days + 21:
        label = "missed" if closes <= 70 else "will miss"
        reminders.append((closes, i, f"{label}: p{i} (k{days} of a), {status}, closing date {day(closes)}"))

listed = subprocess.check_output(command + ["--for", "r1999"], input=catalog, text=True)
assert listed.splitlines() == [line for _, _, line in sorted(reminders)]

# The same again, where every kind needs all of its teams. Nobody's leave is indefinite now, so only
# r1999 holds anything up, and only where their team, t9, is required.
whole = json.loads(catalog)
for each in whole["reviewers"]:
    each["absences"] = [absence for absence in each["absences"] if absence["to"] != "9999-12-31"]
for each in whole["kinds"]:
    del each["follower_wait"]
    for quorum in each["quorums"]:
        quorum["needs"] = "all"

reports = subprocess.check_output(command, input=json.dumps(whole), text=True).split("\n\n")
assert len(reports) == PROPOSALS
for i, report in enumerate(reports):
    days = 1 + i % 50
    teams = [(days + n) % TEAMS for n in range(2)]
    closes = 2 * days + (21 if 9 in teams else 1)
    status = "accepted" if closes <= 70 else "open"
    expected = [f"p{i} (k{days} of a): {status}", f"  earliest closing date: {day(closes)}"]
    assert report.splitlines()[:2] == expected, report
    assert report.count(f" counted, {REVIEWERS // TEAMS} needed (all)\n") == 2, report
