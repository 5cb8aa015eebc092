#!/usr/bin/env python3
"""Runs the built program on a catalog far larger than a real one, and checks every date.

A day is given as its number of days after the announcement.
"""
import json
import os
import subprocess
from datetime import date, timedelta

REVIEWERS, ABSENCES, PROPOSALS, TEAMS, KINDS = 2000, 100, 1000, 10, 50
ANNOUNCED = date(2027, 1, 4)


def day(n):
    return str(ANNOUNCED + timedelta(n))


def reviewer(i):
    # One in seven is on indefinite leave. The rest are away every other day, listed latest first.
    absences = [{"from": day(2 * n + 1), "to": day(2 * n + 1)} for n in reversed(range(ABSENCES))]
    if i % 7 == 0:
        absences.append({"from": day(0), "to": "9999-12-31"})
    free_days = ["mon", "tue", "wed", "thu", "fri", "sat", "sun"]
    return {"name": f"r{i}", "teams": [f"t{i % TEAMS}"], "free_days": free_days, "absences": absences}


def required_teams(days):
    return [f"t{(days + n) % TEAMS}" for n in range(2)]


def kind(days):
    quorums = [{"team": team, "needs": 100} for team in required_teams(days)]
    return {"name": f"k{days}", "available_days": days, "quorums": quorums}


def period(i):
    """The number of available days that proposal i needs."""
    return 1 + i % KINDS


def proposal(i):
    return {"id": f"p{i}", "kind": f"k{period(i)}", "app": "a", "authors": [f"r{i}"], "announced": day(0)}


def plain_catalog():
    return {
        "reviewers": [reviewer(i) for i in range(REVIEWERS)],
        "kinds": [kind(days) for days in range(1, KINDS + 1)],
        "proposals": [proposal(i) for i in range(PROPOSALS)],
    }


def followed_catalog():
    """Everyone follows the app and 20 others, though no kind waits for them."""
    catalog = plain_catalog()
    catalog["apps"] = [f"a{n}" for n in range(20)] + ["a"]
    for each in catalog["reviewers"]:
        each["follows"] = catalog["apps"]
    return catalog


def delay_last_reviewer(catalog):
    """r1999, of t9, loses their first 10 available days, so their turn comes 20 days after the others'."""
    catalog["reviewers"][-1]["absences"].append({"from": day(1), "to": day(20)})


def run(catalog, today, *options):
    command = [os.environ["PROGRAM"], "-", "--today", day(today), *options]
    return subprocess.check_output(command, input=json.dumps(catalog), text=True)


def title(i):
    return f"p{i} (k{period(i)} of a)"


def status(closes, today):
    return "accepted" if closes <= today else "open"


def checked_reports(catalog, today, closes):
    """Returns the reports, once it has checked that each proposal i closes on the day closes(i)."""
    reports = run(catalog, today).split("\n\n")
    assert len(reports) == PROPOSALS
    for i, report in enumerate(reports):
        expected = [f"{title(i)}: {status(closes(i), today)}", f"  earliest closing date: {day(closes(i))}"]
        assert report.splitlines()[:2] == expected, report
    return reports


def usual_turn(i):
    return 2 * period(i) + 1


def delayed_turn(i):
    return usual_turn(i) + 20


def check_numbers():
    checked_reports(plain_catalog(), today=50, closes=usual_turn)


def check_followers():
    catalog, today, wait_ends = followed_catalog(), 70, 61
    delay_last_reviewer(catalog)
    for each in catalog["kinds"]:
        each["follower_wait"] = 60

    # Some followers are on indefinite leave, so nothing closes before the wait's end.
    def closes(i):
        return max(usual_turn(i), wait_ends)

    for report in checked_reports(catalog, today, closes):
        _, followers = report.split(f"  followers: wait ends {day(wait_ends)}\n")
        assert len(followers.splitlines()) == REVIEWERS

    def reminder(i):
        label = "missed" if closes(i) <= today else "will miss"
        return f"{label}: {title(i)}, {status(closes(i), today)}, closing date {day(closes(i))}"

    too_soon = sorted((i for i in range(PROPOSALS) if closes(i) < delayed_turn(i)), key=closes)
    assert run(catalog, today, "--for", "r1999").splitlines() == [reminder(i) for i in too_soon]


def check_whole_teams():
    catalog = followed_catalog()
    delay_last_reviewer(catalog)
    for each in catalog["reviewers"]:
        each["absences"] = [absence for absence in each["absences"] if absence["to"] != "9999-12-31"]
    for each in catalog["kinds"]:
        for quorum in each["quorums"]:
            quorum["needs"] = "all"

    # Nobody's leave is indefinite now, so only r1999 holds anything up, and only where t9 is required.
    def closes(i):
        return delayed_turn(i) if "t9" in required_teams(period(i)) else usual_turn(i)

    for report in checked_reports(catalog, today=70, closes=closes):
        assert report.count(f" counted, {REVIEWERS // TEAMS} needed (all)\n") == 2, report


check_numbers()
check_followers()
check_whole_teams()
