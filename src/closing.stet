// The earliest date on which a proposal can close.
import time { Date, DayNumber }
import ./availability { Days, last_day }
import ./headcounts { Headcount, Quorum, needed, number_needed }
import ./names { Name }
import ./policies {
  Policy, followers_had_turns, headcount, may_close, teams_are_complete, wait_has_ended,
}
import ./proposals { Proposal }
import ./reviewers { Reviewer, Roster }

// Returns the earliest date on which every team is complete and no follower is still waited for,
// supposing that nobody else responds. Returns none if there's no such date. An objection counts
// here only as its reviewer's response. It's `decide` that lets an open one prevent acceptance.
pub fn closing_date(roster: Roster, policy: Policy, proposal: Proposal) -> Date? {
  claim every day: DayNumber {
    (result is some(closes) and closes.day_number() <= day)
      == may_close(roster, policy, proposal, day)
  }

  complete = try teams_day(roster, policy, proposal)
  wait = policy.follower_wait else return Date.from_day_number(complete)
  Date.from_day_number(max(complete, followers_day(roster, proposal, policy.available_days, wait)))
}

// Returns the first day on which followers who haven't had their turn are passed over.
pub fn wait_end(proposal: Proposal, wait: Days) -> DayNumber {
  claim every day: DayNumber { (result <= day) == wait_has_ended(proposal, wait, day) }

  // The wait is compared before it's added, since it may be as large as any Int.
  announced = proposal.announced.day_number()
  if wait < last_day - announced { announced + wait + 1 } else { last_day }
}

// Returns the first day, from the announcement on, on which no follower is waited for.
fn followers_day(roster: Roster, proposal: Proposal, days: Days, wait: Days) -> DayNumber {
  claim every day: DayNumber {
    (result <= day)
      == (proposal.announced.day_number() <= day
        and (wait_has_ended(proposal, wait, day)
          or followers_had_turns(roster.reviewers, proposal, days, day)))
  }

  ends = wait_end(proposal, wait)
  var latest = proposal.announced.day_number()
  for reviewer in roster.reviewers {
    if not reviewer.follows.has(proposal.app) or reviewer.exclusion(proposal) is not none {
      continue
    }

    turn = reviewer.turn_day(proposal, days) else return ends
    latest = max(latest, turn)
  }

  min(latest, ends)
}

// Returns the first day on which every team is complete.
fn teams_day(roster: Roster, policy: Policy, proposal: Proposal) -> DayNumber? {
  claim every day: DayNumber {
    (result is some(first) and first <= day) == teams_are_complete(roster, policy, proposal, day)
  }

  var latest = proposal.announced.day_number()
  for at, quorum in policy.quorums {
    invariant every day: DayNumber {
      (latest <= day)
        == (proposal.announced.day_number() <= day and every met in policy.quorums[..at] {
          headcount(roster.reviewers, met.team, proposal, policy.available_days, day)
            >= needed(roster, met, proposal)
        })
    }

    latest = max(latest, try quorum_day(roster, quorum, proposal, policy.available_days))
  }

  // Nobody has a turn before the announcement, so starting from it didn't delay the date.
  prove every day: DayNumber {
    if teams_are_complete(roster, policy, proposal, day) { proposal.announced.day_number() <= day }
  }

  latest
}

// Returns the first day on which enough of one team have had their turn.
fn quorum_day(roster: Roster, quorum: Quorum, proposal: Proposal, days: Days) -> DayNumber? {
  claim every day: DayNumber {
    (result is some(first) and first <= day)
      == (headcount(roster.reviewers, quorum.team, proposal, days, day)
        >= needed(roster, quorum, proposal))
  }

  needs = number_needed(roster, quorum, proposal)
  nth_earliest(turn_days(roster.reviewers, quorum.team, proposal, days), needs)
}

// Returns the day from which each member of the team counts, leaving out those who never will.
fn turn_days(reviewers: [Reviewer], team: Name, proposal: Proposal, days: Days) -> List<DayNumber> {
  claim every day: DayNumber {
    result.count(turn => turn <= day) == headcount(reviewers, team, proposal, days, day)
  }

  var turns = List<DayNumber>()
  for at, reviewer in reviewers {
    invariant every day: DayNumber {
      turns.count(turn => turn <= day) == headcount(reviewers[..at], team, proposal, days, day)
    }

    if not reviewer.teams.has(team) or reviewer.exclusion(proposal) is not none { continue }
    if reviewer.turn_day(proposal, days) is some(turn) { turns.push(turn) }
  }

  turns
}

fn nth_earliest(turns: [DayNumber], n: Headcount) -> DayNumber? {
  claim every day: DayNumber {
    (result is some(nth) and nth <= day) == (turns.count(turn => turn <= day) >= n)
  }

  in_order = turns.sorted()
  prove every day: DayNumber {
    (n <= in_order.size and in_order[n - 1] <= day) == (in_order.count(turn => turn <= day) >= n)
  } by {
    sorted_count(in_order, n, day)
  }

  in_order.get(n - 1)
}

// In a sorted list, the nth turn is over exactly when at least n of them are.
proof fn sorted_count(turns: [DayNumber], n: Int, day: Int) {
  require n >= 1,
    every i in 0..turns.size {
      every j in 0..i { turns[j] <= turns[i] }
    }

  claim (n <= turns.size and turns[n - 1] <= day) == (turns.count(turn => turn <= day) >= n)
}
