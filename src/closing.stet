// The earliest date on which a proposal can close.
import time { Date, DayNumber }
import ./availability { Days, last_day }
import ./headcounts { Headcount, Quorum, needed, number_needed }
import ./names { Name }
import ./policies {
  Policy, followers_had_turns, headcount, may_close, teams_are_complete, wait_has_ended,
}
import ./proposals { Proposal }
import ./reviewers { Reviewer, Roster }

// Returns the earliest date on which every team is complete and no follower is still waited for,
// supposing that nobody else responds. Returns none if there's no such date. An objection counts
// here only as its reviewer's response. It's `decide` that lets an open one prevent acceptance.
pub fn closing_date(roster: Roster, policy: Policy, proposal: Proposal) -> Date? {
  claim every day: DayNumber {
    (result is some(closes) and closes.day_number() <= day)
      == may_close(roster, policy, proposal, day)
  }

  complete = try teams_day(roster, policy, proposal)
  wait = policy.follower_wait else return Date.from_day_number(complete)
  Date.from_day_number(max(complete, followers_day(roster, proposal, policy.available_days, wait)))
}

// Returns the first day on which followers who haven't had their turn are passed over.
pub fn wait_end(proposal: Proposal, wait: Days) -> DayNumber {
  claim every day: DayNumber { (result <= day) == wait_has_ended(proposal, wait, day) }

  // The wait is compared before it's added, since it may be as large as any Int.
  announced = proposal.announced.day_number()
  if wait < last_day - announced { announced + wait + 1 } else { last_day }
}

// Returns the first day, from the announcement on, on which no follower is waited for.
fn followers_day(roster: Roster, proposal: Proposal, days: Days, wait: Days) -> DayNumber {
  claim every day: DayNumber {
    (result <= day)
      == (proposal.announced.day_number() <= day
        and (wait_has_ended(proposal, wait, day)
          or followers_had_turns(roster.reviewers, proposal, days, day)))
  }

  ends = wait_end(proposal, wait)
  var latest = proposal.announced.day_number()
  for reviewer in roster.reviewers {
    if not reviewer.follows.has(proposal.app) or reviewer.exclusion(proposal) is not none {
      continue
    }

    turn = reviewer.turn_day(proposal, days) else return ends
    latest = max(latest, turn)
  }

  min(latest, ends)
}

// Returns the first day on which every team is complete.
fn teams_day(roster: Roster, policy: Policy, proposal: Proposal) -> DayNumber? {
  claim every day: DayNumber {
    (result is some(first) and first <= day) == teams_are_complete(roster, policy, proposal, day)
  }

  var latest = proposal.announced.day_number()
  for at, quorum in policy.quorums {
    invariant every day: DayNumber {
      (latest <= day)
        == (proposal.announced.day_number() <= day and every met in policy.quorums[..at] {
          headcount(roster.reviewers, met.team, proposal, policy.available_days, day)
            >= needed(roster, met, proposal)
        })
    }

    latest = max(latest, try quorum_day(roster, quorum, proposal, policy.available_days))
  }

  // Nobody has a turn before the announcement, so starting from it didn't delay the date.
  prove every day: DayNumber {
    if teams_are_complete(roster, policy, proposal, day) { proposal.announced.day_number() <= day }
  }

  latest
}

// Returns the first day on which enough of one team have had their turn.
fn quorum_day(roster: Roster, quorum: Quorum, proposal: Proposal, days: Days) -> DayNumber? {
  claim every day: DayNumber {
    (result is some(first) and first <= day)
      == (headcount(roster.reviewers, quorum.team, proposal, days, day)
        >= needed(roster, quorum, proposal))
  }

  needs = number_needed(roster, quorum, proposal)
  nth_earliest(turn_days(roster.reviewers, quorum.team, proposal, days), needs)
}

// Returns the day from which each member of the team counts, leaving out those who never will.
fn turn_days(reviewers: [Reviewer], team: Name, proposal: Proposal, days: Days) -> List<DayNumber> {
  claim every day: DayNumber {
    result.count(turn => turn <= day) == headcount(reviewers, team, proposal, days, day)
  }

  var turns = List<DayNumber>()
  for at, reviewer in reviewers {
    invariant every day: DayNumber {
      turns.count(turn => turn <= day) == headcount(reviewers[..at], team, proposal, days, day)
    }

    if not reviewer.teams.has(team) or reviewer.exclusion(proposal) is not none { continue }
    if reviewer.turn_day(proposal, days) is some(turn) { turns.push(turn) }
  }

  turns
}

fn nth_earliest(turns: [DayNumber], n: Headcount) -> DayNumber? {
  claim every day: DayNumber {
    (result is some(nth) and nth <= day) == (turns.count(turn => turn <= day) >= n)
  }

  in_order = turns.sorted()
  prove every day: DayNumber {
    (n <= in_order.size and in_order[n - 1] <= day) == (in_order.count(turn => turn <= day) >= n)
  } by {
    sorted_count(in_order, n, day)
  }

  in_order.get(n - 1)
}

// In a sorted list, the nth turn is over exactly when at least n of them are.
proof fn sorted_count(turns: [DayNumber], n: Int, day: Int) {
  require n >= 1,
    every i in 0..turns.size {
      every j in 0..i { turns[j] <= turns[i] }
    }

  claim (n <= turns.size and turns[n - 1] <= day) == (turns.count(turn => turn <= day) >= n)
}

// Whether `after` is the same reviewer, except that they may have more absences, and may have been
// given a joining date or a later one.
pub spec fn has_less_time(before: Reviewer, after: Reviewer) -> Bool {
  after.name == before.name
    and after.teams == before.teams
    and after.conflicts == before.conflicts
    and after.follows == before.follows
    and after.schedule.free_days == before.schedule.free_days
    and every absence in before.schedule.absences { after.schedule.absences.has(absence) }
    and (before.joined is not some(earlier)
      or (after.joined is some(later) and earlier.day_number() <= later.day_number()))
}

// Adding absences, or giving someone a joining date or a later one, never makes a proposal close
// sooner, or lets one close that couldn't.
pub proof fn less_time_never_hastens(
  before: Roster,
  after: Roster,
  policy: Policy,
  proposal: Proposal,
) {
  require before.reviewers.size == after.reviewers.size
  require every i, reviewer in before.reviewers { has_less_time(reviewer, after.reviewers[i]) }
  claim if closing_date(after, policy, proposal) is some(later) {
    closing_date(before, policy, proposal) is some(sooner)
      and sooner.day_number() <= later.day_number()
  }

  // Whoever counts on the later date would have counted then without those changes.
  if closing_date(after, policy, proposal) is some(later) {
    prove every quorum in policy.quorums {
      headcount(before.reviewers, quorum.team, proposal, policy.available_days, later.day_number())
        >= needed(before, quorum, proposal)
    } by {
      fewer_count(
        before.reviewers,
        after.reviewers,
        quorum.team,
        proposal,
        policy.available_days,
        later.day_number(),
      )
    }
  }
}

proof fn fewer_count(
  before: [Reviewer],
  after: [Reviewer],
  team: Name,
  proposal: Proposal,
  days: Days,
  day: Int,
) {
  require before.size == after.size
  require every i, reviewer in before { has_less_time(reviewer, after[i]) }
  claim headcount(after, team, proposal, days, day) <= headcount(before, team, proposal, days, day)

  if before.size > 0 {
    last = before.size - 1
    fewer_count(before[..last], after[..last], team, proposal, days, day)
    fewer_days(before[last], after[last], proposal, day)
  }
}

proof fn fewer_days(before: Reviewer, after: Reviewer, proposal: Proposal, day: Int) {
  require has_less_time(before, after)
  claim after.days_had(proposal, day) <= before.days_had(proposal, day)

  announced = proposal.announced.day_number()
  start = max(announced, (after.joined else proposal.announced).day_number())
  availability.absences_never_add_days(before.schedule, after.schedule, start, day)
}

// Whether `after` is the same reviewer, except that they may follow more apps.
pub spec fn follows_more(before: Reviewer, after: Reviewer) -> Bool {
  after == Reviewer { ..before, follows: after.follows }
    and every app in before.follows { after.follows.has(app) }
}

// Following never makes a proposal close sooner, stalls it, or delays it past the wait's end. Where
// the kind has no wait, it doesn't move the date at all.
pub proof fn following_only_delays_within_wait(
  before: Roster,
  after: Roster,
  policy: Policy,
  proposal: Proposal,
) {
  require before.reviewers.size == after.reviewers.size
  require every i, reviewer in before.reviewers { follows_more(reviewer, after.reviewers[i]) }

  spec closed = closing_date(before, policy, proposal)
  spec closes = closing_date(after, policy, proposal)

  claim (closes is none) == (closed is none)
  claim if closed is some(sooner)
      and closes is some(later)
      and later.day_number() != sooner.day_number() {
    policy.follower_wait is some(wait)
      and sooner.day_number() < later.day_number() <= proposal.announced.day_number() + wait + 1
  }

  // Following adds no place to a team.
  prove every quorum in policy.quorums {
    needed(before, quorum, proposal) == needed(after, quorum, proposal)
  }

  // Following fills no place in a team.
  prove every day: DayNumber {
    teams_are_complete(before, policy, proposal, day)
      == teams_are_complete(after, policy, proposal, day)
  }

  // Whoever followed the app before still does, so the later date would have done then too.
  if closes is some(later) {
    prove may_close(after, policy, proposal, later.day_number())
    prove may_close(before, policy, proposal, later.day_number())
  }
}
