// Proves what a change to the roster can do to a proposal. Nothing here runs, or is imported.
import time { Date, DayNumber }
import ./availability { Days }
import ./closing { closing_date }
import ./decision { decide }
import ./headcounts { needed }
import ./names { Name }
import ./policies { Policy, headcount, may_close, teams_are_complete }
import ./proposals { Proposal }
import ./reviewers { Reviewer, Roster }

// Whether `after` is the same reviewer, except that they may have more absences, and may have been
// given a joining date or a later one.
spec fn has_less_time(before: Reviewer, after: Reviewer) -> Bool {
  after.name == before.name
    and after.teams == before.teams
    and after.conflicts == before.conflicts
    and after.follows == before.follows
    and after.schedule.free_days == before.schedule.free_days
    and every absence in before.schedule.absences { after.schedule.absences.has(absence) }
    and (before.joined is not some(earlier)
      or (after.joined is some(later) and earlier.day_number() <= later.day_number()))
}

// Adding absences, or giving someone a joining date or a later one, never makes a proposal close
// sooner, or lets one close that couldn't.
pub proof fn less_time_never_hastens(
  before: Roster,
  after: Roster,
  policy: Policy,
  proposal: Proposal,
) {
  require before.reviewers.size == after.reviewers.size
  require every i, reviewer in before.reviewers { has_less_time(reviewer, after.reviewers[i]) }
  claim if closing_date(after, policy, proposal) is some(later) {
    closing_date(before, policy, proposal) is some(sooner)
      and sooner.day_number() <= later.day_number()
  }

  // Whoever counts on the later date would have counted then without those changes.
  if closing_date(after, policy, proposal) is some(later) {
    prove every quorum in policy.quorums {
      headcount(before.reviewers, quorum.team, proposal, policy.available_days, later.day_number())
        >= needed(before, quorum, proposal)
    } by {
      fewer_count(
        before.reviewers,
        after.reviewers,
        quorum.team,
        proposal,
        policy.available_days,
        later.day_number(),
      )
    }
  }
}

// Owning up to an absence, or to having joined late, never gets a proposal accepted that wouldn't
// have been.
pub proof fn less_time_never_accepts(
  before: Roster,
  after: Roster,
  policy: Policy,
  proposal: Proposal,
  today: Date,
) {
  require before.reviewers.size == after.reviewers.size
  require every i, reviewer in before.reviewers { has_less_time(reviewer, after.reviewers[i]) }
  require decide(after, policy, proposal, today).status is :accepted
  claim decide(before, policy, proposal, today).status is :accepted

  less_time_never_hastens(before, after, policy, proposal)
}

proof fn fewer_count(
  before: [Reviewer],
  after: [Reviewer],
  team: Name,
  proposal: Proposal,
  days: Days,
  day: Int,
) {
  require before.size == after.size
  require every i, reviewer in before { has_less_time(reviewer, after[i]) }
  claim headcount(after, team, proposal, days, day) <= headcount(before, team, proposal, days, day)

  if before.size > 0 {
    last = before.size - 1
    fewer_count(before[..last], after[..last], team, proposal, days, day)
    fewer_days(before[last], after[last], proposal, day)
  }
}

proof fn fewer_days(before: Reviewer, after: Reviewer, proposal: Proposal, day: Int) {
  require has_less_time(before, after)
  claim after.days_had(proposal, day) <= before.days_had(proposal, day)

  announced = proposal.announced.day_number()
  start = max(announced, (after.joined else proposal.announced).day_number())
  availability.absences_never_add_days(before.schedule, after.schedule, start, day)
}

// Whether `after` is the same reviewer, except that they may follow more apps.
spec fn follows_more(before: Reviewer, after: Reviewer) -> Bool {
  after == Reviewer { ..before, follows: after.follows }
    and every app in before.follows { after.follows.has(app) }
}

// Following never makes a proposal close sooner, stalls it, or delays it past the wait's end. Where
// the kind has no wait, it doesn't move the date at all.
pub proof fn following_only_delays_within_wait(
  before: Roster,
  after: Roster,
  policy: Policy,
  proposal: Proposal,
) {
  require before.reviewers.size == after.reviewers.size
  require every i, reviewer in before.reviewers { follows_more(reviewer, after.reviewers[i]) }

  spec closed = closing_date(before, policy, proposal)
  spec closes = closing_date(after, policy, proposal)

  claim (closes is none) == (closed is none)
  claim if closed is some(sooner)
      and closes is some(later)
      and later.day_number() != sooner.day_number() {
    policy.follower_wait is some(wait)
      and sooner.day_number() < later.day_number() <= proposal.announced.day_number() + wait + 1
  }

  // Following adds no place to a team.
  prove every quorum in policy.quorums {
    needed(before, quorum, proposal) == needed(after, quorum, proposal)
  }

  // Following fills no place in a team.
  prove every day: DayNumber {
    teams_are_complete(before, policy, proposal, day)
      == teams_are_complete(after, policy, proposal, day)
  }

  // Whoever followed the app before still does, so the later date would have done then too.
  if closes is some(later) {
    prove may_close(after, policy, proposal, later.day_number())
    prove may_close(before, policy, proposal, later.day_number())
  }
}
