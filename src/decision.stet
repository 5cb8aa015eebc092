// The library's main call, which says where a proposal stands on a given date.
import time { Date, DayNumber }
import ./availability { Days }
import ./closing { closing_date }
import ./followers { FollowerProgress, follower_progress }
import ./headcounts { Quorum }
import ./names { Name }
import ./policies { Policy, may_close }
import ./progress { TeamProgress, team_progress }
import ./proposals { Objection, Proposal }
import ./reviewers { Reviewer, Roster }

pub type Status =
  | accepted  // The closing date has come, and no objection is open.
  | objected  // An objection is open, whatever the date.
  | open      // The closing date is still to come.
  | stalled   // Waiting won't close it, since too few reviewers will ever have had their turn.

pub data Decision {
  status: Status,
  closes: Date?,
  open_objections: List<Objection>,     // in the proposal's order
  teams: List<TeamProgress>,            // one for each of the policy's quorums, in the same order
  followers: FollowerProgress? = none,  // none if there's no wait, or nobody follows the app
}

pub fn decide(roster: Roster, policy: Policy, proposal: Proposal, today: Date) -> Decision {
  claim (result.status is :accepted)
    == (may_close(roster, policy, proposal, today.day_number())
      and every objection in proposal.objections {
        objection.withdrawn is some(date) and date.day_number() <= today.day_number()
      })

  spec is_objected = any objection in proposal.objections {
    not objection.is_withdrawn_by(today.day_number())
  }

  spec can_close = any day: DayNumber { may_close(roster, policy, proposal, day) }

  claim (result.status is :objected) == is_objected
  claim (result.status is :stalled) == (not is_objected and not can_close)
  claim (result.status is :open)
    == (not is_objected
      and can_close
      and not may_close(roster, policy, proposal, today.day_number()))

  claim never panics
  claim terminates
  claim result.closes == closing_date(roster, policy, proposal)
  claim result.open_objections
    == proposal.objections.filter(objection => not objection.is_withdrawn_by(today.day_number()))
  claim result.teams.size == policy.quorums.size
  claim every i, quorum in policy.quorums {
    result.teams[i].is_accurate(roster, quorum, proposal, policy.available_days, today.day_number())
  }

  claim result.followers == follower_progress(roster, policy, proposal, today)

  // An accepted proposal has left no team short, and awaits no member and no follower.
  claim if result.status is :accepted {
    every team in result.teams { team.counted.size >= team.needs and team.awaited.size == 0 }
  }

  claim if result.status is :accepted and result.followers is some(listed) {
    listed.awaited.size == 0
  }

  closes = closing_date(roster, policy, proposal)
  open_objections = proposal.objections.filter(objection => objection.is_open(today))
  teams = policy.quorums.map(
    quorum => team_progress(roster, quorum, proposal, policy.available_days, today)
  )

  followers = follower_progress(roster, policy, proposal, today)

  // The closing date is the day that `can_close` asks for.
  prove if closes is some(date) { may_close(roster, policy, proposal, date.day_number()) }

  status = status_on(today, closes, is_objected: not open_objections.is_empty())
  Decision { status, closes, open_objections, teams, followers }
}

pub fn status_on(today: Date, closes: Date?, is_objected: Bool) -> Status {
  if is_objected { return :objected }
  date = closes else return :stalled
  if today.is_before(date) { :open } else { :accepted }
}

// Maintainers who are told that a proposal is open can come back on its closing date. If nothing
// has changed, it's accepted from then on, and they've missed no earlier date.
pub proof fn open_is_worth_waiting_for(
  roster: Roster,
  policy: Policy,
  proposal: Proposal,
  today: Date,
  later: Date,
) {
  require today.day_number() <= later.day_number()
  require decide(roster, policy, proposal, today).status is :open
  claim decide(roster, policy, proposal, today).closes is some(closes)
    and today.day_number() < closes.day_number()
    and (decide(roster, policy, proposal, later).status is :accepted)
      == (closes.day_number() <= later.day_number())
}

// Maintainers who are told that a proposal is accepted or stalled never get another answer just by
// asking later.
pub proof fn accepted_and_stalled_last(
  roster: Roster,
  policy: Policy,
  proposal: Proposal,
  today: Date,
  later: Date,
) {
  require today.day_number() <= later.day_number()
  require decide(roster, policy, proposal, today).status is :accepted | :stalled
  claim decide(roster, policy, proposal, later).status
    == decide(roster, policy, proposal, today).status
}

// Nothing is accepted behind a follower's back. They've had their turn, or else the whole wait has
// gone by or the calendar has run out.
pub proof fn followers_get_their_chance(
  roster: Roster,
  policy: Policy,
  proposal: Proposal,
  today: Date,
  follower: Reviewer,
  wait: Days,
) {
  require roster.reviewers.has(follower), follower.follows.has(proposal.app)
  require follower.is_impartial(proposal), policy.follower_wait == wait
  require decide(roster, policy, proposal, today).status is :accepted
  claim follower.has_had_turn(proposal, policy.available_days, today.day_number())
    or today.day_number() - proposal.announced.day_number() - 1 >= wait
    or today.plus_days(1) is none
}

// If a kind needs all of a team, nothing is accepted behind the back of a member who can count.
pub proof fn whole_team_gets_its_chance(
  roster: Roster,
  policy: Policy,
  proposal: Proposal,
  today: Date,
  team: Name,
  member: Reviewer,
) {
  require policy.quorums.has(Quorum.all_of(team))
  require roster.reviewers.has(member), member.teams.has(team), member.is_impartial(proposal)
  require decide(roster, policy, proposal, today).status is :accepted
  claim member.has_had_turn(proposal, policy.available_days, today.day_number())

  // The team was complete, and a whole team is complete only once nobody in it is pending.
  progress.whole_team_needs_just_those_who_can_count(
    roster, team, proposal, policy.available_days, today,
  )
}

// A quorum that's given as a number needs just that, whoever is in the team or is excluded.
pub proof fn numbers_are_kept(roster: Roster, policy: Policy, proposal: Proposal, today: Date) {
  spec teams = decide(roster, policy, proposal, today).teams

  claim every i, quorum in policy.quorums {
    every number: Int {
      if quorum.needs == number { teams[i].needs == number and not teams[i].needs_all }
    }
  }
}
