// The library's main call, which says where a proposal stands on a given date.
import time { Date }
import ./closing { Policy, closing_date, may_close }
import ./progress { TeamProgress, team_progress }
import ./proposals { Objection, Proposal }
import ./reviewers { Roster }

pub type Status =
  | accepted  // The closing date has come, and no objection is open.
  | objected  // An objection is open, whatever the date.
  | open      // The closing date is still to come.
  | stalled   // Waiting won't close it, since too few reviewers will ever have had their turn.

pub data Decision {
  status: Status,
  closes: Date?,
  open_objections: List<Objection>,  // in the proposal's order
  teams: List<TeamProgress>,         // one for each of the policy's quorums, in the same order
}

pub fn decide(roster: Roster, policy: Policy, proposal: Proposal, today: Date) -> Decision {
  claim (result.status is :accepted)
    == (may_close(roster, policy, proposal, today.day_number())
      and every objection in proposal.objections {
        objection.withdrawn is some(date) and date.day_number() <= today.day_number()
      })

  claim never panics
  claim terminates
  claim result.closes == closing_date(roster, policy, proposal)
  claim result.open_objections
    == proposal.objections.filter(objection => not objection.is_withdrawn_by(today.day_number()))
  claim result.teams.size == policy.quorums.size
  claim every i, quorum in policy.quorums {
    result.teams[i].is_accurate(roster, quorum, proposal, policy.available_days, today.day_number())
  }

  // An accepted proposal has left no team short, and has passed over nobody who's awaited.
  claim if result.status is :accepted {
    every team in result.teams { team.counted.size >= team.needs and team.awaited.size == 0 }
  }

  closes = closing_date(roster, policy, proposal)
  open_objections = proposal.objections.filter(objection => objection.is_open(today))
  teams = policy.quorums.map(
    quorum => team_progress(roster, quorum, proposal, policy.available_days, today)
  )
  status = status_on(today, closes, is_objected: not open_objections.is_empty())
  Decision { status, closes, open_objections, teams }
}

fn status_on(today: Date, closes: Date?, is_objected: Bool) -> Status {
  if is_objected { return :objected }
  date = closes else return :stalled
  if today.is_before(date) { :open } else { :accepted }
}
