// What a kind of proposal requires, and so on which days one may close. closing.stet finds the
// first of those days, and is proved against the rule here.
import json { Json }
import ./availability { Days, last_day }
import ./headcounts { Quorum, needed }
import ./names { Name }
import ./proposals { Proposal }
import ./reviewers { Reviewer, Roster }
import ./turns { counts }

// With no team to wait for, a proposal would be accepted before anyone had seen it.
pub type Quorums = List<Quorum> where it.size > 0, "must require a team"

// The chance to respond that one kind of proposal requires.
pub data Policy {
  available_days: Days,
  quorums: Quorums,
  follower_wait: Days? = none,  // in calendar days, or none if followers aren't waited for
}

Policy is Json

pub spec fn headcount(
  reviewers: [Reviewer],
  team: Name,
  proposal: Proposal,
  days: Days,
  day: Int,
) -> Int {
  reviewers.count(reviewer => counts(reviewer, :members(team), proposal, days, day))
}

// Whether enough reviewers from every required team have had their turn by `day`.
pub spec fn teams_are_complete(
  roster: Roster,
  policy: Policy,
  proposal: Proposal,
  day: Int,
) -> Bool {
  every quorum in policy.quorums {
    headcount(roster.reviewers, quorum.team, proposal, policy.available_days, day)
      >= needed(roster, quorum, proposal)
  }
}

// Whether `wait` whole days after the announcement's day are over by `day`, or the calendar has run
// out.
pub spec fn wait_has_ended(proposal: Proposal, wait: Days, day: Int) -> Bool {
  day > proposal.announced.day_number() + wait or day >= last_day
}

pub spec fn followers_had_turns(
  reviewers: [Reviewer],
  proposal: Proposal,
  days: Days,
  day: Int,
) -> Bool {
  every reviewer in reviewers {
    if reviewer.follows.has(proposal.app) and reviewer.is_impartial(proposal) {
      reviewer.has_had_turn(proposal, days, day)
    }
  }
}

// Whether by `day` every team is complete, and no follower is still waited for.
pub spec fn may_close(roster: Roster, policy: Policy, proposal: Proposal, day: Int) -> Bool {
  teams_are_complete(roster, policy, proposal, day)
    and (policy.follower_wait is not some(wait)
      or wait_has_ended(proposal, wait, day)
      or followers_had_turns(roster.reviewers, proposal, policy.available_days, day))
}

// However the policy is set, a proposal can't close until it has been announced, and someone other
// than its authors has responded or been available.
pub proof fn never_closes_unseen(roster: Roster, policy: Policy, proposal: Proposal, day: Int) {
  require may_close(roster, policy, proposal, day)
  claim proposal.announced.day_number() <= day
  claim any reviewer in roster.reviewers {
    not proposal.authors.has(reviewer.name)
      and (proposal.has_response(reviewer.name, day)
        or reviewer.schedule.available_between(proposal.announced.day_number(), day) > 0)
  }
}
