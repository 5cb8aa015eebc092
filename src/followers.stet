// Which of an app's followers have had their turn at a proposal, and which haven't.
import time { Date }
import ./availability { Days }
import ./closing { wait_end }
import ./names { Name }
import ./policies { Policy, wait_has_ended }
import ./proposals { Proposal }
import ./reviewers { Roster }
import ./turns {
  Awaited, Excluded, Group, Turns, are_awaited, are_counted, are_excluded, is_pending, turns_of,
}

// The lists are in the roster's order.
pub data FollowerProgress {
  wait_ends: Date,
  had_turn: List<Name>,
  awaited: List<Awaited>,   // those who haven't had their turn, until the wait ends
  passed_over: List<Name>,  // and from then on
  excluded: List<Excluded>,
}

// Whether this has the wait's end, and names exactly the followers who've had their turn by `day`,
// those who haven't, and those who are ruled out.
pub spec fn FollowerProgress.is_accurate(
  self,
  roster: Roster,
  proposal: Proposal,
  days: Days,
  wait: Days,
  day: Int,
) -> Bool {
  group = Group.followers(proposal.app)
  pending = roster.reviewers.filter(each => is_pending(each, group, proposal, days, day))
  wait_has_ended(proposal, wait, @wait_ends.day_number())
    and not wait_has_ended(proposal, wait, @wait_ends.day_number() - 1)
    and are_counted(@had_turn, roster.reviewers, group, proposal, days, day)
    and are_excluded(@excluded, roster.reviewers, group, proposal)
    and if wait_has_ended(proposal, wait, day) {
      @awaited.size == 0 and @passed_over == pending.map(each => each.name)
    } else {
      @passed_over.size == 0 and are_awaited(@awaited, roster.reviewers, group, proposal, days, day)
    }
}

// Returns none if the policy has no wait, or nobody follows the app.
pub fn follower_progress(
  roster: Roster,
  policy: Policy,
  proposal: Proposal,
  today: Date,
) -> FollowerProgress? {
  claim (result is none)
    == (policy.follower_wait is none
      or every each in roster.reviewers { not each.follows.has(proposal.app) })
  claim if result is some(listed) and policy.follower_wait is some(length) {
    listed.is_accurate(roster, proposal, policy.available_days, length, today.day_number())
  }

  wait = try policy.follower_wait
  if not roster.reviewers.any(reviewer => reviewer.follows.has(proposal.app)) { return none }

  Turns { counted: had_turn, awaited, excluded } =
    turns_of(roster, :followers(proposal.app), proposal, policy.available_days, today)
  wait_ends = Date.from_day_number(wait_end(proposal, wait))
  if today.is_before(wait_ends) {
    return FollowerProgress { wait_ends, had_turn, awaited, passed_over: [], excluded }
  }

  passed_over = awaited.map(each => each.name)
  FollowerProgress { wait_ends, had_turn, awaited: [], passed_over, excluded }
}
