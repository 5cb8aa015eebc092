// Which of an app's followers have had their turn at a proposal, and which haven't.
import time { Date, DayNumber }
import ./availability { Days }
import ./closing { Policy, wait_end, wait_has_ended }
import ./names { Name }
import ./progress { Awaited, Excluded, as_awaited }
import ./proposals { Proposal }
import ./reviewers { Reviewer, Roster }

// The lists are in the roster's order.
pub data FollowerProgress {
  wait_ends: Date,
  had_turn: List<Name>,
  awaited: List<Awaited>,   // those who haven't had their turn, until the wait ends
  passed_over: List<Name>,  // and from then on
  excluded: List<Excluded>,
}

// Returns none if the policy has no wait, or nobody follows the app.
pub fn follower_progress(
  roster: Roster,
  policy: Policy,
  proposal: Proposal,
  today: Date,
) -> FollowerProgress? {
  wait = try policy.follower_wait
  if not roster.reviewers.any(reviewer => reviewer.follows.has(proposal.app)) { return none }

  days = policy.available_days
  var had_turn = List<Name>(), awaited = List<Awaited>(), excluded = List<Excluded>()
  for reviewer in roster.reviewers {
    if not reviewer.follows.has(proposal.app) { continue }
    if reviewer.exclusion(proposal) is some(reason) {
      excluded.push(Excluded { name: reviewer.name, reason })
      continue
    }

    turn = reviewer.turn_day(proposal, days)
    if turn is some(day) and day <= today.day_number() {
      had_turn.push(reviewer.name)
    } else {
      awaited.push(as_awaited(reviewer, proposal, turn, today))
    }
  }

  wait_ends = Date.from_day_number(wait_end(proposal, wait))
  if today.is_before(wait_ends) {
    return FollowerProgress { wait_ends, had_turn, awaited, passed_over: [], excluded }
  }

  passed_over = awaited.map(each => each.name)
  FollowerProgress { wait_ends, had_turn, awaited: [], passed_over, excluded }
}
