// Which of an app's followers have had their turn at a proposal, and which haven't.
import time { Date, DayNumber }
import ./availability { Days }
import ./closing { Policy, wait_end, wait_has_ended }
import ./names { Name }
import ./progress { Awaited, Excluded, as_awaited }
import ./proposals { Proposal }
import ./reviewers { Reviewer, Roster }

// The lists are in the roster's order.
pub data FollowerProgress {
  wait_ends: Date,
  had_turn: List<Name>,
  awaited: List<Awaited>,   // those who haven't had their turn, until the wait ends
  passed_over: List<Name>,  // and from then on
  excluded: List<Excluded>,
}

spec fn is_done(reviewer: Reviewer, proposal: Proposal, days: Days, day: Int) -> Bool {
  reviewer.follows.has(proposal.app)
    and reviewer.is_impartial(proposal)
    and reviewer.has_had_turn(proposal, days, day)
}

spec fn is_pending(reviewer: Reviewer, proposal: Proposal, days: Days, day: Int) -> Bool {
  reviewer.follows.has(proposal.app)
    and reviewer.is_impartial(proposal)
    and not reviewer.has_had_turn(proposal, days, day)
}

spec fn is_ruled_out(reviewer: Reviewer, proposal: Proposal) -> Bool {
  reviewer.follows.has(proposal.app) and not reviewer.is_impartial(proposal)
}

// Whether this has the wait's end, and names exactly the followers who've had their turn by `day`,
// those who haven't, and those who are ruled out.
pub spec fn FollowerProgress.is_accurate(
  self,
  roster: Roster,
  proposal: Proposal,
  days: Days,
  wait: Days,
  day: Int,
) -> Bool {
  done = roster.reviewers.filter(each => is_done(each, proposal, days, day))
  pending = roster.reviewers.filter(each => is_pending(each, proposal, days, day))
  ruled_out = roster.reviewers.filter(each => is_ruled_out(each, proposal))
  wait_has_ended(proposal, wait, @wait_ends.day_number())
    and not wait_has_ended(proposal, wait, @wait_ends.day_number() - 1)
    and @had_turn == done.map(each => each.name)
    and @excluded.map(each => each.name) == ruled_out.map(each => each.name)
    and @excluded.all(each => (each.reason is :author) == proposal.authors.has(each.name))
    and if wait_has_ended(proposal, wait, day) {
      @awaited.size == 0 and @passed_over == pending.map(each => each.name)
    } else {
      @passed_over.size == 0
        and @awaited.map(each => each.name) == pending.map(each => each.name)
        and every i, reviewer in pending { @awaited[i].is_accurate(reviewer, proposal, days, day) }
    }
}

// Returns none if the policy has no wait, or nobody follows the app.
pub fn follower_progress(
  roster: Roster,
  policy: Policy,
  proposal: Proposal,
  today: Date,
) -> FollowerProgress? {
  claim (result is none)
    == (policy.follower_wait is none
      or every each in roster.reviewers { not each.follows.has(proposal.app) })
  claim if result is some(listed) and policy.follower_wait is some(length) {
    listed.is_accurate(roster, proposal, policy.available_days, length, today.day_number())
  }

  wait = try policy.follower_wait
  if not roster.reviewers.any(reviewer => reviewer.follows.has(proposal.app)) { return none }

  days = policy.available_days
  var had_turn = List<Name>(), awaited = List<Awaited>(), excluded = List<Excluded>()
  for at, reviewer in roster.reviewers {
    // Each of the three lists is right for the reviewers so far.
    invariant had_turn
      == roster.reviewers[..at]
        .filter(each => is_done(each, proposal, days, today.day_number()))
        .map(each => each.name)
    invariant awaited.map(each => each.name)
      == roster.reviewers[..at]
        .filter(each => is_pending(each, proposal, days, today.day_number()))
        .map(each => each.name)
    invariant every i, each in roster.reviewers[..at].filter(
      each => is_pending(each, proposal, days, today.day_number())
    ) {
      awaited[i].is_accurate(each, proposal, days, today.day_number())
    }

    // An excluded follower is listed whether or not they've had a turn.
    invariant excluded.map(each => each.name)
      == roster.reviewers[..at].filter(each => is_ruled_out(each, proposal)).map(each => each.name)

    if not reviewer.follows.has(proposal.app) { continue }
    if reviewer.exclusion(proposal) is some(reason) {
      excluded.push(Excluded { name: reviewer.name, reason })
      continue
    }

    turn = reviewer.turn_day(proposal, days)
    if turn is some(day) and day <= today.day_number() {
      had_turn.push(reviewer.name)
    } else {
      awaited.push(as_awaited(reviewer, proposal, turn, today))
    }
  }

  wait_ends = Date.from_day_number(wait_end(proposal, wait))
  if today.is_before(wait_ends) {
    return FollowerProgress { wait_ends, had_turn, awaited, passed_over: [], excluded }
  }

  passed_over = awaited.map(each => each.name)
  FollowerProgress { wait_ends, had_turn, awaited: [], passed_over, excluded }
}
