// Sorts a team's members or an app's followers into those who count, are awaited or are excluded.
import time { Date, DayNumber }
import ./availability { Days }
import ./names { Name }
import ./proposals { Proposal }
import ./reviewers { Exclusion, Reviewer, Roster }

pub type Group = members(team: Name) | followers(app: Name)

// `counts_from` is the date on which their turn will be over, or none if only a response can end
// it.
pub data Awaited { name: Name, days_had: Int, counts_from: Date? }
pub data Excluded { name: Name, reason: Exclusion }

// Each of the group is in one of these lists, which are in the roster's order.
pub data Turns { counted: List<Name>, awaited: List<Awaited>, excluded: List<Excluded> }

// This is inline so that each caller gets a loop for its own kind of group, and the kind isn't
// tested again for every reviewer.
pub inline fn turns_of(
  roster: Roster,
  group: Group,
  proposal: Proposal,
  days: Days,
  today: Date,
) -> Turns {
  spec day = today.day_number()

  claim are_counted(result.counted, roster.reviewers, group, proposal, days, day)
  claim are_awaited(result.awaited, roster.reviewers, group, proposal, days, day)
  claim are_excluded(result.excluded, roster.reviewers, group, proposal)

  // Nobody is chased who has had all of their days, or is given a date that has already come.
  claim every each in result.awaited {
    0 <= each.days_had < days and (each.counts_from is not some(date) or day < date.day_number())
  }

  var counted = List<Name>(), awaited = List<Awaited>(), excluded = List<Excluded>()
  for at, reviewer in roster.reviewers {
    // Each list is right for the reviewers so far.
    invariant are_counted(counted, roster.reviewers[..at], group, proposal, days, day)
    invariant are_awaited(awaited, roster.reviewers[..at], group, proposal, days, day)

    // Someone who's excluded is listed whether or not they've had a turn.
    invariant are_excluded(excluded, roster.reviewers[..at], group, proposal)

    if not group.has(reviewer) { continue }
    if reviewer.exclusion(proposal) is some(reason) {
      excluded.push(Excluded { name: reviewer.name, reason })
      continue
    }

    turn = reviewer.turn_day(proposal, days)
    if turn is some(first) and first <= today.day_number() {
      counted.push(reviewer.name)
    } else {
      awaited.push(as_awaited(reviewer, proposal, turn, today))
    }
  }

  Turns { counted, awaited, excluded }
}

fn Group.has(self, reviewer: Reviewer) -> Bool {
  match self {
    :members(team) => reviewer.teams.has(team)
    :followers(app) => reviewer.follows.has(app)
  }
}

// `turn` is the reviewer's `turn_day`, which the caller has already worked out.
fn as_awaited(reviewer: Reviewer, proposal: Proposal, turn: DayNumber?, today: Date) -> Awaited {
  Awaited {
    name: reviewer.name,
    days_had: reviewer.schedule.count_available(reviewer.start_day(proposal), today.day_number()),
    counts_from: turn.map(day => Date.from_day_number(day)),
  }
}

// This doesn't call `Group.has`, since one slip would then change both the code and its claims.
spec fn is_in(reviewer: Reviewer, group: Group) -> Bool {
  (group is :members(team) and reviewer.teams.has(team))
    or (group is :followers(app) and reviewer.follows.has(app))
}

// Whether the reviewer is in the group, isn't excluded and has had their turn by `day`.
pub spec fn counts(
  reviewer: Reviewer,
  group: Group,
  proposal: Proposal,
  days: Days,
  day: Int,
) -> Bool {
  is_in(reviewer, group)
    and reviewer.is_impartial(proposal)
    and reviewer.has_had_turn(proposal, days, day)
}

// Whether the reviewer is in the group and could count, but doesn't yet.
pub spec fn is_pending(
  reviewer: Reviewer,
  group: Group,
  proposal: Proposal,
  days: Days,
  day: Int,
) -> Bool {
  is_in(reviewer, group)
    and reviewer.is_impartial(proposal)
    and not reviewer.has_had_turn(proposal, days, day)
}

// Whether the reviewer is in the group, but can never count toward this proposal.
spec fn is_ruled_out(reviewer: Reviewer, group: Group, proposal: Proposal) -> Bool {
  is_in(reviewer, group) and not reviewer.is_impartial(proposal)
}

// Whether `listed` names exactly those who count on `day`.
pub spec fn are_counted(
  listed: [Name],
  reviewers: [Reviewer],
  group: Group,
  proposal: Proposal,
  days: Days,
  day: Int,
) -> Bool {
  listed
    == reviewers.filter(each => counts(each, group, proposal, days, day)).map(each => each.name)
}

// Whether `listed` names exactly those who are pending on `day`, each with their own days and date.
pub spec fn are_awaited(
  listed: [Awaited],
  reviewers: [Reviewer],
  group: Group,
  proposal: Proposal,
  days: Days,
  day: Int,
) -> Bool {
  pending = reviewers.filter(each => is_pending(each, group, proposal, days, day))
  listed.map(each => each.name) == pending.map(each => each.name)
    and every i, reviewer in pending { listed[i].is_accurate(reviewer, proposal, days, day) }
}

// Whether `listed` names exactly those who are ruled out, where an author who has a conflict too is
// called an author.
pub spec fn are_excluded(
  listed: [Excluded],
  reviewers: [Reviewer],
  group: Group,
  proposal: Proposal,
) -> Bool {
  ruled_out = reviewers.filter(each => is_ruled_out(each, group, proposal))
  listed.map(each => each.name) == ruled_out.map(each => each.name)
    and listed.all(each => (each.reason is :author) == proposal.authors.has(each.name))
}

// Whether this gives the available days that the reviewer has had by `day`, and the first date on
// which they'll have had their turn.
pub spec fn Awaited.is_accurate(
  self,
  reviewer: Reviewer,
  proposal: Proposal,
  days: Days,
  day: Int,
) -> Bool {
  @days_had == reviewer.days_had(proposal, day) and every other: DayNumber {
    (@counts_from is some(first) and first.day_number() <= other)
      == reviewer.has_had_turn(proposal, days, other)
  }
}
