// How far one required team has got, and who it's still waiting for.
import time { Date, DayNumber }
import ./availability { Days }
import ./closing { Quorum, counts, headcount, needed, number_needed }
import ./headcounts { Headcount, whole_team }
import ./names { Name }
import ./proposals { Proposal }
import ./reviewers { Exclusion, Reviewer, Roster }

// `counts_from` is the date on which their turn will be over, or none if only a response can end
// it.
pub data Awaited { name: Name, days_had: Int, counts_from: Date? }
pub data Excluded { name: Name, reason: Exclusion }

// The lists are in the roster's order.
pub data TeamProgress {
  team: Name,
  needs: Headcount,         // for this proposal
  needs_all: Bool = false,  // whether the whole team was asked for
  counted: List<Name>,
  awaited: List<Awaited>,  // everyone who could fill a place that's still empty
  excluded: List<Excluded>,
}

// Whether the reviewer is a member who could count, but doesn't yet.
pub spec fn is_pending(
  reviewer: Reviewer,
  team: Name,
  proposal: Proposal,
  days: Days,
  day: Int,
) -> Bool {
  reviewer.teams.has(team)
    and reviewer.is_impartial(proposal)
    and not reviewer.has_had_turn(proposal, days, day)
}

// Whether the reviewer is a member who can never count toward this proposal.
pub spec fn is_ruled_out(reviewer: Reviewer, team: Name, proposal: Proposal) -> Bool {
  reviewer.teams.has(team) and not reviewer.is_impartial(proposal)
}

// Whether this gives the available days that the reviewer has had by `day`, and the first date on
// which they'll have had their turn.
pub spec fn Awaited.is_accurate(
  self,
  reviewer: Reviewer,
  proposal: Proposal,
  days: Days,
  day: Int,
) -> Bool {
  @days_had == reviewer.days_had(proposal, day) and every other: DayNumber {
    (@counts_from is some(first) and first.day_number() <= other)
      == reviewer.has_had_turn(proposal, days, other)
  }
}

// Whether this names exactly the members who count on `day`, and if they're too few, exactly those
// who are pending, each with their own days and date. It also has to name exactly those who are
// ruled out, where an author who has a conflict too is called an author.
pub spec fn TeamProgress.is_accurate(
  self,
  roster: Roster,
  quorum: Quorum,
  proposal: Proposal,
  days: Days,
  day: Int,
) -> Bool {
  counted = roster.reviewers.filter(each => counts(each, quorum.team, proposal, days, day))
  pending = roster.reviewers.filter(each => is_pending(each, quorum.team, proposal, days, day))
  ruled_out = roster.reviewers.filter(each => is_ruled_out(each, quorum.team, proposal))
  @team == quorum.team
    and @needs == needed(roster, quorum, proposal)
    and @needs_all == (quorum.needs == whole_team)
    and @counted == counted.map(each => each.name)
    and @excluded.map(each => each.name) == ruled_out.map(each => each.name)
    and @excluded.all(each => (each.reason is :author) == proposal.authors.has(each.name))
    and if counted.size >= @needs {
      @awaited.size == 0
    } else {
      @awaited.map(each => each.name) == pending.map(each => each.name)
        and every i, reviewer in pending { @awaited[i].is_accurate(reviewer, proposal, days, day) }
    }
}

// `turn` is the reviewer's `turn_day`, which the caller has already worked out.
pub fn as_awaited(
  reviewer: Reviewer,
  proposal: Proposal,
  turn: DayNumber?,
  today: Date,
) -> Awaited {
  Awaited {
    name: reviewer.name,
    days_had: reviewer.schedule.count_available(reviewer.start_day(proposal), today.day_number()),
    counts_from: turn.map(day => Date.from_day_number(day)),
  }
}

pub fn team_progress(
  roster: Roster,
  quorum: Quorum,
  proposal: Proposal,
  days: Days,
  today: Date,
) -> TeamProgress {
  claim result.is_accurate(roster, quorum, proposal, days, today.day_number())
  claim result.counted.size
    == headcount(roster.reviewers, quorum.team, proposal, days, today.day_number())

  // Nobody is chased who has had all of their days, or is given a date that has already come.
  claim every each in result.awaited {
    0 <= each.days_had < days
      and (each.counts_from is not some(date) or today.day_number() < date.day_number())
  }

  var counted = List<Name>(), awaited = List<Awaited>(), excluded = List<Excluded>()
  for at, reviewer in roster.reviewers {
    // Each of the three lists is right for the reviewers so far.
    invariant counted
      == roster.reviewers[..at]
        .filter(each => counts(each, quorum.team, proposal, days, today.day_number()))
        .map(each => each.name)
    invariant awaited.map(each => each.name)
      == roster.reviewers[..at]
        .filter(each => is_pending(each, quorum.team, proposal, days, today.day_number()))
        .map(each => each.name)
    invariant every i, each in roster.reviewers[..at].filter(
      each => is_pending(each, quorum.team, proposal, days, today.day_number())
    ) {
      awaited[i].is_accurate(each, proposal, days, today.day_number())
    }

    invariant excluded.map(each => each.name)
      == roster.reviewers[..at]
        .filter(each => is_ruled_out(each, quorum.team, proposal))
        .map(each => each.name)

    if not reviewer.teams.has(quorum.team) { continue }
    if reviewer.exclusion(proposal) is some(reason) {
      excluded.push(Excluded { name: reviewer.name, reason })
      continue
    }

    turn = reviewer.turn_day(proposal, days)
    if turn is some(day) and day <= today.day_number() {
      counted.push(reviewer.name)
    } else {
      awaited.push(as_awaited(reviewer, proposal, turn, today))
    }
  }

  needs = number_needed(roster, quorum, proposal)
  needs_all = quorum.number() is none
  if counted.size >= needs { awaited.clear() }
  TeamProgress { team: quorum.team, needs, needs_all, counted, awaited, excluded }
}

// Whatever the rule for counting is, a team's count is of different people, and none is an author.
pub proof fn counted_are_other_people(
  roster: Roster,
  quorum: Quorum,
  proposal: Proposal,
  days: Days,
  today: Date,
) {
  spec counted = team_progress(roster, quorum, proposal, days, today).counted

  claim every name in counted { not proposal.authors.has(name) }
  claim every i, name in counted {
    every j in 0..i { counted[j] != name }
  }
}

// A newcomer is never counted before they've joined, and their silence is only taken for consent
// once they've had all of their days since then.
pub proof fn newcomers_get_their_chance(
  roster: Roster,
  quorum: Quorum,
  proposal: Proposal,
  days: Days,
  today: Date,
  newcomer: Reviewer,
  joined: Date,
) {
  require roster.reviewers.has(newcomer), newcomer.joined == joined
  require team_progress(roster, quorum, proposal, days, today).counted.has(newcomer.name)
  claim joined.day_number() <= today.day_number()
  claim proposal.has_response(newcomer.name, today.day_number())
    or newcomer.schedule.available_between(joined.day_number(), today.day_number()) >= days
}

// A team that's short accounts for each of its members, so nobody is forgotten.
pub proof fn nobody_is_overlooked(
  roster: Roster,
  quorum: Quorum,
  proposal: Proposal,
  days: Days,
  today: Date,
  member: Reviewer,
) {
  require roster.reviewers.has(member), member.teams.has(quorum.team)

  spec team = team_progress(roster, quorum, proposal, days, today)

  claim team.counted.size >= needed(roster, quorum, proposal)
    or team.counted.has(member.name)
    or team.awaited.map(each => each.name).has(member.name)
    or team.excluded.map(each => each.name).has(member.name)
}

// A whole team is complete exactly when someone in it can count, and nobody who can is still to
// have their turn. So an author or a member with a conflict isn't needed.
pub proof fn whole_team_needs_just_those_who_can_count(
  roster: Roster,
  name: Name,
  proposal: Proposal,
  days: Days,
  today: Date,
) {
  spec team = team_progress(roster, Quorum.all_of(name), proposal, days, today)

  claim (team.counted.size >= team.needs)
    == ((any each in roster.reviewers { each.teams.has(name) and each.is_impartial(proposal) })
      and every each in roster.reviewers {
        not is_pending(each, name, proposal, days, today.day_number())
      })
}
