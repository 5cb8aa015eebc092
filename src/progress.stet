// How far one required team has got, and who it's still waiting for.
import time { Date }
import ./availability { Days }
import ./headcounts { Headcount, Quorum, needed, number_needed, whole_team }
import ./names { Name }
import ./policies { headcount }
import ./proposals { Proposal }
import ./reviewers { Reviewer, Roster }
import ./turns {
  Awaited, Excluded, Group, Turns, are_awaited, are_counted, are_excluded, is_pending, turns_of,
}

// The lists are in the roster's order.
pub data TeamProgress {
  team: Name,
  needs: Headcount,         // for this proposal
  needs_all: Bool = false,  // whether the whole team was asked for
  counted: List<Name>,
  awaited: List<Awaited>,  // everyone who could fill a place that's still empty
  excluded: List<Excluded>,
}

// Whether this names exactly the members who count on `day`, those who are ruled out and, if too
// few count, those who are pending.
// Like `needed`, it compares with `whole_team` on purpose, so that a slip in `Quorum.number` can't
// change both the code and its claim.
pub spec fn TeamProgress.is_accurate(
  self,
  roster: Roster,
  quorum: Quorum,
  proposal: Proposal,
  days: Days,
  day: Int,
) -> Bool {
  members = Group.members(quorum.team)
  @team == quorum.team
    and @needs == needed(roster, quorum, proposal)
    and @needs_all == (quorum.needs == whole_team)
    and are_counted(@counted, roster.reviewers, members, proposal, days, day)
    and are_excluded(@excluded, roster.reviewers, members, proposal)
    and if @counted.size >= @needs {
      @awaited.size == 0
    } else {
      are_awaited(@awaited, roster.reviewers, members, proposal, days, day)
    }
}

pub fn team_progress(
  roster: Roster,
  quorum: Quorum,
  proposal: Proposal,
  days: Days,
  today: Date,
) -> TeamProgress {
  claim result.is_accurate(roster, quorum, proposal, days, today.day_number())
  claim result.counted.size
    == headcount(roster.reviewers, quorum.team, proposal, days, today.day_number())

  // Nobody is chased who has had all of their days, or is given a date that has already come.
  claim every each in result.awaited {
    0 <= each.days_had < days
      and (each.counts_from is not some(date) or today.day_number() < date.day_number())
  }

  var turns = turns_of(roster, :members(quorum.team), proposal, days, today)
  needs = number_needed(roster, quorum, proposal)
  if turns.counted.size >= needs { turns.awaited.clear() }

  Turns { counted, awaited, excluded } = take turns
  needs_all = quorum.number() is none
  TeamProgress { team: quorum.team, needs, needs_all, counted, awaited, excluded }
}

// Whatever the rule for counting is, a team's count is of different people, and none is an author.
pub proof fn counted_are_other_people(
  roster: Roster,
  quorum: Quorum,
  proposal: Proposal,
  days: Days,
  today: Date,
) {
  spec counted = team_progress(roster, quorum, proposal, days, today).counted

  claim every name in counted { not proposal.authors.has(name) }
  claim every i, name in counted {
    every j in 0..i { counted[j] != name }
  }
}

// A newcomer is never counted before they've joined, and their silence is only taken for consent
// once they've had all of their days since then.
pub proof fn newcomers_get_their_chance(
  roster: Roster,
  quorum: Quorum,
  proposal: Proposal,
  days: Days,
  today: Date,
  newcomer: Reviewer,
  joined: Date,
) {
  require roster.reviewers.has(newcomer), newcomer.joined == joined
  require team_progress(roster, quorum, proposal, days, today).counted.has(newcomer.name)
  claim joined.day_number() <= today.day_number()
  claim proposal.has_response(newcomer.name, today.day_number())
    or newcomer.schedule.available_between(joined.day_number(), today.day_number()) >= days
}

// A team that's short accounts for each of its members, so nobody is forgotten.
pub proof fn nobody_is_overlooked(
  roster: Roster,
  quorum: Quorum,
  proposal: Proposal,
  days: Days,
  today: Date,
  member: Reviewer,
) {
  require roster.reviewers.has(member), member.teams.has(quorum.team)

  spec team = team_progress(roster, quorum, proposal, days, today)

  claim team.counted.size >= needed(roster, quorum, proposal)
    or team.counted.has(member.name)
    or team.awaited.map(each => each.name).has(member.name)
    or team.excluded.map(each => each.name).has(member.name)
}

// A whole team is complete exactly when someone in it can count, and nobody who can is still to
// have their turn. So an author or a member with a conflict isn't needed.
pub proof fn whole_team_needs_just_those_who_can_count(
  roster: Roster,
  name: Name,
  proposal: Proposal,
  days: Days,
  today: Date,
) {
  spec team = team_progress(roster, Quorum.all_of(name), proposal, days, today)

  claim (team.counted.size >= team.needs)
    == ((any each in roster.reviewers { each.teams.has(name) and each.is_impartial(proposal) })
      and every each in roster.reviewers {
        not is_pending(each, :members(name), proposal, days, today.day_number())
      })
}
