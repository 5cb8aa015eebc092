// Words a decision for the maintainers.
import ./availability { Days }
import ./catalog { Docket }
import ./decision { Decision }
import ./progress { Awaited, TeamProgress }

pub fn describe(docket: Docket, decided: Decision) -> Text {
  var text = "{docket.id} ({docket.kind} of {docket.proposal.app}): {decided.status.name}\n"
  if decided.closes is some(date) {
    text.add("  earliest closing date: {date}\n")
  } else {
    text.add("  no closing date: too few reviewers will get a turn\n")
  }

  for objection in decided.open_objections {
    text.add("  open objection from {objection.by}, dated {objection.on}\n")
  }

  for team in decided.teams { text.add(describe_team(team, docket.policy.available_days)) }
  text
}

fn describe_team(team: TeamProgress, days: Days) -> Text {
  var text = "  {team.team}: {team.counted.size} counted, {team.needs} needed\n"
  for name in team.counted { text.add("    counted: {name}\n") }
  for awaited in team.awaited { text.add("    awaited: {describe_awaited(awaited, days)}\n") }
  for excluded in team.excluded {
    text.add("    excluded: {excluded.name} ({excluded.reason.name})\n")
  }

  text
}

fn describe_awaited(awaited: Awaited, days: Days) -> Text {
  outlook = if awaited.counts_from is some(date) {
    "counts from {date}"
  } else {
    "counts only by responding"
  }

  "{awaited.name} ({awaited.days_had} of {days.with_noun("day", "days")}, {outlook})"
}
