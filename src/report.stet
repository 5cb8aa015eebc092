// Words a decision for the maintainers, and one reviewer's reminders.
import time { Date }
import ./availability { Days }
import ./catalog { Docket }
import ./decision { Decision }
import ./followers { FollowerProgress }
import ./names { Name }
import ./progress { TeamProgress }
import ./proposals { Objection }
import ./reminders { Label, Reminder }
import ./turns { Awaited, Excluded }

pub fn describe(docket: Docket, decided: Decision) -> Text {
  claim result.bytes == report_lines(docket, decided)

  var text = "{docket.id} ({docket.kind} of {docket.proposal.app}): {decided.status.name}\n"
  if decided.closes is some(date) {
    text.add("  earliest closing date: {date}\n")
  } else {
    text.add("  no closing date: too few reviewers will get a turn\n")
  }

  spec heading = text.bytes
  for at, objection in decided.open_objections {
    invariant text.bytes
      == heading + decided.open_objections[..at].flat_map(each => objection_line(each))

    text.add("  open objection from {objection.by}, dated {objection.on}\n")
  }

  days = docket.policy.available_days
  spec above_teams = text.bytes
  for at, team in decided.teams {
    invariant text.bytes
      == above_teams + decided.teams[..at].flat_map(each => team_lines(each, days))

    text.add(describe_team(team, days))
  }

  if decided.followers is some(progress) { text.add(describe_followers(progress, days)) }
  text
}

fn describe_team(team: TeamProgress, days: Days) -> Text {
  claim result.bytes == team_lines(team, days)

  var text = "  {team.team}: {team.counted.size} counted, {team.needs} needed"
  text.add(if team.needs_all { " (all)\n" } else { "\n" })

  spec heading = text.bytes
  for at, name in team.counted {
    invariant text.bytes == heading + team.counted[..at].flat_map(each => counted_line(each))

    text.add("    counted: {name}\n")
  }

  text.add(describe_awaited(team.awaited, days))
  text.add(describe_excluded(team.excluded))
  text
}

fn describe_followers(progress: FollowerProgress, days: Days) -> Text {
  claim result.bytes == follower_lines(progress, days)

  var text = "  followers: wait ends {progress.wait_ends}\n"
  spec heading = text.bytes
  for at, name in progress.had_turn {
    invariant text.bytes == heading + progress.had_turn[..at].flat_map(each => had_turn_line(each))

    text.add("    had a turn: {name}\n")
  }

  text.add(describe_awaited(progress.awaited, days))

  spec above_passed_over = text.bytes
  for at, name in progress.passed_over {
    invariant text.bytes
      == above_passed_over + progress.passed_over[..at].flat_map(each => passed_over_line(each))

    text.add("    passed over: {name}\n")
  }

  text.add(describe_excluded(progress.excluded))
  text
}

fn describe_awaited(people: [Awaited], days: Days) -> Text {
  claim result.bytes == people.flat_map(each => awaited_line(each, days))

  var text = ""
  for at, awaited in people {
    invariant text.bytes == people[..at].flat_map(each => awaited_line(each, days))

    text.add("    awaited: {describe_awaited_person(awaited, days)}\n")
  }

  text
}

fn describe_excluded(people: [Excluded]) -> Text {
  claim result.bytes == people.flat_map(each => excluded_line(each))

  var text = ""
  for excluded in people {
    text.add("    excluded: {excluded.name} ({excluded.reason.name})\n")
  }

  text
}

fn describe_awaited_person(awaited: Awaited, days: Days) -> Text {
  outlook = if awaited.counts_from is some(date) {
    "counts from {date}"
  } else {
    "counts only by responding"
  }

  "{awaited.name} ({awaited.days_had} of {days.with_noun("day", "days")}, {outlook})"
}

pub fn describe_reminders(name: Name, listed: [Reminder]) -> Text {
  if listed.is_empty() { return "nothing for {name}\n" }

  var text = ""
  for reminder in listed { text.add(describe_reminder(reminder)) }
  text
}

fn describe_reminder(reminder: Reminder) -> Text {
  title = "{reminder.id} ({reminder.kind} of {reminder.app})"
  closes = if reminder.closes is some(date) { "closing date {date}" } else { "no closing date" }
  "{label_words(reminder.label)}: {title}, {reminder.status.name}, {closes}\n"
}

table label_words(label: Label) -> Str {
  :missed    => "missed"
  :will_miss => "will miss"
  :to_review => "to review"
}

// The report's layout, which the code above is proved to follow. Each item of each list has a line.
pub spec fn report_lines(docket: Docket, decided: Decision) -> [u8] {
  "{docket.id} ({docket.kind} of {docket.proposal.app}): {decided.status.name}\n".bytes
    + closing_line(decided.closes)
    + decided.open_objections.flat_map(each => objection_line(each))
    + decided.teams.flat_map(each => team_lines(each, docket.policy.available_days))
    + follower_lines(decided.followers, docket.policy.available_days)
}

spec fn closing_line(closes: Date?) -> [u8] {
  date = closes else return "  no closing date: too few reviewers will get a turn\n".bytes
  "  earliest closing date: {date}\n".bytes
}

spec fn objection_line(objection: Objection) -> [u8] {
  "  open objection from {objection.by}, dated {objection.on}\n".bytes
}

spec fn team_lines(team: TeamProgress, days: Days) -> [u8] {
  "  {team.team}: {team.counted.size} counted, {team.needs} needed".bytes
    + (if team.needs_all { " (all)\n".bytes } else { "\n".bytes })
    + team.counted.flat_map(each => counted_line(each))
    + team.awaited.flat_map(each => awaited_line(each, days))
    + team.excluded.flat_map(each => excluded_line(each))
}

spec fn follower_lines(followed: FollowerProgress?, days: Days) -> [u8] {
  progress = followed else return []
  "  followers: wait ends {progress.wait_ends}\n".bytes
    + progress.had_turn.flat_map(each => had_turn_line(each))
    + progress.awaited.flat_map(each => awaited_line(each, days))
    + progress.passed_over.flat_map(each => passed_over_line(each))
    + progress.excluded.flat_map(each => excluded_line(each))
}

spec fn had_turn_line(name: Name) -> [u8] { "    had a turn: {name}\n".bytes }

spec fn passed_over_line(name: Name) -> [u8] { "    passed over: {name}\n".bytes }

spec fn counted_line(name: Name) -> [u8] { "    counted: {name}\n".bytes }

spec fn awaited_line(awaited: Awaited, days: Days) -> [u8] {
  start = "    awaited: {awaited.name} ({awaited.days_had} of {days.with_noun("day", "days")}".bytes
  date = awaited.counts_from else return start + ", counts only by responding)\n".bytes
  start + ", counts from {date})\n".bytes
}

spec fn excluded_line(excluded: Excluded) -> [u8] {
  "    excluded: {excluded.name} ({excluded.reason.name})\n".bytes
}
