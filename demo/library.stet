// Calls the library directly, with no file.
import objection_periods {
  Absence, Name, Policy, Proposal, Quorum, Reviewer, Roster, Schedule, decide,
}
import time { Date }

fn name(text: Str) -> Name { Name.of(text) else panic("that's a name") }
fn date(text: Str) -> Date { Date.parse(text) else panic("that's a date") }

test "a weekend reviewer who misses a weekend gets the next one" {
  holiday = Absence { from: date("2027-01-08"), to: date("2027-01-10") }
  schedule = Schedule { free_days: [:sat, :sun], absences: [holiday] }
  roster = Roster([Reviewer { name: name("bob"), teams: [name("security")], schedule }])
  policy = Policy { available_days: 2, quorums: [Quorum { team: name("security"), needs: 1 }] }
  proposal = Proposal { app: name("maps"), authors: [name("ann")], announced: date("2027-01-04") }

  decided = decide(roster, policy, proposal, today: date("2027-01-12"))
  expect decided.status == :open
  expect decided.closes == date("2027-01-18")
  expect decided.teams[0].awaited[0].name == name("bob")
}
