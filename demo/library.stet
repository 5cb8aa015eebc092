// Calls the library directly, with no file.
import objection_periods {
  Absence, Catalog, Docket, Name, Policy, Proposal, Quorum, Reviewer, Roster, Schedule, decide,
  reminders_for,
}
import time { Date }

fn name(text: Str) -> Name { Name.of(text) else panic("that's a name") }
fn date(text: Str) -> Date { Date.parse(text) else panic("that's a date") }

test "a weekend reviewer who misses a weekend gets the next one" {
  holiday = Absence { from: date("2027-01-08"), to: date("2027-01-10") }
  schedule = Schedule { free_days: [:sat, :sun], absences: [holiday] }
  roster = Roster([Reviewer { name: name("bob"), teams: [name("security")], schedule }])
  policy = Policy { available_days: 2, quorums: [Quorum { team: name("security"), needs: 1 }] }
  proposal = Proposal { app: name("maps"), authors: [name("ann")], announced: date("2027-01-04") }

  decided = decide(roster, policy, proposal, today: date("2027-01-12"))
  expect decided.status == :open
  expect decided.closes == date("2027-01-18")
  expect decided.teams[0].awaited[0].name == name("bob")
}

test "a whole team is needed, apart from the author" {
  schedule = Schedule { free_days: [:sat] }
  roster = Roster(["ann", "bob", "cy"].map(each => Reviewer {
    name: name(each),
    teams: [name("core")],
    schedule,
  }))

  policy = Policy { available_days: 1, quorums: [Quorum.all_of(name("core"))] }
  proposal = Proposal { app: name("maps"), authors: [name("ann")], announced: date("2027-01-04") }

  core = decide(roster, policy, proposal, today: date("2027-01-07")).teams[0]
  expect core.needs == 2 and core.needs_all
}

test "a follower whose weekend comes after the wait's end is warned" {
  roster = Roster([
    Reviewer {
      name: name("ann"),
      teams: [],
      schedule: Schedule { free_days: [:sat] },
      follows: [name("maps")],
    },
    Reviewer {
      name: name("bob"),
      teams: [name("security")],
      schedule: Schedule { free_days: [:tue] },
    },
  ])

  policy = Policy {
    available_days: 1,
    quorums: [Quorum { team: name("security"), needs: 1 }],
    follower_wait: 3,
  }

  proposal = Proposal { app: name("maps"), authors: [name("zed")], announced: date("2027-01-04") }
  today = date("2027-01-07")

  followers = decide(roster, policy, proposal, today).followers else panic("ann follows maps")
  expect followers.wait_ends == date("2027-01-08")
  expect followers.awaited[0].name == name("ann")

  docket = Docket { id: name("1"), kind: name("listing"), policy, proposal }
  listed = reminders_for(Catalog { roster, dockets: [docket] }, name("ann"), today)
  expect listed[0].label == :will_miss
}
