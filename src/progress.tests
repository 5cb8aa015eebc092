import ./headcounts { Needs, whole_team }
import ./helpers { away, january, name, proposal_by, reviewer }
import ./availability { Schedule }
import ./proposals { Response }

fn security_on(day: Int, needs: Needs) -> TeamProgress {
  roster = Roster([
    reviewer("ann", ["security"]),
    reviewer("bob", ["security"]),
    reviewer("cy", ["security"], [away(6, 15)]),
    reviewer("dee", ["legal"]),
    Reviewer { ..reviewer("eve", ["security"]), conflicts: [name("maps")] },
    Reviewer { ..reviewer("fay", ["security"]), schedule: Schedule { free_days: [] } },
  ])

  team_progress(
    roster,
    Quorum { team: name("security"), needs },
    proposal_by("ann"),
    3,
    january(day),
  )
}

test "a team that's short awaits every member who could still count" {
  expect security_on(8, needs: 2) == TeamProgress {
    team: name("security"),
    needs: 2,
    counted: [name("bob")],
    awaited: [
      Awaited { name: name("cy"), days_had: 1, counts_from: january(20) },
      Awaited { name: name("fay"), days_had: 0, counts_from: none },
    ],
    excluded: [
      Excluded { name: name("ann"), reason: :author },
      Excluded { name: name("eve"), reason: :conflict },
    ],
  }
}

test "a whole team needs every member who isn't excluded, and says that all were asked for" {
  expect security_on(8, needs: whole_team)
    == TeamProgress { ..security_on(8, needs: 2), needs: 3, needs_all: true }
}

test "a reviewer is still awaited during their last available day" {
  expect security_on(7, needs: 1).awaited[0]
    == Awaited { name: name("bob"), days_had: 2, counts_from: january(8) }
}

test "a team that has enough awaits nobody" { expect security_on(8, needs: 1).awaited == [] }

test "a response that's dated after today is the date from which its reviewer counts" {
  roster = Roster([reviewer("bob", ["legal"]), reviewer("cy", ["legal"], [away(5, 15)])])
  responses = [
    Response { by: name("bob"), on: january(9) },
    Response { by: name("cy"), on: january(9) },
  ]
  proposal = Proposal { ..proposal_by("ann"), responses }
  expect team_progress(
    roster,
    Quorum { team: name("legal"), needs: 1 },
    proposal,
    3,
    january(6),
  ).awaited
    == [
      Awaited { name: name("bob"), days_had: 1, counts_from: january(8) },
      Awaited { name: name("cy"), days_had: 0, counts_from: january(9) },
    ]
}

test "nobody has had a day until the day after the announcement is over" {
  expect security_on(each(1, 4, 5), needs: 1).awaited[0]
    == Awaited { name: name("bob"), days_had: 0, counts_from: january(8) }
}

test "the excluded are listed even when the team has enough" {
  expect security_on(8, needs: 1).excluded == [
    Excluded { name: name("ann"), reason: :author },
    Excluded { name: name("eve"), reason: :conflict },
  ]
}
