import ./helpers { away, date, follower, january, name, policy_with_wait, proposal_by, reviewer }
import ./proposals { Objection, Proposal, Response }

fn listing(id: Str, proposal: Proposal, wait: availability.Days? = none) -> Docket {
  Docket { id: name(id), kind: name("listing"), policy: policy_with_wait(wait), proposal }
}

// Bob completes the only team on January 8.
fn list_on(day: Int, reader: Reviewer, dockets: [Docket]) -> List<Reminder> {
  catalog = Catalog { roster: Roster([reviewer("bob", ["legal"]), reader]), dockets }
  reminders_for(catalog, reader.name, january(day))
}

fn label_on(day: Int, reader: Reviewer, proposal: Proposal) -> Label? {
  list_on(day, reader, [listing("1", proposal)]).first()?.label
}

test "a proposal concerns a required team's members and the app's followers, even with no wait" {
  cy = each(reviewer("cy", ["design", "legal"], [away(5, 5)]), follower("cy", [away(5, 5)]))
  expect label_on(7, cy, proposal_by("zed")) == :will_miss
  expect label_on(each(8, 50), cy, proposal_by("zed")) == :missed
}

test "a proposal doesn't concern anyone else, or anyone who's excluded" {
  bystander = Reviewer { ..reviewer("cy", ["design"]), follows: [name("chess")] }
  rival = Reviewer { ..follower("cy"), conflicts: [name("zed")] }
  expect label_on(7, each(bystander, rival, follower("zed")), proposal_by("zed")) is none
}

test "a turn that's complete on the closing date is in time" {
  expect label_on(7, follower("cy"), proposal_by("zed")) == :to_review
  expect label_on(8, follower("cy"), proposal_by("zed")) is none
}

test "a newcomer has missed what closed before they joined" {
  cy = Reviewer { ..reviewer("cy", ["legal"]), joined: january(20) }
  expect label_on(30, cy, proposal_by("zed")) == :missed
}

test "a response or an objection takes a proposal off the list from its date" {
  (on, label) = each((7, Label.to_review), (20, Label.missed))
  responses = [Response { by: name("cy"), on: january(on) }]
  objections = [Objection { by: name("cy"), on: january(on), withdrawn: none }]
  proposal = each(
    Proposal { ..proposal_by("zed"), responses },
    Proposal { ..proposal_by("zed"), objections },
  )
  cy = follower("cy", [away(5, 30)])
  expect label_on(on - 1, cy, proposal) == label
  expect label_on(on, cy, proposal) is none
}

test "someone else's objection keeps a proposal to review, unless it was missed" {
  objections = [Objection { by: name("yan"), on: january(5), withdrawn: none }]
  proposal = Proposal { ..proposal_by("zed"), objections }
  expect label_on(20, follower("cy"), proposal) == :to_review
  expect label_on(20, follower("cy", [away(5, 5)]), proposal) == :missed
}

test "a list goes by closing date, with none after even the last, and ties in the catalog's order" {
  var cy = follower("cy")
  cy.schedule.free_days = []
  listed = list_on(9, cy, [
    listing("z", proposal_by("bob")),
    listing("y", proposal_by("zed"), wait: 9_999_999),
    listing("x", proposal_by("zed"), wait: 5),
    listing("w", proposal_by("bob")),
    listing("v", proposal_by("zed")),
    listing("u", proposal_by("zed"), wait: 5),
  ])

  expect listed.map(each => "{each.id}").join(" ") == "v x u y z w"
  expect listed[3] == Reminder {
    label: :will_miss,
    id: name("y"),
    kind: name("listing"),
    app: name("maps"),
    status: :open,
    closes: date("9999-12-31"),
  }
}

test "only a reviewer has a list" {
  catalog = Catalog { roster: Roster([follower("cy")]), dockets: [] }
  expect reminders_for(catalog, name("CY"), january(7)) == []
  expect reminders_for(catalog, name("zed"), january(7)) fails UnknownReviewer { .. }
}
