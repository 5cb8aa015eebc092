import ./helpers { away, date, january, name, proposal_by, reviewer }
import ./proposals { Objection, Response }

fn answered(person: Str, day: Int) -> Proposal {
  Proposal { ..proposal_by("ann"), responses: [Response { by: name(person), on: january(day) }] }
}

test "a turn ends with a response or with the last available day, whichever is first" {
  bob = reviewer("bob", ["security"])
  expect bob.turn_day(proposal_by("ann"), 3) == january(8).day_number()
  expect bob.turn_day(answered("bob", 5), 3) == january(5).day_number()
  expect bob.turn_day(answered("bob", 20), 3) == january(8).day_number()
  expect bob.turn_day(answered("cy", 5), 3) == january(8).day_number()
}

test "a response counts even from someone who's away, or has no free days" {
  var bob = reviewer("bob", ["security"])
  bob.schedule = Schedule { free_days: [], absences: [away(1, 30)] }
  expect bob.turn_day(proposal_by("ann"), 3) is none
  expect bob.turn_day(answered("bob", 9), 3) == january(9).day_number()
}

test "a turn starts with the announcement or with joining, whichever is later" {
  (joined, ends) = each((1, 8), (4, 8), (5, 9), (9, 14))
  cy = Reviewer { ..reviewer("cy", ["security"]), joined: january(joined) }
  expect cy.turn_day(proposal_by("ann"), 3) == january(ends).day_number()
}

test "a response or an objection from before joining counts from the day of joining" {
  cy = Reviewer { ..reviewer("cy", ["security"]), joined: january(9) }
  objections = [Objection { by: name("cy"), on: january(5), withdrawn: none }]
  expect cy.turn_day(Proposal { ..proposal_by("ann"), objections }, 3) == january(9).day_number()
  expect cy.turn_day(answered("cy", each(5, 9)), 3) == january(9).day_number()
  expect cy.turn_day(answered("cy", 10), 3) == january(10).day_number()
}

test "someone who joins as the calendar ends can only count by responding" {
  cy = Reviewer { ..reviewer("cy", ["security"]), joined: date("9999-12-31") }
  expect cy.turn_day(proposal_by("ann"), 1) is none
  expect cy.turn_day(answered("cy", 5), 1) == date("9999-12-31").day_number()
}

test "authors are excluded, and so is a conflict with the app or any author" {
  proposal = Proposal { ..proposal_by("ann"), authors: [name("ann"), name("Cy")] }
  bob = reviewer("bob", ["security"])
  expect reviewer(each("Ann", "cy"), []).exclusion(proposal) == :author
  expect Reviewer { ..bob, conflicts: [name(each("Maps", "ann", "cy"))] }.exclusion(proposal)
    == :conflict
  expect Reviewer { ..bob, conflicts: [name("chess"), name("dee")] }.exclusion(proposal) is none
}

test "a roster refuses a reviewer who's listed twice, however it's spelled" {
  expect Roster([reviewer("bob", []), reviewer("cy", [])]).reviewers.size == 2
  expect Roster([
    reviewer("bob", []),
    reviewer("cy", []),
    reviewer("BOB", ["legal"]),
  ]) fails RepeatedReviewer { .. }
}
