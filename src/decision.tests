import ./helpers { january, name, policy, proposal_by, reviewer }
import ./reviewers { Reviewer }
import ./turns { Excluded }

// Bob's turn is over on January 8.
fn decide_on(day: Int, proposal: Proposal) -> Decision {
  decide(Roster([reviewer("bob", ["legal"])]), policy(3, [("legal", 1)]), proposal, january(day))
}

fn objected_by(person: Str, on: Int, withdrawn: Date? = none) -> Proposal {
  objections = [Objection { by: name(person), on: january(on), withdrawn }]
  Proposal { ..proposal_by("ann"), objections }
}

test "silence is consent from the closing date on" {
  expect decide_on(each(1, 4, 7), proposal_by("ann")).status == :open
  expect decide_on(each(8, 50), proposal_by("ann")).status == :accepted
}

test "a proposal whose only reviewer is its author is stalled" {
  decision = decide_on(50, proposal_by("bob"))
  expect decision.status == :stalled and decision.closes is none
}

test "an open objection is reported ahead of a stall, which shows once it's withdrawn" {
  proposal = Proposal { ..objected_by("cy", on: 5, withdrawn: january(12)), authors: [name("bob")] }
  expect decide_on(11, proposal).status == :objected
  expect decide_on(12, proposal).status == :stalled
}

test "anyone's objection blocks, even if it's late or dated in the future" {
  decision = decide_on(20, objected_by(each("bob", "ann", "stranger"), on: each(4, 15, 9000)))
  expect decision.status == :objected and decision.open_objections.size == 1
}

test "withdrawing an objection lifts it, but doesn't cut the period short" {
  expect decide_on(11, objected_by("cy", on: 5, withdrawn: january(12))).status == :objected
  expect decide_on(12, objected_by("cy", on: 5, withdrawn: january(12))).status == :accepted
  expect decide_on(7, objected_by("cy", on: 5, withdrawn: january(6))).status == :open
}

test "a reviewer's objection ends their turn, so it can bring the closing date forward" {
  proposal = objected_by("bob", on: 5, withdrawn: january(6))
  expect decide_on(5, proposal).closes == january(5)
  expect decide_on(5, proposal).status == :objected
  expect decide_on(6, proposal).status == :accepted
}

test "withdrawing one objection leaves the others open" {
  var proposal = objected_by("cy", on: 5, withdrawn: january(6))
  proposal.objections.push(Objection { by: name("cy"), on: january(5), withdrawn: none })
  expect decide_on(20, proposal).status == :objected
}

test "every open objection is listed, and no withdrawn one" {
  objections = [
    Objection { by: name("cy"), on: january(5), withdrawn: january(6) },
    Objection { by: name("dee"), on: january(9), withdrawn: january(21) },
    Objection { by: name("eve"), on: january(5), withdrawn: january(20) },
    Objection { by: name("cy"), on: january(7), withdrawn: none },
  ]

  proposal = Proposal { ..proposal_by("ann"), objections: copy objections[..] }
  expect decide_on(5, proposal).open_objections == proposal.objections
  expect decide_on(20, proposal).open_objections == [objections[1], objections[3]]
  expect decide_on(21, proposal).open_objections == [objections[3]]
}

test "someone who has yet to join can block a proposal, and is excluded from their own" {
  roster = Roster([
    reviewer("bob", ["legal"]),
    Reviewer { ..reviewer("ann", ["legal"]), joined: january(30) },
    Reviewer { ..reviewer("cy", ["legal"]), joined: january(30) },
  ])

  decision = decide(roster, policy(3, [("legal", 1)]), objected_by("cy", on: 5), january(20))
  expect decision.status == :objected
  expect decision.teams[0].counted == [name("bob")]
  expect decision.teams[0].excluded == [Excluded { name: name("ann"), reason: :author }]
}
