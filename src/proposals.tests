import ./helpers { january, name, proposal_by }

test "the first response is the earliest response or objection, in any order" {
  proposal = Proposal {
    ..proposal_by("ann"),
    responses: [
      Response { by: name("bob"), on: january(9) },
      Response { by: name("Bob"), on: january(6) },
      Response { by: name("cy"), on: january(8) },
    ],
    objections: [Objection { by: name("cy"), on: january(5), withdrawn: january(7) }],
  }

  expect proposal.first_response(name("bob")) == january(6).day_number()
  expect proposal.first_response(name("cy")) == january(5).day_number()
  expect proposal.first_response(name("dee")) is none
}

test "an objection is open until the day that it's withdrawn" {
  objection = Objection { by: name("cy"), on: january(5), withdrawn: january(7) }
  expect objection.is_open(january(each(4, 5, 6)))
  expect not objection.is_open(january(7))
  expect Objection { ..objection, withdrawn: none }.is_open(january(60))
}
