import ./decision { decide }
import ./helpers { away, follower, january, name, policy, policy_with_wait, proposal_by, reviewer }
import ./proposals { Proposal, Response }
import ./reviewers { Reviewer, Roster }

fn report_on(day: Int, roster: Roster, docket: Docket) -> Text {
  describe(docket, decide(roster, docket.policy, docket.proposal, january(day)))
}

test "every list is reported in full, and withdrawn objections are left out" {
  roster = Roster([
    reviewer("hal", ["security"]),
    reviewer("ann", ["security", "legal"]),
    reviewer("gus", ["security"], [away(6, 15)]),
    reviewer("cy", ["security"]),
    Reviewer { ..reviewer("eve", ["security"]), conflicts: [name("maps")] },
    reviewer("fay", ["security"], [away(5, 5)]),
    reviewer("bob", ["security", "legal"], [away(1, 31)]),
    reviewer("dee", ["security"]),
    reviewer("ivy", ["security", "legal"], [away(5, 6)]),
  ])

  proposal = Proposal {
    ..proposal_by("ann"),
    authors: [name("dee"), name("ann")],
    responses: [Response { by: name("bob"), on: january(5) }],
    objections: [
      Objection { by: name("zed"), on: january(7), withdrawn: none },
      Objection { by: name("yan"), on: january(5), withdrawn: january(6) },
      Objection { by: name("xia"), on: january(6), withdrawn: january(9) },
      Objection { by: name("zed"), on: january(8), withdrawn: none },
    ],
  }

  needs = policy(3, [("security", 4), ("legal", 1), ("design", 2)])
  docket = Docket { id: name("7"), kind: name("removal"), policy: needs, proposal }
  expect report_on(8, roster, docket) == """
    7 (removal of maps): objected
      no closing date: too few reviewers will get a turn
      open objection from zed, dated 2027-01-07
      open objection from xia, dated 2027-01-06
      open objection from zed, dated 2027-01-08
      security: 3 counted, 4 needed
        counted: hal
        counted: cy
        counted: bob
        awaited: gus (1 of 3 days, counts from 2027-01-20)
        awaited: fay (2 of 3 days, counts from 2027-01-09)
        awaited: ivy (1 of 3 days, counts from 2027-01-12)
        excluded: ann (author)
        excluded: eve (conflict)
        excluded: dee (author)
      legal: 1 counted, 1 needed
        counted: bob
        excluded: ann (author)
      design: 0 counted, 2 needed

    """
}

test "an author who's misspelled in code shows, since they're awaited or counted instead of excluded" {
  roster = Roster([reviewer("ann", ["legal"]), reviewer("cy", ["legal"])])
  proposal = Proposal { ..proposal_by("ann"), authors: [name("Anne"), name("Cy")] }
  docket = Docket {
    id: name("8"),
    kind: name("listing"),
    policy: policy(1, [("legal", 1)]),
    proposal,
  }

  expect report_on(5, roster, docket) == """
    8 (listing of maps): open
      earliest closing date: 2027-01-06
      legal: 0 counted, 1 needed
        awaited: ann (0 of 1 day, counts from 2027-01-06)
        excluded: cy (author)

    """
  expect report_on(6, roster, docket) == """
    8 (listing of maps): accepted
      earliest closing date: 2027-01-06
      legal: 1 counted, 1 needed
        counted: ann
        excluded: cy (author)

    """
}

test "followers come after the teams, in groups that are each in the roster's order" {
  roster = Roster([
    Reviewer { ..follower("eve"), conflicts: [name("maps")] },
    follower("gus", [away(6, 15)]),
    follower("hal"),
    follower("ann"),
    Reviewer { ..follower("bob"), teams: [name("legal")] },
    follower("cy", [away(5, 8)]),
  ])

  docket = Docket {
    id: name("9"),
    kind: name("listing"),
    policy: policy_with_wait(5),
    proposal: proposal_by("ann"),
  }

  expect report_on(9, roster, docket) == """
    9 (listing of maps): open
      earliest closing date: 2027-01-10
      legal: 1 counted, 1 needed
        counted: bob
      followers: wait ends 2027-01-10
        had a turn: hal
        had a turn: bob
        awaited: gus (1 of 3 days, counts from 2027-01-20)
        awaited: cy (0 of 3 days, counts from 2027-01-14)
        excluded: eve (conflict)
        excluded: ann (author)

    """
  expect report_on(10, roster, docket) == """
    9 (listing of maps): accepted
      earliest closing date: 2027-01-10
      legal: 1 counted, 1 needed
        counted: bob
      followers: wait ends 2027-01-10
        had a turn: hal
        had a turn: bob
        passed over: gus
        passed over: cy
        excluded: eve (conflict)
        excluded: ann (author)

    """
}
