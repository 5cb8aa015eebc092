import ./headcounts { Needs, whole_team }
import ./helpers {
  away, date, follower, january, name, policy, policy_with_wait, proposal_by, reviewer,
}
import ./proposals { Response }

// Their turns end on January 21, 8, 9 and 14.
fn volunteers() -> Roster {
  Roster([
    reviewer("cy", ["security"], [away(5, 15)]),
    reviewer("ann", ["security"]),
    reviewer("bob", ["security"], [away(5, 5)]),
    reviewer("dee", ["legal"], [away(5, 8)]),
  ])
}

fn closes(needs: [(Str, Needs)], proposal: Proposal) -> Date? {
  closing_date(volunteers(), policy(3, needs), proposal)
}

test "a team waits for as many of its members as it needs, and no more" {
  expect closes([("security", 1)], proposal_by("zed")) == january(8)
  expect closes([("security", 2)], proposal_by("zed")) == january(9)
  expect closes([("security", 3)], proposal_by("zed")) == january(21)
  expect closes([("security", 4)], proposal_by("zed")) is none
}

test "the slowest required team sets the date" {
  expect closes([("legal", 1), ("security", 2)], proposal_by("zed")) == january(14)
  expect closes([("legal", 1), ("security", 3)], proposal_by("zed")) == january(21)
  expect closes([("legal", 1), ("design", 1)], proposal_by("zed")) is none
}

test "an author doesn't count, even by responding" {
  responses = [Response { by: name("ann"), on: january(4) }]
  expect closes([("security", 1)], Proposal { ..proposal_by("zed"), responses }) == january(4)
  expect closes([("security", 1)], Proposal { ..proposal_by("Ann"), responses }) == january(9)
  expect closes([("legal", 1)], proposal_by("dee")) is none
}

test "an author doesn't count because their Turkish name was typed in another case" {
  (listed, author) = each(("İpek", "ipek"), ("Işık", "IŞIK"))
  roster = Roster([reviewer(listed, ["legal"])])
  expect closing_date(roster, policy(3, [("legal", 1)]), proposal_by(author)) is none
}

test "an author or a conflict isn't missed because another keyboard typed the name" {
  (listed, typed) = each(
    ("bob", "ｂｏｂ"),
    ("ヤマダ", "ﾔﾏﾀﾞ"),
    ("O'Brien", "O\u{2019}Brien"),
    ("Anne-Marie", "Anne\u{2011}Marie"),
  )

  needs = policy(3, [("legal", 1)])
  expect closing_date(Roster([reviewer(listed, ["legal"])]), needs, proposal_by(typed)) is none

  rival = Reviewer { ..reviewer("cy", ["legal"]), conflicts: [name(listed)] }
  proposal = Proposal { ..proposal_by("zed"), app: name(typed) }
  expect closing_date(Roster([rival]), needs, proposal) is none
}

test "responding twice, or naming a team twice, doesn't make two reviewers" {
  roster = Roster([reviewer("bob", ["legal", "legal"])])
  response = Response { by: name("bob"), on: january(5) }
  proposal = Proposal { ..proposal_by("zed"), responses: [response, response] }
  expect closing_date(roster, policy(3, [("legal", 2)]), proposal) is none
}

test "reviewers whose turns end on the same day all count, in each of their teams" {
  roster = Roster([reviewer("bob", ["legal", "security"]), reviewer("cy", ["legal"])])
  expect closing_date(roster, policy(3, [("legal", 2), ("security", 1)]), proposal_by("zed"))
    == january(8)
}

test "an absence delays the date only if it takes a free day before the turn is over" {
  closes_with = each((away(5, 5), 9), (away(7, 8), 12), (away(1, 4), 8), (away(8, 30), 8))
  roster = Roster([reviewer("bob", ["legal"], [closes_with.0])])
  expect closing_date(roster, policy(3, [("legal", 1)]), proposal_by("zed"))
    == january(closes_with.1)
}

test "a team doesn't stop waiting for members who are all away" {
  roster = Roster([reviewer("bob", ["legal"]), reviewer("cy", ["legal"], [away(1, 31)])])
  expect closing_date(roster, policy(3, [("legal", 2)]), proposal_by("zed")) == january(35)
}

test "a whole team waits for its slowest member who can count" {
  expect closes([("security", whole_team)], proposal_by(each("zed", "ann"))) == january(21)
  expect closes([("security", whole_team)], proposal_by("cy")) == january(9)
  expect closes([("security", whole_team), ("legal", 1)], proposal_by("cy")) == january(14)
  expect closes([("security", whole_team), ("security", 3)], proposal_by("cy")) is none
}

test "a whole team in which nobody can count stalls the proposal, even beside another team" {
  // Dee is all of legal, and nobody is in the misspelled team.
  team = each("legal", "securty")
  expect closes([(team, whole_team)], proposal_by("dee")) is none
  expect closes([(team, whole_team), ("security", 1)], proposal_by("dee")) is none
}

test "a whole team includes a member who has yet to join, or who counts only by responding" {
  needs = policy(3, [("legal", whole_team)])
  bob = reviewer("bob", ["legal"])
  var cy = Reviewer { ..reviewer("cy", ["legal"]), joined: january(18) }
  expect closing_date(Roster([bob, cy]), needs, proposal_by("zed")) == january(22)

  cy.schedule.free_days = []
  expect closing_date(Roster([bob, cy]), needs, proposal_by("zed")) is none

  responses = [Response { by: name("cy"), on: january(25) }]
  expect closing_date(Roster([bob, cy]), needs, Proposal { ..proposal_by("zed"), responses })
    == january(25)
}

// Bob completes the only team on January 8.
fn closes_after(followers: [Reviewer], wait: Days?, proposal: Proposal) -> Date? {
  closing_date(Roster(followers + [reviewer("bob", ["legal"])]), policy_with_wait(wait), proposal)
}

test "the slowest follower is waited for, until the wait ends" {
  // Their turns end on January 9, 14 and 8.
  followers = [follower("ann", [away(5, 5)]), follower("cy", [away(5, 8)]), follower("dee")]
  (wait, day) = each((30, 14), (9, 14), (8, 13), (4, 9), (3, 8), (1, 8))
  expect closes_after(followers, wait, proposal_by("zed")) == january(day)
}

test "nobody is waited for if the kind has no wait, they follow another app or they're excluded" {
  ann = follower("ann", [away(5, 8)])
  expect closes_after([ann], none, proposal_by("zed")) == january(8)
  expect closes_after([ann], 30, Proposal { ..proposal_by("zed"), app: name("chess") })
    == january(8)
  expect closes_after([ann], 30, proposal_by("ann")) == january(8)

  rival = Reviewer { ..ann, conflicts: [name(each("maps", "zed"))] }
  expect closes_after([rival], 30, proposal_by("zed")) == january(8)
}

test "following fills no place in a team" {
  expect closes_after([follower("ann")], 30, proposal_by("bob")) is none
}

test "however long the wait is, it ends with the calendar" {
  var ann = follower("ann")
  ann.schedule.free_days = []
  days_left = date("9999-12-31").day_number() - january(5).day_number()
  expect closes_after([ann], days_left - 1, proposal_by("zed")) == date("9999-12-30")

  wait = each(days_left, days_left + 1, Int.max_value())
  expect closes_after([ann], wait, proposal_by("zed")) == date("9999-12-31")
}
