import ./helpers { away, follower, january, name, policy_with_wait, proposal_by, reviewer }
import ./reviewers { Reviewer }

// The wait ends on January 15.
fn followers_on(day: Int) -> FollowerProgress {
  roster = Roster([
    follower("gus"),
    follower("ann"),
    reviewer("bob", ["legal"]),
    follower("cy", [away(6, 15)]),
    follower("dee"),
    Reviewer { ..follower("eve"), conflicts: [name("maps")] },
  ])

  follower_progress(roster, policy_with_wait(10), proposal_by("ann"), january(day))
    else panic("maps has followers")
}

test "until the wait ends, each follower has had a turn, is awaited or is excluded" {
  expect followers_on(14) == FollowerProgress {
    wait_ends: january(15),
    had_turn: [name("gus"), name("dee")],
    awaited: [Awaited { name: name("cy"), days_had: 1, counts_from: january(20) }],
    passed_over: [],
    excluded: [
      Excluded { name: name("ann"), reason: :author },
      Excluded { name: name("eve"), reason: :conflict },
    ],
  }
}

test "a follower is passed over from the wait's end, until they've had their turn" {
  expect followers_on(each(15, 19))
    == FollowerProgress { ..followers_on(14), awaited: [], passed_over: [name("cy")] }
  expect followers_on(20).had_turn == [name("gus"), name("cy"), name("dee")]
  expect followers_on(20).passed_over == []
}

test "followers are listed only if there's a wait and the app has one, even an excluded one" {
  roster = Roster([follower("ann")])
  maps = proposal_by("ann")
  chess = Proposal { ..maps, app: name("chess") }
  expect follower_progress(roster, policy_with_wait(10), maps, january(7)) is not none
  expect follower_progress(roster, policy_with_wait(none), maps, january(7)) is none
  expect follower_progress(roster, policy_with_wait(10), chess, january(7)) is none
}
