// Waiting for an app's followers.
import server/scenarios { CommandResult }
import ./examples {
  AbsenceEntry, Remark, accepted_on_bobs_silence, followed_listing, follower_away, prints,
}
import ./main { with_tool }

with scenarios

const ann_on_the_5th = Remark { by: "ann", on: "2027-01-05" }

// The report on the followed listing once Bob counts, with Ann's line under the followers.
fn followed_report(
  status: Str,
  closes: Str,
  ann: Str,
  wait_ends: Str = "2027-01-19",
) -> CommandResult {
  prints("""
    1 (listing of maps): {status}
      earliest closing date: {closes}
      security: 1 counted, 1 needed
        counted: bob
      followers: wait ends {wait_ends}
        {ann}
    """)
}

test "a complete team waits for a follower's turn, if the kind has a wait" {
  with_tool(() => {
    var catalog = followed_listing()
    waiting =
      followed_report("open", "2027-01-11", "awaited: ann (0 of 2 days, counts from 2027-01-11)")
    expect catalog.run() == waiting
    expect catalog.run("2027-01-11") == followed_report("accepted", "2027-01-11", "had a turn: ann")

    var repeated = followed_listing()
    repeated.reviewer("ann").follows = ["maps", " MAPS "]
    expect repeated.run() == waiting

    catalog.kinds[0].follower_wait = none
    expect catalog.run() == accepted_on_bobs_silence()
  })
}

test "a follower who's away is passed over when the wait ends, even if a team is short" {
  with_tool(() => {
    var catalog = follower_away()
    expect catalog.run("2027-01-18")
      == followed_report("open", "2027-01-19", "awaited: ann (0 of 2 days, counts from 2027-02-01)")
    expect catalog.run("2027-01-19")
      == followed_report("accepted", "2027-01-19", "passed over: ann")

    catalog.reviewer("bob").absences = [AbsenceEntry { from: "2027-01-05", to: "2027-01-20" }]
    expect catalog.run("2027-01-19") == prints("""
      1 (listing of maps): open
        earliest closing date: 2027-01-23
        security: 0 counted, 1 needed
          awaited: bob (0 of 2 days, counts from 2027-01-23)
        followers: wait ends 2027-01-19
          passed over: ann
      """)
  })
}

test "a follower's turn ends with a response or an objection, and starts once they've joined" {
  with_tool(() => {
    var responded = followed_listing()
    responded.proposals[0].responses = [ann_on_the_5th]
    expect responded.run() == followed_report("accepted", "2027-01-07", "had a turn: ann")

    var objected = followed_listing()
    objected.proposals[0].objections = [ann_on_the_5th]
    expect objected.run() == prints("""
      1 (listing of maps): objected
        earliest closing date: 2027-01-07
        open objection from ann, dated 2027-01-05
        security: 1 counted, 1 needed
          counted: bob
        followers: wait ends 2027-01-19
          had a turn: ann
      """)

    var joined_late = followed_listing()
    joined_late.reviewer("ann").joined = "2027-01-09"
    expect joined_late.run()
      == followed_report("open", "2027-01-17", "awaited: ann (0 of 2 days, counts from 2027-01-17)")
  })
}

test "an excluded follower isn't waited for, and no follower stands in for a team" {
  with_tool(() => {
    var by_ann = followed_listing()
    by_ann.proposals[0].authors = ["ann"]
    expect by_ann.run() == followed_report("accepted", "2027-01-07", "excluded: ann (author)")

    var by_rival = followed_listing()
    by_rival.reviewer("ann").conflicts = ["zed"]
    expect by_rival.run() == followed_report("accepted", "2027-01-07", "excluded: ann (conflict)")

    var by_bob = followed_listing()
    by_bob.proposals[0].authors = ["bob"]
    by_bob.proposals[0].responses = [ann_on_the_5th]
    expect by_bob.run().stdout.starts_with("1 (listing of maps): stalled\n")
  })
}

test "a follower on indefinite leave doesn't stall a proposal, however long the wait" {
  with_tool(() => {
    var catalog = followed_listing()
    catalog.kinds[0].follower_wait = 9_999_999
    catalog.reviewer("ann").absences = [AbsenceEntry { from: "2027-01-05", to: "9999-12-31" }]

    ann = "awaited: ann (0 of 2 days, counts only by responding)"
    expect catalog.run() == followed_report("open", "9999-12-31", ann, wait_ends: "9999-12-31")
  })
}
