// The list that --for prints for one reviewer.
import server/scenarios { CommandResult }
import ./examples {
  KindEntry, ProposalEntry, Remark, followed_listing, follower_away, larger_removal, prints, quorum,
  refused, removal,
}
import ./main { with_tool }

with scenarios

test "a follower's list has a proposal to review until it's accepted" {
  with_tool(() => {
    expect followed_listing().list_for("ANN")
      == prints("to review: 1 (listing of maps), open, closing date 2027-01-11")
    expect followed_listing().list_for("ANN", "2027-01-11") == prints("nothing for ann")
  })
}

test "a follower who's away is told what they'll miss or missed, until they respond" {
  with_tool(() => {
    var catalog = follower_away()
    expect catalog.list_for("ANN")
      == prints("will miss: 1 (listing of maps), open, closing date 2027-01-19")
    for today in ["2027-01-19", "2027-02-05"] {
      expect catalog.list_for("ANN", today)
        == prints("missed: 1 (listing of maps), accepted, closing date 2027-01-19")
    }

    catalog.proposals[0].responses = [Remark { by: "ann", on: "2027-01-30" }]
    expect catalog.list_for("ANN", "2027-02-05") == prints("nothing for ann")
  })
}

test "a reviewer's list goes by the date that a whole team gives" {
  with_tool(() => {
    var catalog = larger_removal()
    expect catalog.list_for("cy")
      == prints("to review: 1 (removal of maps), open, closing date 2027-01-14")

    catalog.kinds[0].follower_wait = 10
    catalog.reviewer("dee").follows = ["maps"]
    expect catalog.list_for("dee")
      == prints("will miss: 1 (removal of maps), open, closing date 2027-01-15")
  })
}

test "a proposal that's objected to and can't close is still to review" {
  with_tool(() => {
    var catalog = removal().needing("3")
    catalog.proposals[0].objections = [Remark { by: "yan", on: "2027-01-05" }]
    expect catalog.list_for("ann")
      == prints("to review: 1 (removal of maps), objected, no closing date")
  })
}

test "a list goes by closing date, and ends with the proposals that have none" {
  with_tool(() => {
    var catalog = followed_listing()
    catalog.kinds.push(KindEntry { name: "removal", quorums: [quorum("security", needs: "2")] })

    chess = ProposalEntry { kind: "listing", app: "chess" }
    catalog.proposals += [
      ProposalEntry { ..chess, id: "2", kind: "removal" },
      ProposalEntry { ..chess, id: "3", announced: "2027-01-06" },
      ProposalEntry { ..chess, id: "4", announced: "2027-01-05", authors: ["bob"] },
      ProposalEntry { ..chess, id: "5", announced: "2027-01-01" },
    ]

    expect catalog.list_for("bob") == prints("""
      to review: 3 (listing of chess), open, closing date 2027-01-09
      to review: 1 (listing of maps), open, closing date 2027-01-11
      to review: 2 (removal of chess), stalled, no closing date
      """)
  })
}

test "there's no list for someone who isn't a reviewer, or from an invalid catalog" {
  with_tool(() => {
    var catalog = followed_listing()
    expect catalog.list_for("Zed")
      == CommandResult { exit_code: 2, stderr: "objection-periods: zed isn't a reviewer\n" }

    blank = catalog.list_for("\u{200b}")
    expect blank.exit_code == 2 and blank.stdout == ""

    catalog.reviewer("ann").follows = ["map"]
    for name in ["ann", "zed"] {
      expect catalog.list_for(name) == refused("reviewer ann follows the unknown app map")
    }
  })
}

test "a blank name is a wrong option, even if the catalog is invalid" {
  with_tool(() => {
    var catalog = removal()
    catalog.reviewer("ann").teams = ["cor"]
    blank = catalog.list_for(" ")
    expect blank.exit_code == 2 and blank.stdout == ""
    expect blank.stderr.contains("must be a name")
  })
}
