// Kinds that need "all" of a team.
import server/scenarios
import ./examples { Example, Remark, larger_removal, prints, quorum, removal, removal_heading }
import ./main { with_tool }

with scenarios

test "a kind that needs all of a team is open until the last member's turn" {
  with_tool(() => {
    expect larger_removal().run() == prints("""
      1 (removal of maps): open
        earliest closing date: 2027-01-14
        core: 1 counted, 3 needed (all)
          counted: bob
          awaited: ann (0 of 2 days, counts from 2027-01-11)
          awaited: cy (1 of 2 days, counts from 2027-01-14)
      """)
    expect larger_removal()
      .run("2027-01-13").stdout
      .starts_with(removal_heading("open", "2027-01-14", "2 counted, 3 needed (all)"))
    expect larger_removal()
      .run("2027-01-14").stdout
      .starts_with(removal_heading("accepted", "2027-01-14", "3 counted, 3 needed (all)"))
  })
}

test "responses bring a whole team's date forward" {
  with_tool(() => {
    var catalog = larger_removal()
    catalog.proposals[0].responses.push(Remark { by: "cy", on: "2027-01-05" })
    expect catalog.run().stdout
      .starts_with(removal_heading("open", "2027-01-11", "2 counted, 3 needed (all)"))

    catalog.proposals[0].responses.push(Remark { by: "ann", on: "2027-01-05" })
    expect catalog.run().stdout
      .starts_with(removal_heading("accepted", "2027-01-07", "3 counted, 3 needed (all)"))
  })
}

test "an excluded member isn't needed for a whole team, but a number isn't lowered" {
  with_tool(() => {
    var by_cy = larger_removal(), with_conflict = larger_removal()
    by_cy.proposals[0].authors = ["cy"]
    with_conflict.reviewer("cy").conflicts = ["maps"]
    for (catalog, reason) in [(by_cy, "author"), (with_conflict, "conflict")] {
      expect catalog.run() == prints("""
        1 (removal of maps): open
          earliest closing date: 2027-01-11
          core: 1 counted, 2 needed (all)
            counted: bob
            awaited: ann (0 of 2 days, counts from 2027-01-11)
            excluded: cy ({reason})
        """)
      expect catalog.needing("3").run() == prints("""
        1 (removal of maps): stalled
          no closing date: too few reviewers will get a turn
          core: 1 counted, 3 needed
            counted: bob
            awaited: ann (0 of 2 days, counts from 2027-01-11)
            excluded: cy ({reason})
        """)
    }
  })
}

test "a member who lists a team twice is needed once" {
  with_tool(() => {
    var catalog = larger_removal()
    catalog.reviewer("dee").teams = ["design", "core", " CORE "]
    expect catalog.run().stdout
      .starts_with(removal_heading("open", "2027-01-16", "1 counted, 4 needed (all)"))
  })
}

test "a kind may need all of one team and a number from another" {
  with_tool(() => {
    var catalog = larger_removal()
    catalog.kinds[0].quorums.push(quorum("design", needs: "1"))
    printed = catalog.run().stdout
    expect printed.starts_with(removal_heading("open", "2027-01-16", "1 counted, 3 needed (all)"))
    expect printed.contains("\n  design: 0 counted, 1 needed\n")
  })
}

test "a whole team in which nobody can count is reported as one short" {
  with_tool(() => {
    var catalog = larger_removal()
    catalog.kinds[0].quorums.push(quorum("design", needs: `"all"`))
    catalog.proposals[0].authors = ["dee"]
    expect catalog.run("2027-01-14") == prints("""
      1 (removal of maps): stalled
        no closing date: too few reviewers will get a turn
        core: 3 counted, 3 needed (all)
          counted: ann
          counted: bob
          counted: cy
        design: 0 counted, 1 needed (all)
          excluded: dee (author)
      """)
  })
}

test "a whole team with no members stalls the proposal, listed or not" {
  with_tool(() => {
    var unlisted = removal()
    unlisted.kinds[0].quorums.push(quorum("design", needs: `"all"`))
    for catalog in [unlisted, Example { ..unlisted, teams: ["core", "design"] }] {
      printed = catalog.run().stdout
      expect printed.starts_with("1 (removal of maps): stalled\n")
      expect printed.ends_with("\n  design: 0 counted, 1 needed (all)\n")
    }
  })
}
