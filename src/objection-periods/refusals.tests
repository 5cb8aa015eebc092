// The catalogs that the command refuses, and the nearest ones that it reads.
import server/scenarios { CommandResult }
import ./examples {
  Example, KindEntry, ProposalEntry, Remark, accepted_on_bobs_silence, followed_listing,
  larger_removal, listing, open_until_anns_turn, prints, quorum, refused, removal, removal_heading,
}
import ./main { with_tool }

with scenarios

fn waiting_for_ann(bobs_exclusion: Str) -> CommandResult {
  prints("""
    1 (listing of maps): open
      earliest closing date: 2027-01-11
      security: 0 counted, 1 needed
        awaited: ann (0 of 2 days, counts from 2027-01-11)
        excluded: bob ({bobs_exclusion})
    """)
}

test "a misspelled author is refused, so they can't count toward their own proposal" {
  with_tool(() => {
    var catalog = Example { ..listing(), outsiders: [] }
    for author in ["@bob", "bobb", "ann, bob"] {
      catalog.proposals[0].authors = [author]
      expect catalog.run() == refused("proposal 1 has the unknown author {author}")
    }

    catalog.proposals[0].authors = [" BOB "]
    expect catalog.run() == waiting_for_ann("author")
    expect Example { ..catalog, outsiders: ["bob"] }.run() == waiting_for_ann("author")
  })
}

test "an outside author has to be listed, but anyone may object" {
  with_tool(() => {
    var catalog = Example { ..listing(), outsiders: [] }
    expect catalog.run() == refused("proposal 1 has the unknown author zed")

    catalog.outsiders = ["Zed"]
    expect catalog.run() == accepted_on_bobs_silence()

    catalog.proposals[0].objections = [Remark { by: "yan", on: "2027-01-06" }]
    expect catalog.run().stdout.starts_with("1 (listing of maps): objected\n")
  })
}

test "a misspelled conflict is refused, so it can't fail to rule a reviewer out" {
  with_tool(() => {
    var catalog = listing()
    catalog.reviewer("bob").conflicts = ["map"]
    expect catalog.run() == refused("reviewer bob has the unknown conflict map")
    for conflict in ["maps", "zed"] {
      catalog.reviewer("bob").conflicts = [conflict]
      expect catalog.run() == waiting_for_ann("conflict")
    }
  })
}

test "a conflict that names both a person and an app is refused" {
  with_tool(() => {
    var with_zed = removal()
    with_zed.reviewer("ann").conflicts = ["zed"]
    refusal = refused("reviewer ann has the conflict zed, which is both a person and an app")
    expect Example { ..with_zed, apps: ["maps", "Zed"] }.run() == refusal

    with_zed.proposals.push(ProposalEntry {
      id: "2",
      kind: "removal",
      app: "zed",
      authors: ["bob"],
    })

    expect with_zed.run() == refusal

    var with_bob = Example { ..removal(), apps: ["maps", "bob"] }
    with_bob.reviewer("ann").conflicts = ["bob"]
    expect with_bob.run()
      == refused("reviewer ann has the conflict bob, which is both a person and an app")
  })
}

test "a shared name is fine if no conflict uses it, and so is a conflict with one meaning" {
  with_tool(() => {
    var catalog = removal()
    expect Example { ..catalog, apps: ["maps", "Zed"] }.run() == open_until_anns_turn()

    catalog.reviewer("ann").conflicts = ["zed app"]
    expect Example { ..catalog, apps: ["maps", "zed app"] }.run() == open_until_anns_turn()

    catalog.reviewer("ann").conflicts = ["zed"]
    expect catalog.run() == prints("""
      1 (removal of maps): accepted
        earliest closing date: 2027-01-07
        core: 1 counted, 1 needed (all)
          counted: bob
          excluded: ann (conflict)
      """)
  })
}

test "a list of apps allows a conflict with any of them, and has to be complete" {
  with_tool(() => {
    var catalog = listing()
    catalog.reviewer("bob").conflicts = ["chess"]
    expect Example { ..catalog, apps: ["chess", "maps"] }.run() == accepted_on_bobs_silence()
    expect Example { ..catalog, apps: ["chess"] }.run()
      == refused("proposal 1 has the unknown app maps")
  })
}

test "following an unknown app is refused, and so is a wait of no days" {
  with_tool(() => {
    var misspelled = followed_listing()
    misspelled.reviewer("ann").follows = ["map"]
    expect misspelled.run() == refused("reviewer ann follows the unknown app map")

    var no_days = followed_listing()
    no_days.kinds[0].follower_wait = 0
    expect no_days.run() == refused(`"kinds[0].follower_wait": must be at least 1`)
  })
}

test "a member's misspelled team is refused, so nothing is accepted without them" {
  with_tool(() => {
    var catalog = removal()
    expect catalog.run() == open_until_anns_turn()

    catalog.reviewer("ann").teams = ["cor"]
    refusal = refused("reviewer ann has the unknown team cor")
    expect catalog.run() == refusal
    expect catalog.list_for("ann") == refusal
    expect catalog.needing("1").run() == refusal
    expect Example { ..catalog, teams: ["core"] }.run() == refusal
    expect Example { ..catalog, teams: some(none) }.run() == refusal

    catalog.reviewer("ann").teams = ["core, design"]
    expect catalog.run() == refused("reviewer ann has the unknown team core, design")

    catalog.reviewer("ann").teams = []
    expect catalog.run().stdout
      .starts_with(removal_heading("accepted", "2027-01-07", "1 counted, 1 needed (all)"))
  })
}

test "a member's team has to be listed, or if there's no list, named by a kind" {
  with_tool(() => {
    var catalog = removal()
    catalog.reviewer("ann").teams = ["core", "design"]
    expect catalog.run() == refused("reviewer ann has the unknown team design")
    expect Example { ..catalog, teams: ["Core", " design ", "core", "press"] }.run()
      == open_until_anns_turn()

    catalog.kinds.push(KindEntry { name: "listing", quorums: [quorum("design", needs: "1")] })
    expect catalog.run() == open_until_anns_turn()
  })
}

test "a list of teams, even an empty one, has to have every kind's teams" {
  with_tool(() => {
    var misspelled = Example { ..removal(), teams: ["core"] }
    misspelled.kinds.push(KindEntry { name: "listing", quorums: [quorum("desing", needs: "1")] })
    expect misspelled.run() == refused("kind listing has the unknown team desing")

    var no_teams = Example { ..removal(), teams: [] }
    for edit reviewer in no_teams.reviewers { reviewer.teams = [] }
    expect no_teams.run() == refused("kind removal has the unknown team core")
  })
}

test "a kind that names a team twice is refused, so one person can't complete both" {
  with_tool(() => {
    var catalog = listing()
    catalog.kinds[0].quorums.push(quorum("Security", needs: "1"))
    expect catalog.run() == refused("kind listing names the team security twice")
  })
}

test "a kind needs a number or all of a team, and not both" {
  with_tool(() => {
    var catalog = larger_removal()
    place = `"kinds[0].quorums[0].needs"`
    for needs in [`"ALL"`, `"most"`, `"3"`] {
      expect catalog.needing(needs).run() == refused("{place}: must be a whole number or \"all\"")
    }

    expect catalog.needing("0").run() == refused("{place}: must be at least 1")
    expect catalog.needing("null").run() == refused("{place}: is null")

    catalog.kinds[0].quorums.push(quorum("core", needs: "2"))
    expect catalog.run() == refused("kind removal names the team core twice")
  })
}

test "the number that stands for a whole team in code doesn't ask for one in a file" {
  with_tool(() => {
    expect removal().needing("170141183460469231731687303715884105727").run()
      == refused(`"kinds[0].quorums[0].needs": is out of range`)
  })
}

test "of several mistakes, the one that's checked first is reported" {
  with_tool(() => {
    // Each new mistake is checked before all of those above it.
    var catalog = removal()
    catalog.reviewer("ann").teams = ["cor"]
    catalog.reviewer("bob").conflicts = ["map"]
    expect catalog.run() == refused("reviewer bob has the unknown conflict map")

    catalog.proposals[0].authors = ["zedd"]
    expect catalog.run() == refused("proposal 1 has the unknown author zedd")

    catalog.proposals.push(ProposalEntry { id: "2", kind: "remove" })
    expect catalog.run() == refused("proposal 2 has the unknown kind remove")

    catalog.kinds[0].quorums.push(quorum("core", needs: "1"))
    expect catalog.run() == refused("kind removal names the team core twice")

    catalog.proposals += removal().proposals
    expect catalog.run() == refused("proposal 1 is listed twice")

    catalog.kinds += removal().kinds
    expect catalog.run() == refused("kind removal is listed twice")

    catalog.reviewers += removal().reviewers
    expect catalog.run() == refused("reviewer ann is listed twice")
  })
}
