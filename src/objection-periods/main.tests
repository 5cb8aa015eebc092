// These tests run the real main on a simulated machine.
import json
import server/scenarios { CommandResult, move_clock, run_command, start_command, wait }
import ./examples {
  AbsenceEntry, Example, KindEntry, ProposalEntry, Remark, ReviewerEntry, every_day,
  followed_listing, larger_removal, listing, removal, quorum,
}
import /src/helpers { date, january }

with scenarios

const demo: Str = embed "../../demo/catalog.json"
const demo_report: Str = embed "../../demo/2027-01-07.txt"

fn with_tool(scene: fn()) {
  scenarios.run(main, autostart: false, files: [("demo", demo)], scene)
}

fn Example.run(self, today: Str = "2027-01-07") -> CommandResult {
  run_command("- --today {today}", input: json.encode(self))
}

fn Example.list_for(self, name: Str, today: Str = "2027-01-07") -> CommandResult {
  run_command("- --for {name} --today {today}", input: json.encode(self))
}

fn prints(lines: Str) -> CommandResult { CommandResult { stdout: "{lines}\n" } }

fn refused(message: Str) -> CommandResult {
  CommandResult { exit_code: 1, stderr: "objection-periods: {message}\n" }
}

test "the demo is reported, from a file or from standard input" {
  with_tool(() => {
    expect run_command("demo --today 2027-01-07") == CommandResult { stdout: demo_report }
    expect run_command("- --today 2027-01-07", input: demo) == CommandResult { stdout: demo_report }
  })
}

test "a stalled proposal says who could still move it" {
  with_tool(() => {
    on_leave = demo.replace("2027-01-17", "9999-12-31")
    expect run_command("- --today 2027-03-01", input: on_leave).stdout.contains("""
      102 (removal of chess): stalled
        no closing date: too few reviewers will get a turn
        security: 1 counted, 2 needed
          counted: bob
          awaited: cy (1 of 3 days, counts only by responding)
      """)
  })
}

test "a catalog with no proposals prints nothing" {
  with_tool(() => {
    empty = `{"reviewers": [], "kinds": [], "proposals": []}`
    expect run_command("-", input: empty) == CommandResult {}
  })
}

test "each failure has its exit code, and prints no decision" {
  with_tool(() => {
    expect run_command("-", input: demo.replace(`"102"`, `"101"`))
      == refused("proposal 101 is listed twice")
    expect run_command("x") == CommandResult {
      exit_code: 2,
      stderr: "objection-periods: \"x\": no such file or folder\n",
    }

    bad_date = run_command("demo --today 2027-02-30")
    expect bad_date.exit_code == 2 and bad_date.stdout == ""
  })
}

test "a reader that goes away ends the tool with 141" {
  with_tool(() => {
    process = start_command("demo")
    process.close_output()
    expect process.wait_for_exit(1m) == 141
  })
}

fn accepted_on_bobs_silence() -> CommandResult {
  prints("""
    1 (listing of maps): accepted
      earliest closing date: 2027-01-07
      security: 1 counted, 1 needed
        counted: bob
    """)
}

fn waiting_for_ann(bobs_exclusion: Str) -> CommandResult {
  prints("""
    1 (listing of maps): open
      earliest closing date: 2027-01-11
      security: 0 counted, 1 needed
        awaited: ann (0 of 2 days, counts from 2027-01-11)
        excluded: bob ({bobs_exclusion})
    """)
}

test "a misspelled author is refused, so they can't count toward their own proposal" {
  with_tool(() => {
    var catalog = Example { ..listing(), outsiders: [] }
    for author in ["@bob", "bobb", "ann, bob"] {
      catalog.proposals[0].authors = [author]
      expect catalog.run() == refused("proposal 1 has the unknown author {author}")
    }

    catalog.proposals[0].authors = [" BOB "]
    expect catalog.run() == waiting_for_ann("author")
    expect Example { ..catalog, outsiders: ["bob"] }.run() == waiting_for_ann("author")
  })
}

test "an outside author has to be listed, but anyone may object" {
  with_tool(() => {
    var catalog = Example { ..listing(), outsiders: [] }
    expect catalog.run() == refused("proposal 1 has the unknown author zed")

    catalog.outsiders = ["Zed"]
    expect catalog.run() == accepted_on_bobs_silence()

    catalog.proposals[0].objections = [Remark { by: "yan", on: "2027-01-06" }]
    expect catalog.run().stdout.starts_with("1 (listing of maps): objected\n")
  })
}

test "a misspelled conflict is refused, so it can't fail to rule a reviewer out" {
  with_tool(() => {
    var catalog = listing()
    catalog.reviewer("bob").conflicts = ["map"]
    expect catalog.run() == refused("reviewer bob has the unknown conflict map")
    for conflict in ["maps", "zed"] {
      catalog.reviewer("bob").conflicts = [conflict]
      expect catalog.run() == waiting_for_ann("conflict")
    }
  })
}

test "a list of apps allows a conflict with any of them, and has to be complete" {
  with_tool(() => {
    var catalog = listing()
    catalog.reviewer("bob").conflicts = ["chess"]
    expect Example { ..catalog, apps: ["chess", "maps"] }.run() == accepted_on_bobs_silence()
    expect Example { ..catalog, apps: ["chess"] }.run()
      == refused("proposal 1 has the unknown app maps")
  })
}

// The listing is Bob's own, and Cy, who's free every day, joins security on that date.
fn listing_with_newcomer(joined: Text) -> Example {
  var catalog = listing()
  catalog.proposals[0].authors = ["bob"]
  catalog.reviewers.push(ReviewerEntry {
    name: "cy",
    teams: ["security"],
    free_days: every_day,
    joined,
  })

  catalog
}

fn accepted_with_cy(closes: Str) -> CommandResult {
  prints("""
    1 (listing of maps): accepted
      earliest closing date: {closes}
      security: 1 counted, 1 needed
        counted: cy
        excluded: bob (author)
    """)
}

test "a newcomer gets no days from before they joined" {
  with_tool(() => {
    expect listing_with_newcomer(joined: "2027-01-07").run() == prints("""
      1 (listing of maps): open
        earliest closing date: 2027-01-10
        security: 0 counted, 1 needed
          awaited: ann (0 of 2 days, counts from 2027-01-11)
          awaited: cy (0 of 2 days, counts from 2027-01-10)
          excluded: bob (author)
      """)
    expect listing_with_newcomer(joined: "2027-01-04").run()
      == accepted_with_cy(closes: "2027-01-07")
  })
}

test "a newcomer who has already responded counts from the day that they join" {
  with_tool(() => {
    var catalog = listing_with_newcomer(joined: "2027-01-09")
    catalog.proposals[0].responses = [Remark { by: "cy", on: "2027-01-05" }]
    expect catalog.run() == prints("""
      1 (listing of maps): open
        earliest closing date: 2027-01-09
        security: 0 counted, 1 needed
          awaited: ann (0 of 2 days, counts from 2027-01-11)
          awaited: cy (0 of 2 days, counts from 2027-01-09)
          excluded: bob (author)
      """)
    expect catalog.run(today: "2027-01-09") == accepted_with_cy(closes: "2027-01-09")
  })
}

test "a kind that names a team twice is refused, so one person can't complete both" {
  with_tool(() => {
    var catalog = listing()
    catalog.kinds[0].quorums.push(quorum("Security", needs: "1"))
    expect catalog.run() == refused("kind listing names the team security twice")
  })
}

test "without --today, a proposal is accepted at noon in UTC, and no sooner" {
  with_tool(() => {
    move_clock(date("2027-01-07").start_of_day() + 11h + 59m - Clock.now())
    input = json.encode(listing())
    expect run_command("-", input).stdout.starts_with("1 (listing of maps): open\n")
    expect listing().run(today: "2027-01-07") == accepted_on_bobs_silence()
    wait(55s)
    expect run_command("-", input).stdout.starts_with("1 (listing of maps): open\n")
    wait(5s)
    expect run_command("-", input) == accepted_on_bobs_silence()
  })
}

test "without --today, a day counts once it's over in every time zone" (minutes: u16) {
  with_tool(() => {
    // It's the middle of a minute, since the clock is only set to the nearest millisecond or so.
    now = january(4).start_of_day() + 1m * Int(minutes) + 30s
    move_clock(now - Clock.now())

    // The world's clocks run from 12 hours behind UTC to 14 ahead.
    local_dates = List.filled_by(27, zone => time.date(now + 1h * (zone - 12)))
    days_over = january(5).through(january(60)).count(day => local_dates.all(local => day < local))

    var catalog = listing()
    catalog.kinds[0].available_days = 99
    expect run_command("-", input: json.encode(catalog)).stdout
      .contains("awaited: bob ({days_over} of 99 days")
  })
}

// The followed listing, where Ann is away for the three weekends after the announcement.
fn follower_away() -> Example {
  var catalog = followed_listing()
  catalog.reviewer("ann").absences = [AbsenceEntry { from: "2027-01-08", to: "2027-01-24" }]
  catalog
}

const ann_on_the_5th = Remark { by: "ann", on: "2027-01-05" }

// The report on the followed listing once Bob counts, with Ann's line under the followers.
fn followed_report(
  status: Str,
  closes: Str,
  ann: Str,
  wait_ends: Str = "2027-01-19",
) -> CommandResult {
  prints("""
    1 (listing of maps): {status}
      earliest closing date: {closes}
      security: 1 counted, 1 needed
        counted: bob
      followers: wait ends {wait_ends}
        {ann}
    """)
}

test "a complete team waits for a follower's turn, if the kind has a wait" {
  with_tool(() => {
    var catalog = followed_listing()
    waiting =
      followed_report("open", "2027-01-11", "awaited: ann (0 of 2 days, counts from 2027-01-11)")
    expect catalog.run() == waiting
    expect catalog.run("2027-01-11") == followed_report("accepted", "2027-01-11", "had a turn: ann")

    var repeated = followed_listing()
    repeated.reviewer("ann").follows = ["maps", " MAPS "]
    expect repeated.run() == waiting

    catalog.kinds[0].follower_wait = none
    expect catalog.run() == accepted_on_bobs_silence()
  })
}

test "a follower who's away is passed over when the wait ends, even if a team is short" {
  with_tool(() => {
    var catalog = follower_away()
    expect catalog.run("2027-01-18")
      == followed_report("open", "2027-01-19", "awaited: ann (0 of 2 days, counts from 2027-02-01)")
    expect catalog.run("2027-01-19")
      == followed_report("accepted", "2027-01-19", "passed over: ann")

    catalog.reviewer("bob").absences = [AbsenceEntry { from: "2027-01-05", to: "2027-01-20" }]
    expect catalog.run("2027-01-19") == prints("""
      1 (listing of maps): open
        earliest closing date: 2027-01-23
        security: 0 counted, 1 needed
          awaited: bob (0 of 2 days, counts from 2027-01-23)
        followers: wait ends 2027-01-19
          passed over: ann
      """)
  })
}

test "a follower's turn ends with a response or an objection, and starts once they've joined" {
  with_tool(() => {
    var responded = followed_listing()
    responded.proposals[0].responses = [ann_on_the_5th]
    expect responded.run() == followed_report("accepted", "2027-01-07", "had a turn: ann")

    var objected = followed_listing()
    objected.proposals[0].objections = [ann_on_the_5th]
    expect objected.run() == prints("""
      1 (listing of maps): objected
        earliest closing date: 2027-01-07
        open objection from ann, dated 2027-01-05
        security: 1 counted, 1 needed
          counted: bob
        followers: wait ends 2027-01-19
          had a turn: ann
      """)

    var joined_late = followed_listing()
    joined_late.reviewer("ann").joined = "2027-01-09"
    expect joined_late.run()
      == followed_report("open", "2027-01-17", "awaited: ann (0 of 2 days, counts from 2027-01-17)")
  })
}

test "an excluded follower isn't waited for, and no follower stands in for a team" {
  with_tool(() => {
    var by_ann = followed_listing()
    by_ann.proposals[0].authors = ["ann"]
    expect by_ann.run() == followed_report("accepted", "2027-01-07", "excluded: ann (author)")

    var by_rival = followed_listing()
    by_rival.reviewer("ann").conflicts = ["zed"]
    expect by_rival.run() == followed_report("accepted", "2027-01-07", "excluded: ann (conflict)")

    var by_bob = followed_listing()
    by_bob.proposals[0].authors = ["bob"]
    by_bob.proposals[0].responses = [ann_on_the_5th]
    expect by_bob.run().stdout.starts_with("1 (listing of maps): stalled\n")
  })
}

test "following an unknown app is refused, and so is a wait of no days" {
  with_tool(() => {
    var misspelled = followed_listing()
    misspelled.reviewer("ann").follows = ["map"]
    expect misspelled.run() == refused("reviewer ann follows the unknown app map")

    var no_days = followed_listing()
    no_days.kinds[0].follower_wait = 0
    expect no_days.run() == refused(`"kinds[0].follower_wait": must be at least 1`)
  })
}

test "a follower on indefinite leave doesn't stall a proposal, however long the wait" {
  with_tool(() => {
    var catalog = followed_listing()
    catalog.kinds[0].follower_wait = 9_999_999
    catalog.reviewer("ann").absences = [AbsenceEntry { from: "2027-01-05", to: "9999-12-31" }]

    ann = "awaited: ann (0 of 2 days, counts only by responding)"
    expect catalog.run() == followed_report("open", "9999-12-31", ann, wait_ends: "9999-12-31")
  })
}

test "a follower's list has a proposal to review until it's accepted" {
  with_tool(() => {
    expect followed_listing().list_for("ANN")
      == prints("to review: 1 (listing of maps), open, closing date 2027-01-11")
    expect followed_listing().list_for("ANN", "2027-01-11") == prints("nothing for ann")
  })
}

test "a follower who's away is told what they'll miss or missed, until they respond" {
  with_tool(() => {
    var catalog = follower_away()
    expect catalog.list_for("ANN")
      == prints("will miss: 1 (listing of maps), open, closing date 2027-01-19")
    for today in ["2027-01-19", "2027-02-05"] {
      expect catalog.list_for("ANN", today)
        == prints("missed: 1 (listing of maps), accepted, closing date 2027-01-19")
    }

    catalog.proposals[0].responses = [Remark { by: "ann", on: "2027-01-30" }]
    expect catalog.list_for("ANN", "2027-02-05") == prints("nothing for ann")
  })
}

test "there's no list for someone who isn't a reviewer, or from an invalid catalog" {
  with_tool(() => {
    var catalog = followed_listing()
    expect catalog.list_for("Zed")
      == CommandResult { exit_code: 2, stderr: "objection-periods: zed isn't a reviewer\n" }

    blank = catalog.list_for("\u{200b}")
    expect blank.exit_code == 2 and blank.stdout == ""

    catalog.reviewer("ann").follows = ["map"]
    for name in ["ann", "zed"] {
      expect catalog.list_for(name) == refused("reviewer ann follows the unknown app map")
    }
  })
}

test "a list goes by closing date, and ends with the proposals that have none" {
  with_tool(() => {
    var catalog = followed_listing()
    catalog.kinds.push(KindEntry { name: "removal", quorums: [quorum("security", needs: "2")] })

    chess = ProposalEntry { kind: "listing", app: "chess" }
    catalog.proposals += [
      ProposalEntry { ..chess, id: "2", kind: "removal" },
      ProposalEntry { ..chess, id: "3", announced: "2027-01-06" },
      ProposalEntry { ..chess, id: "4", announced: "2027-01-05", authors: ["bob"] },
      ProposalEntry { ..chess, id: "5", announced: "2027-01-01" },
    ]

    expect catalog.list_for("bob") == prints("""
      to review: 3 (listing of chess), open, closing date 2027-01-09
      to review: 1 (listing of maps), open, closing date 2027-01-11
      to review: 2 (removal of chess), stalled, no closing date
      """)
  })
}

// The first three lines of the report on a removal.
fn removal_heading(status: Str, closes: Str, core: Str) -> Text {
  "1 (removal of maps): {status}\n  earliest closing date: {closes}\n  core: {core}\n"
}

test "a kind that needs all of a team is open until the last member's turn" {
  with_tool(() => {
    expect larger_removal().run() == prints("""
      1 (removal of maps): open
        earliest closing date: 2027-01-14
        core: 1 counted, 3 needed (all)
          counted: bob
          awaited: ann (0 of 2 days, counts from 2027-01-11)
          awaited: cy (1 of 2 days, counts from 2027-01-14)
      """)
    expect larger_removal()
      .run("2027-01-13").stdout
      .starts_with(removal_heading("open", "2027-01-14", "2 counted, 3 needed (all)"))
    expect larger_removal()
      .run("2027-01-14").stdout
      .starts_with(removal_heading("accepted", "2027-01-14", "3 counted, 3 needed (all)"))
  })
}

test "responses bring a whole team's date forward" {
  with_tool(() => {
    var catalog = larger_removal()
    catalog.proposals[0].responses.push(Remark { by: "cy", on: "2027-01-05" })
    expect catalog.run().stdout
      .starts_with(removal_heading("open", "2027-01-11", "2 counted, 3 needed (all)"))

    catalog.proposals[0].responses.push(Remark { by: "ann", on: "2027-01-05" })
    expect catalog.run().stdout
      .starts_with(removal_heading("accepted", "2027-01-07", "3 counted, 3 needed (all)"))
  })
}

test "an excluded member isn't needed for a whole team, but a number isn't lowered" {
  with_tool(() => {
    var by_cy = larger_removal(), with_conflict = larger_removal()
    by_cy.proposals[0].authors = ["cy"]
    with_conflict.reviewer("cy").conflicts = ["maps"]
    for (catalog, reason) in [(by_cy, "author"), (with_conflict, "conflict")] {
      expect catalog.run() == prints("""
        1 (removal of maps): open
          earliest closing date: 2027-01-11
          core: 1 counted, 2 needed (all)
            counted: bob
            awaited: ann (0 of 2 days, counts from 2027-01-11)
            excluded: cy ({reason})
        """)
      expect catalog.needing("3").run() == prints("""
        1 (removal of maps): stalled
          no closing date: too few reviewers will get a turn
          core: 1 counted, 3 needed
            counted: bob
            awaited: ann (0 of 2 days, counts from 2027-01-11)
            excluded: cy ({reason})
        """)
    }
  })
}

test "a member who lists a team twice is needed once" {
  with_tool(() => {
    var catalog = larger_removal()
    catalog.reviewer("dee").teams = ["design", "core", " CORE "]
    expect catalog.run().stdout
      .starts_with(removal_heading("open", "2027-01-16", "1 counted, 4 needed (all)"))
  })
}

test "a kind may need all of one team and a number from another" {
  with_tool(() => {
    var catalog = larger_removal()
    catalog.kinds[0].quorums.push(quorum("design", needs: "1"))
    printed = catalog.run().stdout
    expect printed.starts_with(removal_heading("open", "2027-01-16", "1 counted, 3 needed (all)"))
    expect printed.contains("\n  design: 0 counted, 1 needed\n")
  })
}

test "a whole team in which nobody can count is reported as one short" {
  with_tool(() => {
    var catalog = larger_removal()
    catalog.kinds[0].quorums.push(quorum("design", needs: `"all"`))
    catalog.proposals[0].authors = ["dee"]
    expect catalog.run("2027-01-14") == prints("""
      1 (removal of maps): stalled
        no closing date: too few reviewers will get a turn
        core: 3 counted, 3 needed (all)
          counted: ann
          counted: bob
          counted: cy
        design: 0 counted, 1 needed (all)
          excluded: dee (author)
      """)
  })
}

test "a reviewer's list goes by the date that a whole team gives" {
  with_tool(() => {
    var catalog = larger_removal()
    expect catalog.list_for("cy")
      == prints("to review: 1 (removal of maps), open, closing date 2027-01-14")

    catalog.kinds[0].follower_wait = 10
    catalog.reviewer("dee").follows = ["maps"]
    expect catalog.list_for("dee")
      == prints("will miss: 1 (removal of maps), open, closing date 2027-01-15")
  })
}

test "a kind needs a number or all of a team, and not both" {
  with_tool(() => {
    var catalog = larger_removal()
    place = `"kinds[0].quorums[0].needs"`
    for needs in [`"ALL"`, `"most"`, `"3"`] {
      expect catalog.needing(needs).run() == refused("{place}: must be a whole number or \"all\"")
    }

    expect catalog.needing("0").run() == refused("{place}: must be at least 1")
    expect catalog.needing("null").run() == refused("{place}: is null")

    catalog.kinds[0].quorums.push(quorum("core", needs: "2"))
    expect catalog.run() == refused("kind removal names the team core twice")
  })
}

fn open_until_anns_turn() -> CommandResult {
  prints("""
    1 (removal of maps): open
      earliest closing date: 2027-01-11
      core: 1 counted, 2 needed (all)
        counted: bob
        awaited: ann (0 of 2 days, counts from 2027-01-11)
    """)
}

test "a member's misspelled team is refused, so nothing is accepted without them" {
  with_tool(() => {
    var catalog = removal()
    expect catalog.run() == open_until_anns_turn()

    catalog.reviewer("ann").teams = ["cor"]
    refusal = refused("reviewer ann has the unknown team cor")
    expect catalog.run() == refusal
    expect catalog.list_for("ann") == refusal
    expect catalog.needing("1").run() == refusal
    expect Example { ..catalog, teams: ["core"] }.run() == refusal
    expect Example { ..catalog, teams: some(none) }.run() == refusal

    catalog.reviewer("ann").teams = ["core, design"]
    expect catalog.run() == refused("reviewer ann has the unknown team core, design")

    catalog.reviewer("ann").teams = []
    expect catalog.run().stdout
      .starts_with(removal_heading("accepted", "2027-01-07", "1 counted, 1 needed (all)"))
  })
}

test "a member's team has to be listed, or if there's no list, named by a kind" {
  with_tool(() => {
    var catalog = removal()
    catalog.reviewer("ann").teams = ["core", "design"]
    expect catalog.run() == refused("reviewer ann has the unknown team design")
    expect Example { ..catalog, teams: ["Core", " design ", "core", "press"] }.run()
      == open_until_anns_turn()

    catalog.kinds.push(KindEntry { name: "listing", quorums: [quorum("design", needs: "1")] })
    expect catalog.run() == open_until_anns_turn()
  })
}

test "a list of teams, even an empty one, has to have every kind's teams" {
  with_tool(() => {
    var misspelled = Example { ..removal(), teams: ["core"] }
    misspelled.kinds.push(KindEntry { name: "listing", quorums: [quorum("desing", needs: "1")] })
    expect misspelled.run() == refused("kind listing has the unknown team desing")

    var no_teams = Example { ..removal(), teams: [] }
    for edit reviewer in no_teams.reviewers { reviewer.teams = [] }
    expect no_teams.run() == refused("kind removal has the unknown team core")
  })
}

test "a whole team with no members stalls the proposal, listed or not" {
  with_tool(() => {
    var unlisted = removal()
    unlisted.kinds[0].quorums.push(quorum("design", needs: `"all"`))
    for catalog in [unlisted, Example { ..unlisted, teams: ["core", "design"] }] {
      printed = catalog.run().stdout
      expect printed.starts_with("1 (removal of maps): stalled\n")
      expect printed.ends_with("\n  design: 0 counted, 1 needed (all)\n")
    }
  })
}

test "a conflict that names both a person and an app is refused" {
  with_tool(() => {
    var with_zed = removal()
    with_zed.reviewer("ann").conflicts = ["zed"]
    refusal = refused("reviewer ann has the conflict zed, which is both a person and an app")
    expect Example { ..with_zed, apps: ["maps", "Zed"] }.run() == refusal

    with_zed.proposals.push(ProposalEntry {
      id: "2",
      kind: "removal",
      app: "zed",
      authors: ["bob"],
    })

    expect with_zed.run() == refusal

    var with_bob = Example { ..removal(), apps: ["maps", "bob"] }
    with_bob.reviewer("ann").conflicts = ["bob"]
    expect with_bob.run()
      == refused("reviewer ann has the conflict bob, which is both a person and an app")
  })
}

test "a shared name is fine if no conflict uses it, and so is a conflict with one meaning" {
  with_tool(() => {
    var catalog = removal()
    expect Example { ..catalog, apps: ["maps", "Zed"] }.run() == open_until_anns_turn()

    catalog.reviewer("ann").conflicts = ["zed app"]
    expect Example { ..catalog, apps: ["maps", "zed app"] }.run() == open_until_anns_turn()

    catalog.reviewer("ann").conflicts = ["zed"]
    expect catalog.run() == prints("""
      1 (removal of maps): accepted
        earliest closing date: 2027-01-07
        core: 1 counted, 1 needed (all)
          counted: bob
          excluded: ann (conflict)
      """)
  })
}

test "an author doesn't count under another script's apostrophe" {
  with_tool(() => {
    for mark in ['\u{55a}', '\u{5f3}', '\u{5f4}', '\u{2ee}', '\u{7f4}', '\u{7f5}'] {
      var catalog = removal()
      catalog.reviewer("bob").name = "d{mark}arc"
      catalog.proposals[0].authors = ["d'arc"]
      for example in [catalog, Example { ..catalog, outsiders: ["zed", "d'arc"] }] {
        expect example.run() == prints("""
          1 (removal of maps): open
            earliest closing date: 2027-01-11
            core: 0 counted, 1 needed (all)
              awaited: ann (0 of 2 days, counts from 2027-01-11)
              excluded: d'arc (author)
          """)
      }
    }
  })
}
