// Who counts toward a proposal, and from which day.
import server/scenarios { CommandResult }
import ./examples {
  Example, Remark, ReviewerEntry, every_day, listing, open_until_anns_turn, prints, removal,
}
import ./main { with_tool }

with scenarios

// The listing is Bob's own, and Cy, who's free every day, joins security on that date.
fn listing_with_newcomer(joined: Text) -> Example {
  var catalog = listing()
  catalog.proposals[0].authors = ["bob"]
  catalog.reviewers.push(ReviewerEntry {
    name: "cy",
    teams: ["security"],
    free_days: every_day,
    joined,
  })

  catalog
}

fn accepted_with_cy(closes: Str) -> CommandResult {
  prints("""
    1 (listing of maps): accepted
      earliest closing date: {closes}
      security: 1 counted, 1 needed
        counted: cy
        excluded: bob (author)
    """)
}

test "a newcomer gets no days from before they joined" {
  with_tool(() => {
    expect listing_with_newcomer(joined: "2027-01-07").run() == prints("""
      1 (listing of maps): open
        earliest closing date: 2027-01-10
        security: 0 counted, 1 needed
          awaited: ann (0 of 2 days, counts from 2027-01-11)
          awaited: cy (0 of 2 days, counts from 2027-01-10)
          excluded: bob (author)
      """)
    expect listing_with_newcomer(joined: "2027-01-04").run()
      == accepted_with_cy(closes: "2027-01-07")
  })
}

test "a newcomer who has already responded counts from the day that they join" {
  with_tool(() => {
    var catalog = listing_with_newcomer(joined: "2027-01-09")
    catalog.proposals[0].responses = [Remark { by: "cy", on: "2027-01-05" }]
    expect catalog.run() == prints("""
      1 (listing of maps): open
        earliest closing date: 2027-01-09
        security: 0 counted, 1 needed
          awaited: ann (0 of 2 days, counts from 2027-01-11)
          awaited: cy (0 of 2 days, counts from 2027-01-09)
          excluded: bob (author)
      """)
    expect catalog.run(today: "2027-01-09") == accepted_with_cy(closes: "2027-01-09")
  })
}

test "a joining date of null is taken as left out" {
  with_tool(() => {
    var catalog = removal()
    catalog.reviewer("ann").joined = some(none)
    expect catalog.run() == open_until_anns_turn()
  })
}

test "a leap day is an available day" {
  with_tool(() => {
    var catalog = removal()
    catalog.proposals[0].announced = "2028-02-28"  // a Monday
    expect catalog.run(today: "2028-03-02") == prints("""
      1 (removal of maps): open
        earliest closing date: 2028-03-06
        core: 1 counted, 2 needed (all)
          counted: bob
          awaited: ann (0 of 2 days, counts from 2028-03-06)
      """)
  })
}

test "a conflict between two people rules out only the one who lists it" {
  with_tool(() => {
    var catalog = removal().needing("1")
    catalog.reviewer("ann").conflicts = ["bob"]
    catalog.proposals[0].authors = ["ann"]
    expect catalog.run() == prints("""
      1 (removal of maps): accepted
        earliest closing date: 2027-01-07
        core: 1 counted, 1 needed
          counted: bob
          excluded: ann (author)
      """)

    catalog.proposals[0].authors = ["bob"]
    expect catalog.run() == prints("""
      1 (removal of maps): stalled
        no closing date: too few reviewers will get a turn
        core: 0 counted, 1 needed
          excluded: ann (conflict)
          excluded: bob (author)
      """)
  })
}

test "an author doesn't count under another script's apostrophe" {
  with_tool(() => {
    for mark in ['\u{55a}', '\u{5f3}', '\u{5f4}', '\u{2ee}', '\u{7f4}', '\u{7f5}'] {
      var catalog = removal()
      catalog.reviewer("bob").name = "d{mark}arc"
      catalog.proposals[0].authors = ["d'arc"]
      for example in [catalog, Example { ..catalog, outsiders: ["zed", "d'arc"] }] {
        expect example.run() == prints("""
          1 (removal of maps): open
            earliest closing date: 2027-01-11
            core: 0 counted, 1 needed (all)
              awaited: ann (0 of 2 days, counts from 2027-01-11)
              excluded: d'arc (author)
          """)
      }
    }
  })
}
