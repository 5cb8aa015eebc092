// Catalog files for the command's tests. A test takes one of the examples below, and changes the
// fields that it's about. These records are apart from the library's, so they can hold mistakes.
import json { Json, RawJson }
import shlex
import server/scenarios { CommandResult, run_command }

// A none is left out of the file, and a some(none) is written as null.
pub data Example is Json {
  reviewers: List<ReviewerEntry>,
  kinds: List<KindEntry>,
  proposals: List<ProposalEntry>,
  outsiders: List<Text> = ["zed"],
  apps: List<Text>? = none,
  teams: List<Text>?? = none,
}

pub data ReviewerEntry {
  name: Text,
  teams: List<Text>,
  free_days: List<Text>,
  absences: List<AbsenceEntry> = [],
  conflicts: List<Text> = [],
  joined: Text?? = none,
  follows: List<Text> = [],
}

pub data AbsenceEntry { from: Text, to: Text }

pub data KindEntry {
  name: Text,
  available_days: Int = 2,
  quorums: List<QuorumEntry>,
  follower_wait: Int?? = none,
}

pub data QuorumEntry { team: Text, needs: RawJson }

pub data ProposalEntry {
  id: Text = "1",
  kind: Text,
  app: Text = "maps",
  authors: List<Text> = ["zed"],
  announced: Text = "2027-01-04",  // a Monday
  responses: List<Remark> = [],
  objections: List<Remark> = [],
}

// A response or an objection.
pub data Remark { by: Text, on: Text }

pub const every_day: List<Text> = ["mon", "tue", "wed", "thu", "fri", "sat", "sun"]
const weekends: List<Text> = ["sat", "sun"]

// `needs` is JSON, so that a test can give it a value of any type.
pub fn quorum(team: Str, needs: Str) -> QuorumEntry {
  QuorumEntry { team, needs: RawJson.read_json(needs) else panic("a test's needs is JSON") }
}

pub fn Example.reviewer(self, name: Str) -> edit ReviewerEntry {
  @reviewers.first_where(each => each.name == name) else panic("the example has that reviewer")
}

// Returns a copy whose first quorum has that JSON as its `needs`.
pub fn Example.needing(take self, needs: Str) -> Example {
  @kinds[0].quorums[0] = quorum(@kinds[0].quorums[0].team, needs)
  self
}

pub fn Example.run(self, today: Str = "2027-01-07") -> CommandResult {
  run_command("- --today {today}", input: json.encode(self))
}

pub fn Example.list_for(self, name: Str, today: Str = "2027-01-07") -> CommandResult {
  run_command(shlex.join(["-", "--for", name, "--today", today]), input: json.encode(self))
}

pub fn prints(lines: Str) -> CommandResult { CommandResult { stdout: "{lines}\n" } }

pub fn refused(message: Str) -> CommandResult {
  CommandResult { exit_code: 1, stderr: "objection-periods: {message}\n" }
}

// Security is Ann, who's free at weekends, and Bob, every day. The outsider Zed announced a listing
// of maps on Monday, January 4, and it needs two days from one of security.
pub fn listing() -> Example {
  Example {
    reviewers: [
      ReviewerEntry { name: "ann", teams: ["security"], free_days: weekends },
      ReviewerEntry { name: "bob", teams: ["security"], free_days: every_day },
    ],
    kinds: [KindEntry { name: "listing", quorums: [quorum("security", needs: "1")] }],
    proposals: [ProposalEntry { kind: "listing" }],
  }
}

pub fn accepted_on_bobs_silence() -> CommandResult {
  prints("""
    1 (listing of maps): accepted
      earliest closing date: 2027-01-07
      security: 1 counted, 1 needed
        counted: bob
    """)
}

// That listing, except that Ann is in design and follows maps, and followers get a wait of 14 days.
pub fn followed_listing() -> Example {
  var catalog = Example { ..listing(), teams: ["design", "security"] }
  catalog.reviewer("ann").teams = ["design"]
  catalog.reviewer("ann").follows = ["maps"]
  catalog.kinds[0].follower_wait = 14
  catalog
}

// The followed listing, where Ann is away for the three weekends after the announcement.
pub fn follower_away() -> Example {
  var catalog = followed_listing()
  catalog.reviewer("ann").absences = [AbsenceEntry { from: "2027-01-08", to: "2027-01-24" }]
  catalog
}

// Core is Ann, who's free at weekends, and Bob, on Tuesdays and Wednesdays. The outsider Zed
// announced a removal of maps on Monday, January 4, and it needs two days from all of core.
pub fn removal() -> Example {
  Example {
    reviewers: [
      ReviewerEntry { name: "ann", teams: ["core"], free_days: weekends },
      ReviewerEntry { name: "bob", teams: ["core"], free_days: ["tue", "wed"] },
    ],
    kinds: [KindEntry { name: "removal", quorums: [quorum("core", needs: `"all"`)] }],
    proposals: [ProposalEntry { kind: "removal" }],
  }
}

pub fn open_until_anns_turn() -> CommandResult {
  prints("""
    1 (removal of maps): open
      earliest closing date: 2027-01-11
      core: 1 counted, 2 needed (all)
        counted: bob
        awaited: ann (0 of 2 days, counts from 2027-01-11)
    """)
}

// The first three lines of the report on a removal.
pub fn removal_heading(status: Str, closes: Str, core: Str) -> Text {
  "1 (removal of maps): {status}\n  earliest closing date: {closes}\n  core: {core}\n"
}

// That removal, except that Bob is free every day, Cy is in core too and is free on Wednesdays, and
// Dee, of design, is free on Fridays.
pub fn larger_removal() -> Example {
  var catalog = Example { ..removal(), teams: ["core", "design"] }
  catalog.reviewer("bob").free_days = every_day
  catalog.reviewers += [
    ReviewerEntry { name: "cy", teams: ["core"], free_days: ["wed"] },
    ReviewerEntry { name: "dee", teams: ["design"], free_days: ["fri"] },
  ]
  catalog.kinds[0].follower_wait = some(none)  // A null is no wait.
  catalog
}
