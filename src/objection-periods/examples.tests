// Catalog files for the command's tests. A test takes one of the examples below, and changes the
// fields that it's about. These records are apart from the library's, so they can hold mistakes.
import json { Json, RawJson }

// A none is left out of the file, and a some(none) is written as null.
pub data Example is Json {
  reviewers: List<ReviewerEntry>,
  kinds: List<KindEntry>,
  proposals: List<ProposalEntry>,
  outsiders: List<Text> = ["zed"],
  apps: List<Text>? = none,
  teams: List<Text>?? = none,
}

pub data ReviewerEntry {
  name: Text,
  teams: List<Text>,
  free_days: List<Text>,
  absences: List<AbsenceEntry> = [],
  conflicts: List<Text> = [],
  joined: Text?? = none,
  follows: List<Text> = [],
}

pub data AbsenceEntry { from: Text, to: Text }

pub data KindEntry {
  name: Text,
  available_days: Int = 2,
  quorums: List<QuorumEntry>,
  follower_wait: Int?? = none,
}

pub data QuorumEntry { team: Text, needs: RawJson }

pub data ProposalEntry {
  id: Text = "1",
  kind: Text,
  app: Text = "maps",
  authors: List<Text> = ["zed"],
  announced: Text = "2027-01-04",  // a Monday
  responses: List<Remark> = [],
  objections: List<Remark> = [],
}

// A response or an objection.
pub data Remark { by: Text, on: Text }

pub const every_day: List<Text> = ["mon", "tue", "wed", "thu", "fri", "sat", "sun"]
const weekends: List<Text> = ["sat", "sun"]

// `needs` is JSON, so that a test can give it a value of any type.
pub fn quorum(team: Str, needs: Str) -> QuorumEntry {
  QuorumEntry { team, needs: RawJson.read_json(needs) else panic("a test's needs is JSON") }
}

pub fn Example.reviewer(self, name: Str) -> edit ReviewerEntry {
  @reviewers.first_where(each => each.name == name) else panic("the example has that reviewer")
}

// Returns a copy whose first quorum has that JSON as its `needs`.
pub fn Example.needing(take self, needs: Str) -> Example {
  @kinds[0].quorums[0] = quorum(@kinds[0].quorums[0].team, needs)
  self
}

// Security is Ann, who's free at weekends, and Bob, every day. The outsider Zed announced a listing
// of maps on Monday, January 4, and it needs two days from one of security.
pub fn listing() -> Example {
  Example {
    reviewers: [
      ReviewerEntry { name: "ann", teams: ["security"], free_days: weekends },
      ReviewerEntry { name: "bob", teams: ["security"], free_days: every_day },
    ],
    kinds: [KindEntry { name: "listing", quorums: [quorum("security", needs: "1")] }],
    proposals: [ProposalEntry { kind: "listing" }],
  }
}

// That listing, except that Ann is in design and follows maps, and followers get a wait of 14 days.
pub fn followed_listing() -> Example {
  var catalog = Example { ..listing(), teams: ["design", "security"] }
  catalog.reviewer("ann").teams = ["design"]
  catalog.reviewer("ann").follows = ["maps"]
  catalog.kinds[0].follower_wait = 14
  catalog
}

// Core is Ann, who's free at weekends, and Bob, on Tuesdays and Wednesdays. The outsider Zed
// announced a removal of maps on Monday, January 4, and it needs two days from all of core.
pub fn removal() -> Example {
  Example {
    reviewers: [
      ReviewerEntry { name: "ann", teams: ["core"], free_days: weekends },
      ReviewerEntry { name: "bob", teams: ["core"], free_days: ["tue", "wed"] },
    ],
    kinds: [KindEntry { name: "removal", quorums: [quorum("core", needs: `"all"`)] }],
    proposals: [ProposalEntry { kind: "removal" }],
  }
}

// That removal, except that Bob is free every day, Cy is in core too and is free on Wednesdays, and
// Dee, of design, is free on Fridays.
pub fn larger_removal() -> Example {
  var catalog = Example { ..removal(), teams: ["core", "design"] }
  catalog.reviewer("bob").free_days = every_day
  catalog.reviewers += [
    ReviewerEntry { name: "cy", teams: ["core"], free_days: ["wed"] },
    ReviewerEntry { name: "dee", teams: ["design"], free_days: ["fri"] },
  ]
  catalog.kinds[0].follower_wait = some(none)  // A null is no wait.
  catalog
}
