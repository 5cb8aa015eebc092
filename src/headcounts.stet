// A quorum, how many of its team it needs, and how that's saved.
// Don't rename this file or move `Needs`. Stet would then refuse to compile a caller who has saved
// a quorum, until they'd confirmed that their data still reads.
import bytes { Bytes }
import csv { Csv }
import format { Levels, Reader, Writer }
import json { Json }
import ./names { Name }
import ./proposals { Proposal }
import ./reviewers { Reviewer, Roster }

pub type Headcount = Int where it >= 1

// Callers write a plain number for this, which a variant wouldn't take. An optional would, but
// would take a failed conversion too. So the whole team is one more value, which no Int can reach.
pub type Needs = i128 where 1 <= it <= Int.max_value() or it == whole_team

pub const whole_team: i128 = i128.max_value()

pub data Quorum { team: Name, needs: Needs }

// Asks for every member of the team who can count toward the proposal.
pub fn Quorum.all_of(team: Name) -> Quorum { Quorum { team, needs: whole_team } }

// Returns the fixed number that it needs, or none if it asks for the whole team.
pub fn Quorum.number(self) -> Headcount? {
  if @needs == whole_team { none } else { Int(@needs) }
}

// Returns how many of the team this proposal needs.
pub fn number_needed(roster: Roster, quorum: Quorum, proposal: Proposal) -> Headcount {
  claim result == needed(roster, quorum, proposal)

  if quorum.number() is some(number) { return number }
  members =
    roster.reviewers.count(each => each.teams.has(quorum.team) and each.exclusion(proposal) is none)

  // A team in which nobody can count stalls the proposal, which could otherwise be accepted unseen.
  max(members, 1)
}

// The number of the team's members who can count toward the proposal.
spec fn team_size(reviewers: [Reviewer], team: Name, proposal: Proposal) -> Int {
  reviewers.count(reviewer => reviewer.teams.has(team) and reviewer.is_impartial(proposal))
}

// This compares with `whole_team` on purpose. The code calls `Quorum.number`, and if this did too,
// a slip there would change both, and the proofs would still pass.
pub spec fn needed(roster: Roster, quorum: Quorum, proposal: Proposal) -> Int {
  if quorum.needs != whole_team { return Int(quorum.needs) }
  max(team_size(roster.reviewers, quorum.team, proposal), 1)
}

// A file has to say "all", so that a `needs` that's null or left out isn't taken for it.
type NeedsEntry = number(Headcount) | word(All)
type All = Text where it == "all", "must be a whole number or \"all\""

NeedsEntry is Json { tag = :untagged }

pub Needs is Json {
  fn put_to(self, edit out: json.Out, _: Levels) { put_number_or_all(self, edit out) }

  fn get_from<I: Reader of json.In>(edit input: I, depth: Levels) -> Needs? {
    match try NeedsEntry.get_from(edit input, depth) {
      :number(number) => number
      :word(_) => whole_team
    }
  }
}

// A cell is read as CSV reads any number, such as 2.0, so a whole team doesn't read back.
pub Needs is Csv {
  fn put_to(self, edit out: csv.Out, _: Levels) { put_number_or_all(self, edit out) }

  fn get_from<I: Reader of csv.In>(edit input: I, depth: Levels) -> Needs? {
    try Csv.get_from<Headcount>(edit input, depth)
  }
}

fn put_number_or_all(needs: Needs, edit out: any Writer) {
  if needs == whole_team { out.put_text("all") } else { out.put_int(Int(needs)) }
}

// These are just an i128's bytes, which are an Int's for a number. Without this line, `stet accept`
// wouldn't let a caller who has saved `needs` as an Int keep that data.
pub Needs is Bytes {
  fn put_to(self, edit out: bytes.Out, depth: Levels) {
    Bytes<For>.put_to(i128(self), edit out, depth)
  }

  fn get_from<I: Reader of bytes.In>(edit input: I, depth: Levels) -> Needs? {
    Needs.of(try Bytes<For>.get_from<i128>(edit input, depth))
  }
}
