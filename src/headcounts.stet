// How many of a team a quorum needs, and how that's saved.
import format { Levels, Reader }
import json { Json }

pub type Headcount = Int where it >= 1

// Callers write a plain number for this, which a variant wouldn't take. An optional would, but
// would take a failed conversion too. So the whole team is one more value, which no Int can reach.
pub type Needs = i128 where 1 <= it <= Int.max_value() or it == whole_team

pub const whole_team: i128 = i128.max_value()

// A file has to say "all", so that a `needs` that's null or left out isn't taken for it.
type NeedsEntry = number(Headcount) | word(All)
type All = Text where it == "all", "must be a whole number or \"all\""

NeedsEntry is Json { tag = :untagged }

pub Needs is Json {
  fn put_to(self, edit out: json.Out, _: Levels) {
    if self == whole_team { out.put_text("all") } else { out.put_int(Int(self)) }
  }

  fn get_from<I: Reader of json.In>(edit input: I, depth: Levels) -> Needs? {
    match try NeedsEntry.get_from(edit input, depth) {
      :number(number) => number
      :word(_) => whole_team
    }
  }
}
