// How many of a team a quorum needs, and how that's saved.
import bytes { Bytes }
import csv { Csv }
import format { Levels, Reader, Writer }
import json { Json }

pub type Headcount = Int where it >= 1

// Callers write a plain number for this, which a variant wouldn't take. An optional would, but
// would take a failed conversion too. So the whole team is one more value, which no Int can reach.
pub type Needs = i128 where 1 <= it <= Int.max_value() or it == whole_team

pub const whole_team: i128 = i128.max_value()

// A file has to say "all", so that a `needs` that's null or left out isn't taken for it.
type NeedsEntry = number(Headcount) | word(All)
type All = Text where it == "all", "must be a whole number or \"all\""

NeedsEntry is Json { tag = :untagged }

pub Needs is Json {
  fn put_to(self, edit out: json.Out, _: Levels) { put_number_or_all(self, edit out) }

  fn get_from<I: Reader of json.In>(edit input: I, depth: Levels) -> Needs? {
    match try NeedsEntry.get_from(edit input, depth) {
      :number(number) => number
      :word(_) => whole_team
    }
  }
}

// A cell is read as CSV reads any number, such as 2.0, so a whole team doesn't read back.
pub Needs is Csv {
  fn put_to(self, edit out: csv.Out, _: Levels) { put_number_or_all(self, edit out) }

  fn get_from<I: Reader of csv.In>(edit input: I, depth: Levels) -> Needs? {
    try Csv.get_from<Headcount>(edit input, depth)
  }
}

fn put_number_or_all(needs: Needs, edit out: any Writer) {
  if needs == whole_team { out.put_text("all") } else { out.put_int(Int(needs)) }
}

// These are just an i128's bytes, which are an Int's for a number. Without this line, `stet accept`
// wouldn't let a caller who has saved `needs` as an Int keep that data.
pub Needs is Bytes {
  fn put_to(self, edit out: bytes.Out, depth: Levels) {
    Bytes<For>.put_to(i128(self), edit out, depth)
  }

  fn get_from<I: Reader of bytes.In>(edit input: I, depth: Levels) -> Needs? {
    Needs.of(try Bytes<For>.get_from<i128>(edit input, depth))
  }
}
