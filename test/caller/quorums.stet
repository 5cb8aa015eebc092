// What a caller does with quorums. package.sh also runs this in a project of its own.
import bytes { Bytes }
import codec
import csv { Csv }
import format { Flat }
import json { Json }
import objection_periods { Docket, Headcount, Name, Policy, Proposal, Quorum }
import time { Date }

data SavedQuorum is Bytes { quorum: Quorum }
data SavedPolicy is Bytes { policy: Policy }
data SavedDocket is Bytes { docket: Docket }
data Row is Csv, Json { quorum: Flat<Quorum> }

// A quorum that's given as a number has to be written as these are, which can hold any number.
data Numbered is Csv, Json { team: Name, needs: Int }
data SavedNumbered is Bytes { quorum: Numbered }

fn name(text: Str) -> Name { Name.of(text) else panic("that's a name") }
fn two_of_core() -> Quorum { Quorum { team: name("core"), needs: 2 } }
fn all_of_core() -> Quorum { Quorum.all_of(name("core")) }

fn with_one_of_design(quorum: Quorum) -> Policy {
  Policy { available_days: 2, quorums: [quorum, Quorum { team: name("design"), needs: 1 }] }
}

fn removal(policy: Policy) -> Docket {
  announced = Date.parse("2027-01-04") else panic("that's a date")
  proposal = Proposal { app: name("maps"), authors: [name("zed")], announced }
  Docket { id: name("1"), kind: name("removal"), policy, proposal }
}

fn quorums_in(row: Str) -> List<Quorum> {
  csv.decode<Row>("team,needs\n{row}\n", ',').map(each => each.quorum.value)
}

test "a quorum needs the number that it's last given, even if it was for a whole team" (
  needs: Headcount,
) {
  var quorum = all_of_core()
  expect quorum.number() is none
  expect Quorum { ..quorum, needs }.number() == needs

  quorum.needs = needs
  expect quorum == Quorum { team: name("core"), needs }
}

test "a quorum, a policy and a docket read back from bytes" {
  quorum = each(two_of_core(), all_of_core())
  policy = with_one_of_design(quorum)
  docket = removal(policy)
  expect bytes.try_decode<SavedQuorum>(bytes.encode(SavedQuorum { quorum }))?.quorum == quorum
  expect bytes.try_decode<SavedPolicy>(bytes.encode(SavedPolicy { policy }))?.policy == policy
  expect bytes.try_decode<SavedDocket>(bytes.encode(SavedDocket { docket }))?.docket == docket
}

test "bytes from before whole teams still read" {
  // The library wrote these at c776b9c.
  quorum = codec.from_hex("81a98482834cf1df0244636f7265") else panic("that's hex")
  policy = codec.from_hex("81bf348350209baa6ed9a202834cf1df0244636f7265014664657369676e02e0")
    else panic("that's hex")
  expect bytes.try_decode<SavedQuorum>(quorum)?.quorum == two_of_core()
  expect bytes.try_decode<SavedPolicy>(policy)?.policy == with_one_of_design(two_of_core())
}

test "bytes that were saved for a whole team still read" {
  // The library wrote these at d328b3b.
  saved = codec.from_hex("81a98482834cf1df621fffffffffffffff7f1fffffffffffffffff44636f7265")
    else panic("that's hex")
  expect bytes.try_decode<SavedQuorum>(saved)?.quorum == all_of_core()
}

test "a quorum is read from CSV if it needs a number that's at least 1" {
  expect quorums_in(each("core,2", "core, 2 ", "core,2.0")) == [two_of_core()]
  expect quorums_in(each("core,0", "core,most", "core,")) fails csv.RecordError {
    column: "needs",
    ..,
  }
}

test "a policy's JSON has a number or \"all\", and reads back" {
  policy = with_one_of_design(all_of_core())
  saved =
    `{"available_days":2,"quorums":[{"team":"core","needs":"all"},{"team":"design","needs":1}]}`
  expect json.encode(policy) == saved
  expect json.decode<Policy>(saved) == policy
}

fn as_csv<T: Csv>(record: T) -> Text {
  var sheet = csv.Writer.for_programs(',')
  sheet.write_header<T>()
  sheet.write_record(record)
  sheet.take_text()
}

fn quorum_in_csv(text: Str) -> Quorum? {
  rows = csv.decode<Row>(text, ',') catch csv.RecordError(_) { return none }
  rows[0].quorum.value
}

test "in every format, a number is written plainly, and reads as itself unless it's below 1" (
  drawn: Int,
) {
  needs = each(drawn, Int.min_value(), -1, 0, 1, Int.max_value())
  numbered = Numbered { team: name("core"), needs }
  saved = bytes.encode(SavedNumbered { quorum: numbered })
  expected: Quorum? = if needs >= 1 { Quorum { team: name("core"), needs } } else { none }

  expect bytes.try_decode<SavedQuorum>(saved)?.quorum == expected
  expect json.try_decode<Row>(json.encode(numbered))?.quorum.value == expected
  expect quorum_in_csv(as_csv(numbered)) == expected

  quorum = expected else return
  expect bytes.encode(SavedQuorum { quorum }) == saved
  expect json.encode(Row { quorum: Flat(quorum) }) == json.encode(numbered)
  expect as_csv(Row { quorum: Flat(quorum) }) == as_csv(numbered)
}

test "a whole team reads back from a row of JSON, and is refused in CSV" {
  row = Row { quorum: Flat(all_of_core()) }
  expect json.try_decode<Row>(json.encode(row)) == row
  expect as_csv(row) == "team,needs\r\ncore,all\r\n"
  expect quorum_in_csv(as_csv(row)) is none
}
