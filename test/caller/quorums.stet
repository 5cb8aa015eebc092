// What a caller does with quorums. package.sh also runs this in a project of its own.
import bytes { Bytes }
import codec
import csv { Csv }
import format { Flat }
import json
import objection_periods { Docket, Name, Policy, Proposal, Quorum }
import time { Date }

data SavedQuorum is Bytes { quorum: Quorum }
data SavedPolicy is Bytes { policy: Policy }
data SavedDocket is Bytes { docket: Docket }
data Row is Csv { quorum: Flat<Quorum> }

fn name(text: Str) -> Name { Name.of(text) else panic("that's a name") }
fn two_of_core() -> Quorum { Quorum { team: name("core"), needs: 2 } }
fn all_of_core() -> Quorum { Quorum.all_of(name("core")) }

fn with_one_of_design(quorum: Quorum) -> Policy {
  Policy { available_days: 2, quorums: [quorum, Quorum { team: name("design"), needs: 1 }] }
}

fn removal(policy: Policy) -> Docket {
  announced = Date.parse("2027-01-04") else panic("that's a date")
  proposal = Proposal { app: name("maps"), authors: [name("zed")], announced }
  Docket { id: name("1"), kind: name("removal"), policy, proposal }
}

fn quorums_in(row: Str) -> List<Quorum> {
  csv.decode<Row>("team,needs\n{row}\n", ',').map(each => each.quorum.value)
}

test "a quorum, a policy and a docket read back from bytes" {
  quorum = each(two_of_core(), all_of_core())
  policy = with_one_of_design(quorum)
  docket = removal(policy)
  expect bytes.try_decode<SavedQuorum>(bytes.encode(SavedQuorum { quorum }))?.quorum == quorum
  expect bytes.try_decode<SavedPolicy>(bytes.encode(SavedPolicy { policy }))?.policy == policy
  expect bytes.try_decode<SavedDocket>(bytes.encode(SavedDocket { docket }))?.docket == docket
}

test "bytes from before whole teams still read" {
  // The library wrote these at c776b9c.
  quorum = codec.from_hex("81a98482834cf1df0244636f7265") else panic("that's hex")
  policy = codec.from_hex("81bf348350209baa6ed9a202834cf1df0244636f7265014664657369676e02e0") else panic("that's hex")
  expect bytes.try_decode<SavedQuorum>(quorum)?.quorum == two_of_core()
  expect bytes.try_decode<SavedPolicy>(policy)?.policy == with_one_of_design(two_of_core())
}

test "a quorum is read from CSV if it needs a number that's at least 1" {
  expect quorums_in("core,2") == [two_of_core()]
  expect quorums_in(each("core,0", "core,most", "core,")) fails csv.RecordError { column: "needs", .. }
}

test "a policy's JSON has a number or \"all\", and reads back" {
  policy = with_one_of_design(all_of_core())
  saved = `{"available_days":2,"quorums":[{"team":"core","needs":"all"},{"team":"design","needs":1}]}`
  expect json.encode(policy) == saved
  expect json.decode<Policy>(saved) == policy
}
