import ./headcounts { whole_team }
import ./helpers { away, january, name, policy, proposal_by }
import ./proposals { Objection, Response }

const bob = `{"name": "Bob", "teams": ["legal"], "free_days": ["sat"], "conflicts": ["chess"],`
  + ` "absences": [{"from": "2027-01-05", "to": "2027-01-09"}], "joined": "2027-01-02"}`

const listing =
  `{"name": "listing", "available_days": 3, "quorums": [{"team": "legal", "needs": 1}]}`

const add_maps = `{"id": "p1", "kind": "Listing", "app": "maps", "authors": ["ann"],`
  + ` "announced": "2027-01-04", "responses": [{"by": "bob", "on": "2027-01-06"}],`
  + ` "objections": [{"by": "cy", "on": "2027-01-07", "withdrawn": "2027-01-08"}]}`

const apps = `, "apps": ["chess", "maps"]`

fn valid() -> Text {
  "\{\"reviewers\": [{bob}], \"kinds\": [{listing}], \"proposals\": [{add_maps}],"
    + " \"outsiders\": [\"ann\"]{apps}}"
}

// The part has to be there just once, so that a test changes only what it says.
fn changed(source: Str, part: Str, replacement: Str) -> Text {
  expect source.count(part) == 1
  source.replace(part, replacement)
}

// Returns the message that the file is refused with, or none if it's read.
fn refusal_of(source: Text) -> Text? {
  _ = Catalog.from_json(source) catch e { return e.message }
  none
}

// The same for the valid file, once a part of it has been replaced.
fn refusal(part: Str, replacement: Str) -> Text? { refusal_of(changed(valid(), part, replacement)) }

// The same again, with this JSON as the quorum's `needs`.
fn refusal_of_needs(needs: Str) -> Text? { refusal(`"needs": 1`, "\"needs\": {needs}") }

test "every field is read" {
  catalog = Catalog.from_json(valid())
  expect catalog.roster.reviewers == [
    Reviewer {
      name: name("bob"),
      teams: [name("legal")],
      schedule: Schedule { free_days: [:sat], absences: [away(5, 9)] },
      conflicts: [name("chess")],
      joined: january(2),
    },
  ]
  expect catalog.dockets == [
    Docket {
      id: name("p1"),
      kind: name("listing"),
      policy: policy(3, [("legal", 1)]),
      proposal: Proposal {
        ..proposal_by("ann"),
        responses: [Response { by: name("bob"), on: january(6) }],
        objections: [Objection { by: name("cy"), on: january(7), withdrawn: january(8) }],
      },
    },
  ]
}

test "every entry of every list is read, and each proposal gets its own kind" {
  catalog = Catalog.from_json("""
    \{"reviewers": [
      \{"name": "cy", "teams": ["legal", "security"], "free_days": ["sun", "wed"],
       "conflicts": ["chess", "ann"],
       "absences": [\{"from": "2027-01-12", "to": "2027-01-12"},
                    \{"from": "2027-01-05", "to": "2027-01-09"}]},
      \{"name": "bob", "teams": [], "free_days": []}],
     "kinds": [
      {listing},
      \{"name": "removal", "available_days": 5,
       "quorums": [\{"team": "security", "needs": 2}, \{"team": "legal", "needs": 3}]}],
     "proposals": [
      \{"id": "p2", "kind": "removal", "app": "maps", "authors": ["dee", "ann"],
       "announced": "2027-01-04",
       "responses": [\{"by": "cy", "on": "2027-01-09"}, \{"by": "bob", "on": "2027-01-04"}],
       "objections": [\{"by": "cy", "on": "2027-01-04", "withdrawn": "2027-01-04"},
                      \{"by": "bob", "on": "2027-01-06", "withdrawn": null},
                      \{"by": "eve", "on": "2027-01-05"}]},
      \{"id": "p1", "kind": "listing", "app": "maps", "authors": ["ann"],
       "announced": "2027-01-04"}],
     "outsiders": ["ann", "dee"],
     "apps": ["chess", "maps"]}
    """)

  expect catalog.roster.reviewers == [
    Reviewer {
      name: name("cy"),
      teams: [name("legal"), name("security")],
      schedule: Schedule { free_days: [:sun, :wed], absences: [away(12, 12), away(5, 9)] },
      conflicts: [name("chess"), name("ann")],
    },
    Reviewer { name: name("bob"), teams: [], schedule: Schedule { free_days: [] } },
  ]
  expect catalog.dockets == [
    Docket {
      id: name("p2"),
      kind: name("removal"),
      policy: policy(5, [("security", 2), ("legal", 3)]),
      proposal: Proposal {
        ..proposal_by("ann"),
        authors: [name("dee"), name("ann")],
        responses: [
          Response { by: name("cy"), on: january(9) },
          Response { by: name("bob"), on: january(4) },
        ],
        objections: [
          Objection { by: name("cy"), on: january(4), withdrawn: january(4) },
          Objection { by: name("bob"), on: january(6), withdrawn: none },
          Objection { by: name("eve"), on: january(5), withdrawn: none },
        ],
      },
    },
    Docket {
      id: name("p1"),
      kind: name("listing"),
      policy: policy(3, [("legal", 1)]),
      proposal: proposal_by("ann"),
    },
  ]
}

test "names have to be unique, and kinds have to exist" {
  expect refusal(bob, "{bob}, {bob.replace("Bob", "bob ")}") == "reviewer bob is listed twice"
  expect refusal(listing, "{listing}, {listing}") == "kind listing is listed twice"
  expect refusal(add_maps, "{add_maps}, {add_maps}") == "proposal p1 is listed twice"
  expect refusal(`"kind": "Listing"`, `"kind": "removal"`)
    == "proposal p1 has the unknown kind removal"
}

test "a kind can't name a team twice, even if no proposal uses it" {
  removal = `{"name": "removal", "available_days": 3, "quorums": [{"team": "legal", "needs": 1},`
    + ` {"team": "design", "needs": 1}, {"team": "LEGAL", "needs": 2}]}`
  expect refusal(listing, "{listing}, {removal}") == "kind removal names the team legal twice"
}

test "every author has to be a person who's listed" {
  expect refusal(`"authors": ["ann"]`, `"authors": ["ann", "BOB"]`) is none

  // These are Bob with a Cyrillic o, an app, a team, and someone who has only objected.
  author = each("b\u{43e}b", "maps", "legal", "cy")
  expect refusal(`"authors": ["ann"]`, "\"authors\": [\"ann\", \"{author}\"]")
    == "proposal p1 has the unknown author {author}"
}

test "every conflict has to be with a person or an app that's listed" {
  expect refusal(`"conflicts": ["chess"]`, `"conflicts": ["Chess", "Maps", "Ann", "Bob"]`) is none

  conflict = each("ches", "legal", "p1", "cy")
  expect refusal(`"conflicts": ["chess"]`, "\"conflicts\": [\"chess\", \"{conflict}\"]")
    == "reviewer bob has the unknown conflict {conflict}"
}

// The valid file, with this JSON as the apps that Bob follows.
fn with_follows(follows: Str) -> Text {
  changed(valid(), `"joined"`, "\"follows\": {follows}, \"joined\"")
}

test "the apps that a reviewer follows are read, in any spelling and with repeats" {
  source = with_follows(`["maps", "Chess", " MAPS "]`)
  expect Catalog.from_json(source).roster.reviewers[0].follows
    == [name("maps"), name("chess"), name("maps")]
}

test "a reviewer can only follow an app that's listed" {
  // These are a misspelling, an outsider, a reviewer and a team.
  app = each("map", "ann", "bob", "legal")
  expect refusal_of(with_follows("[\"maps\", \"{app}\"]"))
    == "reviewer bob follows the unknown app {app}"
}

test "the apps are those that the proposals name, unless there's a list, even an empty one" {
  expect refusal(apps, each("", `, "apps": null`)) == "reviewer bob has the unknown conflict chess"
  expect refusal(apps, `, "apps": []`) == "proposal p1 has the unknown app maps"
  expect refusal(`"app": "maps"`, `"app": "ann"`) == "proposal p1 has the unknown app ann"
}

test "the lists of outsiders and apps may have any spelling of a name, and repeats" {
  expect refusal(`"outsiders": ["ann"]`, `"outsiders": [" ANN", "ａｎｎ"]`) is none
  expect refusal(apps, `, "apps": ["Maps", "chess ", "MAPS"]`) is none
}

test "each of a reviewer's teams has to be a team, and not just a name that's known" {
  // These are a misspelling, an outsider, a reviewer, an app and a kind.
  team = each("legl", "ann", "bob", "maps", "listing")
  expect refusal(`"teams": ["legal"]`, "\"teams\": [\"legal\", \"{team}\"]")
    == "reviewer bob has the unknown team {team}"
}

test "a misspelled or repeated field can't hide an objection or an absence" {
  expect refusal(`"objections"`, `"objection"`)
    == `"proposals[0]": line 1: objection isn't allowed here. Did you mean objections?`
  expect refusal(`"absences"`, `"absence"`)
    == `"reviewers[0]": line 1: absence isn't allowed here. Did you mean absences?`
  expect refusal(`"withdrawn": "2027-01-08"}]`, `"withdrawn": "2027-01-08"}], "objections": []`)
    == `"proposals[0].objections": appears twice`
}

test "dates have to be real, and in order" {
  expect refusal(`"announced": "2027-01-04"`, `"announced": "2027-02-30"`)
    == `"proposals[0].announced": must be a date, such as 2026-01-02`
  expect refusal(`"to": "2027-01-09"`, `"to": "2027-01-04"`)
    == `"reviewers[0].absences[0]": an absence can't end before it begins`
  expect refusal(`"by": "bob", "on": "2027-01-06"`, `"by": "bob", "on": "2027-01-03"`)
    == `"proposals[0]": a response can't come before the announcement`
  expect refusal(`"by": "cy", "on": "2027-01-07"`, `"by": "cy", "on": "2027-01-03"`)
    == `"proposals[0]": an objection can't come before the announcement`
  expect refusal(`"withdrawn": "2027-01-08"`, `"withdrawn": "2027-01-06"`)
    == `"proposals[0].objections[0]": an objection can't be withdrawn before it's made`
}

test "a proposal needs an author, and a kind has to give someone a chance" {
  expect refusal(`"authors": ["ann"]`, `"authors": []`)
    == `"proposals[0].authors": must name an author`
  expect refusal(`"available_days": 3`, `"available_days": 0`)
    == `"kinds[0].available_days": must be at least 1`
  expect refusal_of_needs("0") == `"kinds[0].quorums[0].needs": must be at least 1`
  expect refusal(`"quorums": [{"team": "legal", "needs": 1}]`, `"quorums": []`)
    == `"kinds[0].quorums": must require a team`
}

test "a quorum may need all of a team, and a policy is written as it's read" {
  quorums = `{"team":"legal","needs":"all"},{"team":"design","needs":2}`
  catalog = Catalog.from_json(changed(valid(), `{"team": "legal", "needs": 1}`, quorums))
  expect catalog.dockets[0].policy == policy(3, [("legal", whole_team), ("design", 2)])
  expect json.encode(catalog.dockets[0].policy) == "\{\"available_days\":3,\"quorums\":[{quorums}]}"
}

test "a quorum that needs any other text is refused, with the one that's allowed" {
  text = each("ALL", "All", " all", "all ", "ａｌｌ", "most", "3", "")
  expect refusal_of_needs("\"{text}\"")
    == `"kinds[0].quorums[0].needs": must be a whole number or "all"`
}

test "a quorum has to say what it needs, once, and nothing else" {
  place = `"kinds[0].quorums[0].needs"`
  expect refusal(`, "needs": 1`, "") == "{place}: is needed"
  expect refusal_of_needs("null") == "{place}: is null"
  expect refusal_of_needs("-1") == "{place}: must be at least 1"
  expect refusal_of_needs("1.5") == "{place}: must be a whole number"
  expect refusal_of_needs(each("true", `["all"]`, `{}`)) is some(message)
    and message.starts_with("{place}: ")
  expect refusal(`"needs": 1`, `"needs": "all", "needs": 1`) == "{place}: appears twice"
  expect refusal(`"needs": 1`, `"needs": 1, "need": "all"`)
    == `"kinds[0].quorums[0]": line 1: need isn't allowed here. Did you mean needs?`
}

// The valid file, with this JSON as its kind's `follower_wait`.
fn with_wait(wait: Str) -> Text {
  changed(valid(), `"quorums"`, "\"follower_wait\": {wait}, \"quorums\"")
}

test "a wait for followers is a whole number of days, and null is no wait" {
  expect Catalog.from_json(with_wait("14")).dockets[0].policy.follower_wait == 14
  expect Catalog.from_json(with_wait("null")).dockets[0].policy.follower_wait is none
  expect refusal_of(with_wait(each("0", "-1"))) == `"kinds[0].follower_wait": must be at least 1`
  expect refusal_of(with_wait(each("1.5", `"14"`, "true"))) is some(message)
    and message.starts_with(`"kinds[0].follower_wait": `)
}

test "a damaged file is read or refused, and never panics" (position: u16, new_byte: u8?) {
  var source = valid().into_bytes()
  index = Int(position) % source.size
  if new_byte is some(byte) { source[index] = byte } else { source.truncate(index) }
  _ = Catalog.from_json(source) catch e {
    expect not e.message.is_empty()
    return
  }

  expect new_byte is not none
}
