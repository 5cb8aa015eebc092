// Reads the maintainers' file of reviewers, kinds and proposals.
import format { Flat }
import json { Json }
import time { Date }
import ./availability { Schedule }
import ./names { Name }
import ./policies { Policy }
import ./proposals { Proposal }
import ./reviewers { Reviewer, Roster }

// A proposal, with the policy of its kind.
pub data Docket { id: Name, kind: Name, policy: Policy, proposal: Proposal }
pub data Catalog { roster: Roster, dockets: List<Docket> }

pub data InvalidCatalog { message: Text }

data CatalogFile {
  reviewers: List<ReviewerEntry>,
  kinds: List<KindEntry>,
  proposals: List<ProposalEntry>,
  outsiders: List<Name> = [],
  apps: List<Name>?,   // If it's left out, the apps are those that the proposals name.
  teams: List<Name>?,  // If it's left out, the teams are those that the kinds name.
}

data ReviewerEntry {
  name: Name,
  teams: List<Name>,
  conflicts: List<Name> = [],
  joined: Date?,
  follows: List<Name> = [],
  schedule: Flat<Schedule>,
}

data KindEntry { name: Name, policy: Flat<Policy> }
data ProposalEntry { id: Name, kind: Name, proposal: Flat<Proposal> }

CatalogFile is Json

pub fn Catalog.from_json(source: [u8]) -> Catalog fails InvalidCatalog {
  claim if succeeds {
    any json.decode_strict<CatalogFile>(decoded) returned file {
      decoded == source and result == catalog_in(file)
    }
  }

  claim if fails {
    json.decode_strict<CatalogFile> failed _ or catalog_in failed _
  }

  // Unknown fields are refused, since a misspelled "objections" would otherwise be silence.
  file = json.decode_strict<CatalogFile>(source) catch e { fail InvalidCatalog { message: "{e}" } }
  catalog_in(file)
}

fn catalog_in(file: CatalogFile) -> Catalog {
  // A file is refused exactly when a name is listed twice, is used and isn't listed, or is a
  // conflict with two meanings.
  claim succeeds
    == (file.has_no_repeats()
      and file.uses_only_known_kinds()
      and file.uses_only_known_and_unambiguous_names()
      and file.uses_only_known_teams())

  // Nothing in the file is lost or changed, and each proposal gets the policy of its own kind.
  claim if succeeds {
    result.roster.reviewers.size == file.reviewers.size
      and every i, entry in file.reviewers { entry.is_read_as(result.roster.reviewers[i]) }
  }

  claim if succeeds {
    result.dockets.size == file.proposals.size
      and every i, entry in file.proposals { entry.is_read_as(result.dockets[i], file.kinds) }
  }

  // No one conflict rules a reviewer out both of an app's proposals and of an author's.
  claim if succeeds {
    every reviewer in result.roster.reviewers {
      every conflict in reviewer.conflicts {
        (every docket in result.dockets { docket.proposal.app != conflict })
          or every docket in result.dockets { not docket.proposal.authors.has(conflict) }
      }
    }
  }

  // If a file has several mistakes, this order decides which one is reported.
  refuse_repeats(file)
  refuse_unknown_kinds(file)
  refuse_unknown_or_ambiguous_names(file)
  refuse_unknown_teams(file)
  Catalog { roster: roster_in(file), dockets: dockets_in(file) }
}

fn roster_in(file: CatalogFile) -> Roster {
  proved require file.has_no_repeats()
  claim never panics

  reviewers = file.reviewers.map(entry => Reviewer {
    name: entry.name,
    teams: entry.teams,
    schedule: entry.schedule.value,
    conflicts: entry.conflicts,
    joined: entry.joined,
    follows: entry.follows,
  })

  Roster(reviewers) catch _ { never }
}

fn dockets_in(file: CatalogFile) -> List<Docket> {
  proved require file.uses_only_known_kinds()
  claim never panics

  file.proposals.map(entry => {
    kind = file.kinds.first_where(each => each.name == entry.kind) else never
    Docket {
      id: entry.id,
      kind: kind.name,
      policy: kind.policy.value,
      proposal: entry.proposal.value,
    }
  })
}

fn refuse_repeats(file: CatalogFile) {
  claim succeeds == file.has_no_repeats()

  if names.find_repeated(file.reviewers.map(entry => entry.name)) is some(name) {
    fail listed_twice("reviewer", name)
  }

  if names.find_repeated(file.kinds.map(kind => kind.name)) is some(name) {
    fail listed_twice("kind", name)
  }

  if names.find_repeated(file.proposals.map(proposal => proposal.id)) is some(id) {
    fail listed_twice("proposal", id)
  }

  // One person could complete both of the quorums, where two people were probably meant.
  for kind in file.kinds {
    if names.find_repeated(kind.policy.value.quorums.map(quorum => quorum.team)) is some(team) {
      fail InvalidCatalog { message: "kind {kind.name} names the team {team} twice" }
    }
  }
}

fn refuse_unknown_kinds(file: CatalogFile) {
  claim succeeds == file.uses_only_known_kinds()

  kinds = known_kinds(file)
  for entry in file.proposals {
    if not kinds.has(entry.kind) { fail unknown("proposal", entry.id, "kind", entry.kind) }
  }
}

// Refuses a person or an app that's unknown, and a conflict that names both a person and an app. A
// misspelled author or conflict would rule nobody out, and a follower of a misspelled app would
// never be waited for. Responses and objections aren't checked, since anyone may make one.
fn refuse_unknown_or_ambiguous_names(file: CatalogFile) {
  claim succeeds == file.uses_only_known_and_unambiguous_names()

  people = known_people(file)
  apps = known_apps(file)
  for entry in file.proposals {
    proposal = entry.proposal.value
    if not apps.has(proposal.app) { fail unknown("proposal", entry.id, "app", proposal.app) }
    for author in proposal.authors {
      if not people.has(author) { fail unknown("proposal", entry.id, "author", author) }
    }
  }

  for entry in file.reviewers {
    for conflict in entry.conflicts {
      if not people.has(conflict) and not apps.has(conflict) {
        fail unknown("reviewer", entry.name, "conflict", conflict)
      }

      // It would rule the reviewer out of the namesake's proposals too.
      if people.has(conflict) and apps.has(conflict) {
        fail InvalidCatalog {
          message: "reviewer {entry.name} has the conflict {conflict}, "
            + "which is both a person and an app",
        }
      }
    }

    for app in entry.follows {
      if not apps.has(app) {
        fail InvalidCatalog { message: "reviewer {entry.name} follows the unknown app {app}" }
      }
    }
  }
}

// A member whose team is misspelled would never be waited for.
fn refuse_unknown_teams(file: CatalogFile) {
  claim succeeds == file.uses_only_known_teams()

  teams = known_teams(file)
  for kind in file.kinds {
    for quorum in kind.policy.value.quorums {
      if not teams.has(quorum.team) { fail unknown("kind", kind.name, "team", quorum.team) }
    }
  }

  for entry in file.reviewers {
    for team in entry.teams {
      if not teams.has(team) { fail unknown("reviewer", entry.name, "team", team) }
    }
  }
}

fn known_kinds(file: CatalogFile) -> Set<Name> {
  claim every name: Name { result.has(name) == file.has_kind(name) }

  Set.of(file.kinds.map(kind => kind.name))
}

fn known_people(file: CatalogFile) -> Set<Name> {
  claim every name: Name { result.has(name) == file.has_person(name) }

  Set.of(file.reviewers.map(entry => entry.name) + file.outsiders)
}

fn known_apps(file: CatalogFile) -> Set<Name> {
  claim every name: Name { result.has(name) == file.has_app(name) }

  Set.of(file.apps else file.proposals.map(entry => entry.proposal.value.app))
}

fn known_teams(file: CatalogFile) -> Set<Name> {
  claim every name: Name { result.has(name) == file.has_team(name) }

  if file.teams is some(listed) { return Set.of(listed) }
  var teams = Set<Name>()
  for kind in file.kinds {
    for quorum in kind.policy.value.quorums { teams.add(quorum.team) }
  }

  teams
}

fn unknown(what: Str, owner: Name, field: Str, name: Name) -> InvalidCatalog {
  InvalidCatalog { message: "{what} {owner} has the unknown {field} {name}" }
}

fn listed_twice(what: Str, name: Name) -> InvalidCatalog {
  InvalidCatalog { message: "{what} {name} is listed twice" }
}

spec fn are_different(listed: [Name]) -> Bool {
  every i, name in listed {
    every j in 0..i { listed[j] != name }
  }
}

// Whether no reviewer, kind or proposal is listed twice, and no kind names a team twice.
spec fn CatalogFile.has_no_repeats(self) -> Bool {
  are_different(@reviewers.map(entry => entry.name))
    and are_different(@kinds.map(entry => entry.name))
    and are_different(@proposals.map(entry => entry.id))
    and every kind in @kinds {
      are_different(kind.policy.value.quorums.map(quorum => quorum.team))
    }
}

spec fn CatalogFile.has_kind(self, name: Name) -> Bool {
  any kind in @kinds { kind.name == name }
}

spec fn CatalogFile.uses_only_known_kinds(self) -> Bool {
  every entry in @proposals { @has_kind(entry.kind) }
}

spec fn CatalogFile.has_person(self, name: Name) -> Bool {
  @outsiders.has(name) or any entry in @reviewers { entry.name == name }
}

spec fn CatalogFile.has_app(self, name: Name) -> Bool {
  if @apps is some(listed) { return listed.has(name) }
  any entry in @proposals { entry.proposal.value.app == name }
}

// Whether each person and app is known, and each conflict is with a person or an app, but not both.
spec fn CatalogFile.uses_only_known_and_unambiguous_names(self) -> Bool {
  (every entry in @proposals {
    @has_app(entry.proposal.value.app)
      and every author in entry.proposal.value.authors { @has_person(author) }
  })
    and every entry in @reviewers {
      every conflict in entry.conflicts { @has_person(conflict) != @has_app(conflict) }
        and every app in entry.follows { @has_app(app) }
    }
}

spec fn CatalogFile.has_team(self, name: Name) -> Bool {
  if @teams is some(listed) { return listed.has(name) }
  any kind in @kinds {
    any quorum in kind.policy.value.quorums { quorum.team == name }
  }
}

spec fn CatalogFile.uses_only_known_teams(self) -> Bool {
  (every kind in @kinds {
    every quorum in kind.policy.value.quorums { @has_team(quorum.team) }
  })
    and every entry in @reviewers {
      every team in entry.teams { @has_team(team) }
    }
}

spec fn ReviewerEntry.is_read_as(self, reviewer: Reviewer) -> Bool {
  reviewer.name == @name
    and reviewer.teams == @teams
    and reviewer.conflicts == @conflicts
    and reviewer.joined == @joined
    and reviewer.follows == @follows
    and reviewer.schedule == @schedule.value
}

spec fn ProposalEntry.is_read_as(self, docket: Docket, kinds: [KindEntry]) -> Bool {
  docket.id == @id
    and docket.kind == @kind
    and docket.proposal == @proposal.value
    and any kind in kinds { kind.name == @kind and docket.policy == kind.policy.value }
}
