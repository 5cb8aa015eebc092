// Reads the maintainers' file of reviewers, kinds and proposals.
import format { Flat }
import json { Json }
import ./availability { Schedule }
import ./closing { Policy }
import ./names { Name }
import ./proposals { Proposal }
import ./reviewers { Reviewer, Roster }

// A proposal, with the policy of its kind.
pub data Docket { id: Name, kind: Name, policy: Policy, proposal: Proposal }
pub data Catalog { roster: Roster, dockets: List<Docket> }

pub data InvalidCatalog { message: Text }

data CatalogFile {
  reviewers: List<ReviewerEntry>,
  kinds: List<KindEntry>,
  proposals: List<ProposalEntry>,
}

data ReviewerEntry {
  name: Name,
  teams: List<Name>,
  conflicts: List<Name> = [],
  schedule: Flat<Schedule>,
}

data KindEntry { name: Name, policy: Flat<Policy> }
data ProposalEntry { id: Name, kind: Name, proposal: Flat<Proposal> }

CatalogFile is Json

pub fn Catalog.from_json(source: [u8]) -> Catalog {
  // Unknown fields are refused, since a misspelled "objections" would otherwise be silence.
  file = json.decode_strict<CatalogFile>(source) catch e { fail InvalidCatalog { message: "{e}" } }

  roster = Roster(file.reviewers.map(entry => Reviewer {
    name: entry.name,
    teams: entry.teams,
    schedule: entry.schedule.value,
    conflicts: entry.conflicts,
  })) catch e {
    fail listed_twice("reviewer", e.name)
  }

  if names.find_repeated(file.kinds.map(kind => kind.name)) is some(name) {
    fail listed_twice("kind", name)
  }

  if names.find_repeated(file.proposals.map(proposal => proposal.id)) is some(id) {
    fail listed_twice("proposal", id)
  }

  dockets = file.proposals.map(entry => {
    kind = file.kinds.first_where(each => each.name == entry.kind)
      else fail InvalidCatalog { message: "proposal {entry.id} has the unknown kind {entry.kind}" }
    Docket {
      id: entry.id,
      kind: kind.name,
      policy: kind.policy.value,
      proposal: entry.proposal.value,
    }
  })

  Catalog { roster, dockets }
}

fn listed_twice(what: Str, name: Name) -> InvalidCatalog {
  InvalidCatalog { message: "{what} {name} is listed twice" }
}
