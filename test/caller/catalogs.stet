// What a caller does with a catalog file. package.sh also runs this in a project of its own.
import objection_periods { Catalog, closing_date }
import time { Date }

// Returns the closing date of a removal that needs two days from core. `needs` is JSON.
fn removal_closes(needs: Text) -> Date? {
  catalog = Catalog.from_json("""
    \{"reviewers": [
      \{"name": "ann", "teams": ["core"], "free_days": ["sat", "sun"]},
      \{"name": "bob", "teams": ["core"], "free_days": ["tue", "wed"]}],
     "kinds": [
      \{"name": "removal", "available_days": 2, "quorums": [\{"team": "core", "needs": {needs}}]}],
     "proposals": [
      \{"id": "1", "kind": "removal", "app": "maps", "authors": ["zed"], "announced": "2027-01-04"}],
     "outsiders": ["zed"]}
    """)

  docket = catalog.dockets[0]
  closing_date(catalog.roster, docket.policy, docket.proposal)
}

test "a proposal from a file has a closing date, unless its team is too small" {
  expect removal_closes(needs: `"all"`) is some(closes) and "{closes}" == "2027-01-11"
  expect removal_closes(needs: "3") is none
}
