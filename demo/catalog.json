{
  "reviewers": [
    {"name": "ann", "teams": ["security"], "free_days": ["mon", "tue", "wed", "thu", "fri"]},
    {"name": "bob", "teams": ["security"], "free_days": ["sat", "sun"]},
    {"name": "cy", "teams": ["security", "licensing"], "free_days": ["tue", "thu"],
     "absences": [{"from": "2027-01-06", "to": "2027-01-17"}]},
    {"name": "dee", "teams": ["licensing"], "free_days": ["mon", "wed", "fri"],
     "conflicts": ["chess"]}
  ],
  "kinds": [
    {"name": "listing", "available_days": 2, "quorums": [{"team": "security", "needs": 1}]},
    {"name": "removal", "available_days": 3,
     "quorums": [{"team": "security", "needs": 2}, {"team": "licensing", "needs": 1}]}
  ],
  "proposals": [
    {"id": "101", "kind": "listing", "app": "maps", "authors": ["zed"], "announced": "2027-01-04"},
    {"id": "102", "kind": "removal", "app": "chess", "authors": ["ann"], "announced": "2027-01-04",
     "responses": [{"by": "bob", "on": "2027-01-06"}]},
    {"id": "103", "kind": "listing", "app": "torch", "authors": ["zed"], "announced": "2027-01-05",
     "objections": [{"by": "dee", "on": "2027-01-06"}]}
  ],
  "outsiders": ["zed"],
  "apps": ["chess", "maps", "torch"]
}
