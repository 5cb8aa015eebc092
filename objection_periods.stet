// Decides when a catalog proposal has been open long enough for silence to mean consent.
// This is all that other projects see. The code and its proofs are in src/.

pub module

import time { Date }
import ./src/availability
import ./src/catalog
import ./src/closing
import ./src/decision
import ./src/followers
import ./src/headcounts
import ./src/names
import ./src/policies
import ./src/progress
import ./src/proposals
import ./src/reminders
import ./src/reviewers
import ./src/turns

pub type Name = names.Name

pub type Absence = availability.Absence
pub type Days = availability.Days
pub type Schedule = availability.Schedule
pub type Weekday = availability.Weekday

pub type Exclusion = reviewers.Exclusion
pub type RepeatedReviewer = reviewers.RepeatedReviewer
pub type Reviewer = reviewers.Reviewer
pub type Roster = reviewers.Roster

pub type Authors = proposals.Authors
pub type Objection = proposals.Objection
pub type Proposal = proposals.Proposal
pub type Response = proposals.Response

pub type Headcount = headcounts.Headcount
pub type Needs = headcounts.Needs
pub type Quorum = headcounts.Quorum

pub type Policy = policies.Policy
pub type Quorums = policies.Quorums

pub type Awaited = turns.Awaited
pub type Excluded = turns.Excluded

pub type TeamProgress = progress.TeamProgress
pub type FollowerProgress = followers.FollowerProgress

pub type Decision = decision.Decision
pub type Status = decision.Status

pub type Catalog = catalog.Catalog
pub type Docket = catalog.Docket
pub type InvalidCatalog = catalog.InvalidCatalog

pub type Label = reminders.Label
pub type Reminder = reminders.Reminder
pub type UnknownReviewer = reminders.UnknownReviewer

// Says where a proposal stands on `today`, when it can close, and who is still awaited.
pub fn decide(roster: Roster, policy: Policy, proposal: Proposal, today: Date) -> Decision {
  claim result == decision.decide(roster, policy, proposal, today)
  claim never panics
  claim terminates

  decision.decide(roster, policy, proposal, today)
}

// Returns just the closing date, or none if waiting won't close the proposal. An open objection
// prevents acceptance even once that date has come, so ask `decide` before acting on it.
pub fn closing_date(roster: Roster, policy: Policy, proposal: Proposal) -> Date? {
  claim result == closing.closing_date(roster, policy, proposal)

  closing.closing_date(roster, policy, proposal)
}

// Returns one reviewer's list: the proposals that they've missed, will miss or can still review, by
// closing date.
pub fn reminders_for(catalog: Catalog, name: Name, today: Date) -> List<Reminder>
    fails UnknownReviewer {
  claim succeeds == catalog.roster.reviewers.any(each => each.name == name)
  claim if succeeds { result == reminders.reminders_for(catalog, name, today) }

  reminders.reminders_for(catalog, name, today)
}
