// One reviewer's list: the proposals that they've missed, will miss or can still review.
import time { Date }
import ./availability { last_day }
import ./catalog { Catalog, Docket }
import ./closing { closing_date }
import ./decision { Status, status_on }
import ./names { Name }
import ./reviewers { Reviewer, Roster }

pub type Label =
  | missed     // The closing date has come, and they hadn't had their turn by then.
  | will_miss  // The closing date is still to come, and they won't have had their turn by then.
  | to_review  // Neither of those, and it isn't accepted.

pub data Reminder { label: Label, id: Name, kind: Name, app: Name, status: Status, closes: Date? }

pub data UnknownReviewer { name: Name }

// Returns the reviewer's list by closing date, with those that have none last, and ties in the
// catalog's order.
pub fn reminders_for(catalog: Catalog, name: Name, today: Date) -> List<Reminder>
    fails UnknownReviewer {
  reviewer = catalog.roster.reviewers.first_where(each => each.name == name)
    else fail UnknownReviewer { name }
  var listed =
    catalog.dockets.filter_map(docket => reminder(catalog.roster, reviewer, docket, today))
  listed.sort_by_int(each => each.closing_order())
  listed
}

fn Reminder.closing_order(self) -> Int {
  if @closes is some(date) { date.day_number() } else { last_day + 1 }
}

// Returns none if the proposal is left out of the reviewer's list.
fn reminder(roster: Roster, reviewer: Reviewer, docket: Docket, today: Date) -> Reminder? {
  if not concerns(docket, reviewer, today) { return none }

  // `decide` would also work out everyone's progress, which takes longer and isn't shown here.
  proposal = docket.proposal
  closes = closing_date(roster, docket.policy, proposal)
  is_objected = proposal.objections.any(objection => objection.is_open(today))
  status = status_on(today, closes, is_objected)

  turn = reviewer.turn_day(proposal, docket.policy.available_days)
  label: Label = if closes is some(date) and (turn is not some(day) or date.day_number() < day) {
    if today.is_before(date) { :will_miss } else { :missed }
  } else if status is :accepted {
    return none
  } else {
    :to_review
  }

  Reminder { label, id: docket.id, kind: docket.kind, app: proposal.app, status, closes }
}

fn concerns(docket: Docket, reviewer: Reviewer, today: Date) -> Bool {
  proposal = docket.proposal
  is_required = docket.policy.quorums.any(quorum => reviewer.teams.has(quorum.team))
  (is_required or reviewer.follows.has(proposal.app))
    and reviewer.exclusion(proposal) is none
    and (proposal.first_response(reviewer.name) is not some(day) or today.day_number() < day)
}
