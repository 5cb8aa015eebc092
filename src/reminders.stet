// One reviewer's list: the proposals that they've missed, will miss or can still review.
import time { Date }
import ./availability { last_day }
import ./catalog { Catalog, Docket }
import ./closing { closing_date }
import ./decision { Status, decide, status_on }
import ./names { Name }
import ./policies { may_close }
import ./reviewers { Reviewer, Roster }

pub type Label =
  | missed     // The closing date has come, and they hadn't had their turn by then.
  | will_miss  // The closing date is still to come, and they won't have had their turn by then.
  | to_review  // Neither of those, and it isn't accepted.

pub data Reminder { label: Label, id: Name, kind: Name, app: Name, status: Status, closes: Date? }

pub data UnknownReviewer { name: Name }

// Returns the reviewer's list by closing date, with those that have none last, and ties in the
// catalog's order.
pub fn reminders_for(catalog: Catalog, name: Name, today: Date) -> List<Reminder>
    fails UnknownReviewer {
  claim succeeds == catalog.roster.reviewers.any(each => each.name == name)
  claim if succeeds { result.sorted((a, b) => closes_sooner(a, b)) }
  claim if succeeds {
    every reader in catalog.roster.reviewers {
      if reader.name == name {
        keeps_ties(
          result,
          catalog.dockets.filter_map(docket => reminder(catalog.roster, reader, docket, today)),
          (a, b) => closes_sooner(a, b),
        )
      }
    }
  }

  reviewer = catalog.roster.reviewers.first_where(each => each.name == name)
    else fail UnknownReviewer { name }
  var listed =
    catalog.dockets.filter_map(docket => reminder(catalog.roster, reviewer, docket, today))
  listed.sort_by_int(each => each.closing_order())
  listed
}

spec fn closes_sooner(a: Reminder, b: Reminder) -> Bool {
  a.closes is some(first)
    and (b.closes is not some(second) or first.day_number() < second.day_number())
}

fn Reminder.closing_order(self) -> Int {
  if @closes is some(date) { date.day_number() } else { last_day + 1 }
}

// Returns none if the proposal is left out of the reviewer's list.
fn reminder(roster: Roster, reviewer: Reviewer, docket: Docket, today: Date) -> Reminder? {
  spec decided = decide(roster, docket.policy, docket.proposal, today)
  spec is_late = decided.closes is some(closing)
    and not reviewer.has_had_turn(
      docket.proposal,
      docket.policy.available_days,
      closing.day_number(),
    )

  claim (result is not none)
    == (is_concerned(docket, reviewer, today.day_number())
      and (is_late or decided.status is not :accepted))
  claim if result is some(listed) {
    listed.id == docket.id
      and listed.kind == docket.kind
      and listed.app == docket.proposal.app
      and listed.status == decided.status
      and listed.closes == decided.closes
  }

  spec has_closed = may_close(roster, docket.policy, docket.proposal, today.day_number())

  claim if result is some(listed) {
    (listed.label is :missed) == (is_late and has_closed)
      and (listed.label is :will_miss) == (is_late and not has_closed)
  }

  if not concerns(docket, reviewer, today) { return none }

  // `decide` would also work out everyone's progress, which takes longer and isn't shown here.
  proposal = docket.proposal
  closes = closing_date(roster, docket.policy, proposal)
  is_objected = proposal.objections.any(objection => objection.is_open(today))
  status = status_on(today, closes, is_objected)

  turn = reviewer.turn_day(proposal, docket.policy.available_days)
  label: Label = if closes is some(date) and (turn is not some(day) or date.day_number() < day) {
    if today.is_before(date) { :will_miss } else { :missed }
  } else if status is :accepted {
    return none
  } else {
    :to_review
  }

  Reminder { label, id: docket.id, kind: docket.kind, app: proposal.app, status, closes }
}

fn concerns(docket: Docket, reviewer: Reviewer, today: Date) -> Bool {
  proposal = docket.proposal
  is_required = docket.policy.quorums.any(quorum => reviewer.teams.has(quorum.team))
  (is_required or reviewer.follows.has(proposal.app))
    and reviewer.exclusion(proposal) is none
    and (proposal.first_response(reviewer.name) is not some(day) or today.day_number() < day)
}

pub spec fn is_concerned(docket: Docket, reviewer: Reviewer, day: Int) -> Bool {
  (reviewer.follows.has(docket.proposal.app)
      or any quorum in docket.policy.quorums { reviewer.teams.has(quorum.team) })
    and reviewer.is_impartial(docket.proposal)
    and not docket.proposal.has_response(reviewer.name, day)
}

// If there's any day on which a proposal that concerns a reviewer may close though they haven't had
// their turn, their list says that they've missed it or will.
pub proof fn nobody_misses_out_unwarned(
  catalog: Catalog,
  reviewer: Reviewer,
  docket: Docket,
  today: Date,
  day: time.DayNumber,
) {
  require catalog.roster.reviewers.has(reviewer), catalog.dockets.has(docket)
  require is_concerned(docket, reviewer, today.day_number())
  require may_close(catalog.roster, docket.policy, docket.proposal, day)
  require not reviewer.has_had_turn(docket.proposal, docket.policy.available_days, day)
  claim any listed in (reminders_for(catalog, reviewer.name, today) catch _ { [] }) {
    listed.id == docket.id and listed.label is :missed | :will_miss
  }
}
