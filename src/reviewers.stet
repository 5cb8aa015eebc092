// Who may count toward a proposal, and from when.
import time { Date, DayNumber }
import ./availability { Days, Schedule }
import ./names { Name }
import ./proposals { Proposal }

pub data Reviewer {
  name: Name,
  teams: List<Name>,
  schedule: Schedule,
  conflicts: List<Name> = [],  // apps, and people whose proposals they mustn't judge
  joined: Date? = none,        // none if they've been a reviewer all along
  follows: List<Name> = [],    // apps whose proposals they want a turn at, whatever their teams
}

pub type Roster { pub readonly reviewers: List<Reviewer> }
  // Nobody is listed twice, so nobody can count twice for a team.
  claim every i, reviewer in @reviewers {
    every j in 0..i { @reviewers[j].name != reviewer.name }
  }

pub data RepeatedReviewer { name: Name }

pub fn Roster.new(take reviewers: List<Reviewer>) -> Roster fails RepeatedReviewer {
  claim succeeds == every i, reviewer in old reviewers {
    every j in 0..i { (old reviewers)[j].name != reviewer.name }
  }

  claim if succeeds { result.reviewers == old reviewers }

  if names.find_repeated(reviewers.map(reviewer => reviewer.name)) is some(name) {
    fail RepeatedReviewer { name }
  }

  Roster { reviewers }
}

pub spec fn Reviewer.is_impartial(self, proposal: Proposal) -> Bool {
  not proposal.authors.has(@name) and every conflict in @conflicts {
    conflict != proposal.app and not proposal.authors.has(conflict)
  }
}

pub spec fn Reviewer.has_joined_by(self, day: Int) -> Bool {
  @joined is not some(date) or date.day_number() <= day
}

// The number of available days before `day` that came after both the announcement and joining.
pub spec fn Reviewer.days_had(self, proposal: Proposal, day: Int) -> Int {
  announced = proposal.announced.day_number()
  if @joined is some(date) and announced < date.day_number() {
    return @schedule.available_between(date.day_number(), day)
  }

  @schedule.available_between(announced, day)
}

// Whether by `day` the reviewer has joined, and has responded or had the full number of days.
pub spec fn Reviewer.has_had_turn(self, proposal: Proposal, days: Days, day: Int) -> Bool {
  @has_joined_by(day) and (proposal.has_response(@name, day) or @days_had(proposal, day) >= days)
}

pub type Exclusion = author | conflict

// Returns the reason that this reviewer can never count toward the proposal, if there is one.
pub fn Reviewer.exclusion(self, proposal: Proposal) -> Exclusion? {
  claim (result is none) == @is_impartial(proposal)
  claim (result is some(:author)) == proposal.authors.has(@name)

  if proposal.authors.has(@name) { return :author }
  if @conflicts.has(proposal.app) or proposal.authors.any(author => @conflicts.has(author)) {
    return :conflict
  }

  none
}

// Returns the day on which the reviewer's period starts, which isn't itself an available day.
pub fn Reviewer.start_day(self, proposal: Proposal) -> DayNumber {
  joined = @joined else return proposal.announced.day_number()
  max(joined.day_number(), proposal.announced.day_number())
}

// Returns the first day on which the reviewer has had their turn. That's none if they haven't
// responded, and will never have enough available days.
pub fn Reviewer.turn_day(self, proposal: Proposal, days: Days) -> DayNumber? {
  claim every day: DayNumber {
    (result is some(first) and first <= day) == @has_had_turn(proposal, days, day)
  }

  start = @start_day(proposal)
  by_silence = @schedule.day_after_having(days, start)
  responded = proposal.first_response(@name) else return by_silence
  by_response = max(responded, start)
  if by_silence is some(day) { min(day, by_response) } else { by_response }
}
