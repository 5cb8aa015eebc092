// Counts the days on which one reviewer had a chance to look.
import json { Json }
import time { Date, DayNumber }

pub type Weekday = mon | tue | wed | thu | fri | sat | sun

// Both dates are days away.
pub data Absence { from: Date, to: Date }
  where from.day_number() <= to.day_number(), "an absence can't end before it begins"

pub type Days = Int where it >= 1

// Absences may overlap, and may come in any order.
pub data Schedule { free_days: List<Weekday>, absences: List<Absence> = [] }

Schedule is Json

pub const last_day: DayNumber = 2_932_896  // 9999-12-31, where the calendar ends

// Day 0 is 1970-01-01, which was a Thursday.
table weekday_at(days_since_thursday: Int) -> Weekday {
  0    => :thu
  1    => :fri
  2    => :sat
  3    => :sun
  4    => :mon
  5    => :tue
  else => :wed
}

// The code and its claims share `weekday_at`, so this ties it to the standard calendar.
pub proof fn weekdays_match_calendar(date: Date) {
  claim Int(weekday_at(date.day_number().floor_mod(7))) + 1 == date.weekday()
}

pub spec fn Schedule.is_available(self, day: Int) -> Bool {
  @free_days.has(weekday_at(day.floor_mod(7))) and every absence in @absences {
    not absence.from.day_number() <= day <= absence.to.day_number()
  }
}

// The number of available days between two days, counting neither of them.
pub spec fn Schedule.available_between(self, start: Int, end: Int) -> Int {
  decreases end - start
  claim result >= 0

  if end <= start + 1 { return 0 }
  @available_between(start, end - 1) + Int(@is_available(end - 1))
}

// Returns the number of available days between two days, counting neither of them.
pub fn Schedule.count_available(self, start: DayNumber, end: DayNumber) -> Int {
  claim result == @available_between(start, end)

  @walk(start, end, stop_at: none).had
}

// Returns the first day by whose morning the reviewer has had `needed` available days since
// `start`, or none if that never happens.
pub fn Schedule.day_after_having(self, needed: Days, start: DayNumber) -> DayNumber? {
  claim every day: DayNumber {
    (result is some(first) and first <= day) == (@available_between(start, day) >= needed)
  }

  walked = @walk(start, last_day, stop_at: needed)
  if walked.had == needed { walked.day } else { none }
}

// The reviewer has had `had` available days by the morning of `day`.
data Walk { day: DayNumber, had: Int }

// Counts the available days after `start`, until it reaches `end` or has counted `stop_at` of them.
fn Schedule.walk(self, start: DayNumber, end: DayNumber, stop_at: Days?) -> Walk {
  claim result.had == @available_between(start, result.day)
  claim if stop_at is some(most) { @available_between(start, result.day - 1) < most }
  claim if stop_at is some(most) { result.had <= most }
  claim result.day == end or stop_at == result.had

  if end <= start or @free_days.is_empty() { return Walk { day: end, had: 0 } }

  var absences = copy @absences
  absences.sort_by_int(absence => absence.from.day_number())

  per_week = @free_days_per_week()
  var day: DayNumber = start + 1, had = 0, passed = 0
  while day < end {
    invariant start < day <= end and had == @available_between(start, day)
    invariant if stop_at is some(most) { had < most }
    invariant 0 <= passed <= absences.size
    invariant day == end or every i in 0..passed { absences[i].to.day_number() < day }

    if absences.get(passed) is some(absence) and absence.from.day_number() <= day {
      // An absence is skipped in one step, since indefinite leave lasts for thousands of years.
      back = min(max(day, absence.to.day_number() + 1), end)
      proof none_available(self, start, day, back)
      day = back
      passed += 1
      continue
    }

    // So are whole weeks, up to the next absence or the week in which the count is reached.
    leaves = if absences.get(passed) is some(next) { min(next.from.day_number(), end) } else { end }
    var weeks = (leaves - day) / 7
    if stop_at is some(most) { weeks = min(weeks, (most - had - 1) / per_week) }
    if weeks > 0 {
      proof whole_weeks(self, start, day, weeks)
      had += weeks * per_week
      day += weeks * 7
    } else {
      if @free_days.has(weekday_at(day.floor_mod(7))) { had += 1 }
      day += 1
      if stop_at == had { break }
    }
  }

  Walk { day, had }
}

// A day that's listed twice counts once.
fn Schedule.free_days_per_week(self) -> Int {
  Weekday.all.count(weekday => @free_days.has(weekday))
}

// Weeks without an absence each add the same number of days, whichever day they begin on.
proof fn whole_weeks(schedule: Schedule, start: Int, from: Int, weeks: Int) {
  require start < from, weeks >= 0
  require every absence in schedule.absences {
    absence.to.day_number() < from or from + weeks * 7 <= absence.from.day_number()
  }

  claim schedule.available_between(start, from + weeks * 7)
    == schedule.available_between(start, from) + weeks * schedule.free_days_per_week()

  if weeks > 0 {
    whole_weeks(schedule, start, from, weeks - 1)
    one_week(schedule, start, from + (weeks - 1) * 7)
  }
}

proof fn one_week(schedule: Schedule, start: Int, from: Int) {
  require start < from
  require every absence in schedule.absences {
    absence.to.day_number() < from or from + 7 <= absence.from.day_number()
  }

  claim schedule.available_between(start, from + 7)
    == schedule.available_between(start, from) + schedule.free_days_per_week()

  // These two sums have the same seven terms, in another order.
  prove schedule.free_days_per_week()
    == Int(schedule.free_days.has(:mon))
      + Int(schedule.free_days.has(:tue))
      + Int(schedule.free_days.has(:wed))
      + Int(schedule.free_days.has(:thu))
      + Int(schedule.free_days.has(:fri))
      + Int(schedule.free_days.has(:sat))
      + Int(schedule.free_days.has(:sun))

  prove schedule.available_between(start, from + 7)
    == schedule.available_between(start, from)
      + Int(schedule.free_days.has(weekday_at(from.floor_mod(7))))
      + Int(schedule.free_days.has(weekday_at((from + 1).floor_mod(7))))
      + Int(schedule.free_days.has(weekday_at((from + 2).floor_mod(7))))
      + Int(schedule.free_days.has(weekday_at((from + 3).floor_mod(7))))
      + Int(schedule.free_days.has(weekday_at((from + 4).floor_mod(7))))
      + Int(schedule.free_days.has(weekday_at((from + 5).floor_mod(7))))
      + Int(schedule.free_days.has(weekday_at((from + 6).floor_mod(7))))
}

// `day_after_having` rests on this, since someone who has had enough days has had them on every
// later day too. Nothing calls it, because `about` has the prover apply it wherever it fits.
proof fn count_never_falls(schedule: Schedule, start: Int, earlier: Int, later: Int) {
  require earlier <= later

  about schedule.available_between(start, earlier), schedule.available_between(start, later)
  claim schedule.available_between(start, earlier) <= schedule.available_between(start, later)
}

// What's proved about joining late rests on this, in `newcomers_get_their_chance` (progress.stet)
// and `fewer_days` (roster_changes.stet). The prover applies it too without a call.
pub proof fn later_start_never_adds_days(schedule: Schedule, earlier: Int, later: Int, end: Int) {
  require earlier <= later

  about schedule.available_between(earlier, end), schedule.available_between(later, end)
  claim schedule.available_between(later, end) <= schedule.available_between(earlier, end)
}

proof fn none_available(schedule: Schedule, start: Int, from: Int, end: Int) {
  require from <= end, every day in from..end { not schedule.is_available(day) }
  claim schedule.available_between(start, end) == schedule.available_between(start, from)
}

pub proof fn absences_never_add_days(before: Schedule, after: Schedule, start: Int, end: Int) {
  require after.free_days == before.free_days
  require every absence in before.absences { after.absences.has(absence) }
  claim after.available_between(start, end) <= before.available_between(start, end)
}
