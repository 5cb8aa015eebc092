import random
import ./helpers { away, date, january, weekdays }

fn after_having(schedule: Schedule, needed: Days, start: Date) -> Date? {
  schedule.day_after_having(needed, start.day_number()).map(day => Date.from_day_number(day))
}

test "the first day doesn't count, and the last one has to be over" {
  expect after_having(Schedule { free_days: weekdays }, 3, january(4)) == january(8)
}

test "only free days count" {
  expect after_having(Schedule { free_days: [:sat, :sun] }, 3, january(4)) == january(17)
  expect after_having(Schedule { free_days: [:sat, :sat] }, 2, january(4)) == january(17)
  expect after_having(Schedule { free_days: [] }, 1, january(4)) is none
}

test "absences include both ends, and may be unsorted, nested or overlapping" {
  absences = [away(12, 13), away(5, 12), away(6, 7), away(1, 2), away(15, 15)]
  schedule = Schedule { free_days: weekdays, absences }
  expect after_having(schedule, 1, january(4)) == january(15)
  expect after_having(schedule, 2, january(4)) == january(19)
  expect schedule.count_available(january(4).day_number(), january(14).day_number()) == 0
  expect schedule.count_available(january(4).day_number(), january(20).day_number()) == 3
}

test "a turn that would end beyond the calendar never ends" {
  always_free = Schedule { free_days: copy Weekday.all }
  leave = Absence { from: january(6), to: date("9999-12-31") }
  expect after_having(Schedule { ..always_free, absences: [leave] }, 2, january(4)) is none
  expect after_having(always_free, 1, date("9999-12-29")) == date("9999-12-31")
  expect after_having(always_free, 1, date("9999-12-30")) is none
  expect after_having(always_free, 1, date("9999-12-31")) is none
  expect after_having(always_free, Int.max_value(), january(4)) is none
}

test "weekdays agree with the calendar, before 1970 too" (day: Date) {
  expect weekday_at(day.day_number().floor_mod(7)) == Weekday.all[day.weekday() - 1]
}

// Going a day at a time, this would run past a test's limit.
test "a period of any length is counted quickly, around an absence anywhere in it" {
  var rng = random.new(1)
  for _ in 0..20_000 {
    free_days = Weekday.all.filter(_ => rng.below(2) == 0)
    if free_days.is_empty() { continue }

    // The period and the absence are whole weeks, and every week has each free day once.
    start = january(rng.below(7)).day_number()
    weeks = 1 + rng.below(400_000)
    weeks_away = 1 + rng.below(1000)
    leaves = start + 1 + 7 * rng.below(weeks)
    absence = Absence {
      from: Date.from_day_number(leaves),
      to: Date.from_day_number(leaves + 7 * weeks_away - 1),
    }

    schedule = Schedule { free_days, absences: [absence] }
    end = start + 1 + 7 * (weeks + weeks_away)
    had = weeks * free_days.size
    expect schedule.count_available(start, end) == had
    expect schedule.day_after_having(had, start) is some(day) and end - 7 < day <= end
  }
}
