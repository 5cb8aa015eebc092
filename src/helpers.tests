// Short ways to write the tests' data. January 4, 2027 is a Monday.
import time { Date }
import ./availability { Absence, Days, Schedule, Weekday }
import ./headcounts { Needs, Quorum }
import ./names { Name }
import ./policies { Policy }
import ./proposals { Proposal }
import ./reviewers { Reviewer }

pub const weekdays: List<Weekday> = [:mon, :tue, :wed, :thu, :fri]

pub fn date(text: Str) -> Date { Date.parse(text) else panic("a test's date is valid") }

// Days past the 31st run on into February and March.
pub fn january(day: Int) -> Date {
  date("2026-12-31").plus_days(day) else panic("a test's day is near 2027")
}

pub fn away(from: Int, to: Int) -> Absence { Absence { from: january(from), to: january(to) } }

pub fn name(text: Str) -> Name { Name.of(text) else panic("a test's name is valid") }

// A proposal about the app "maps", which is announced on Monday, January 4.
pub fn proposal_by(author: Str) -> Proposal {
  Proposal { app: name("maps"), authors: [name(author)], announced: january(4) }
}

// A reviewer who's free from Monday to Friday.
pub fn reviewer(called: Str, teams: [Str], absences: [Absence] = []) -> Reviewer {
  schedule = Schedule { free_days: weekdays, absences: copy absences }
  Reviewer { name: name(called), teams: teams.map(team => name(team)), schedule }
}

// A reviewer in no team, who follows "maps".
pub fn follower(called: Str, absences: [Absence] = []) -> Reviewer {
  Reviewer { ..reviewer(called, [], absences), follows: [name("maps")] }
}

// Three days from one of legal, and a wait for followers.
pub fn policy_with_wait(follower_wait: Days?) -> Policy {
  Policy { ..policy(3, [("legal", 1)]), follower_wait }
}

pub fn policy(available_days: Days, teams: [(Str, Needs)]) -> Policy {
  Policy {
    available_days,
    quorums: teams.map(((team, needs)) => Quorum { team: name(team), needs }),
  }
}
