// Compares the library with a slow model that's written from SPEC.md, and goes a date at a time.
import random { Rng }
import time { Date }
import ./availability { Absence, Schedule, Weekday }
import ./catalog { Catalog, Docket }
import ./decision { Status, decide }
import ./followers { FollowerProgress }
import ./headcounts { Quorum, whole_team }
import ./helpers { away, january, name }
import ./names { Name }
import ./policies { Policy }
import ./proposals { Objection, Proposal, Response }
import ./reminders { Label, reminders_for }
import ./reviewers { Reviewer, Roster }
import ./turns { Awaited, Excluded }

data World { reviewers: List<Reviewer>, policy: Policy, proposal: Proposal }

// Everyone has joined and is back by day 50, and four weeks more give four days to anyone who's
// ever free. Every wait has ended by day 45.
const horizon = 90

fn World.days_had(self, reviewer: Reviewer, today: Date) -> Int {
  @proposal.announced.through(today).count(date => {
    is_free = reviewer.schedule.free_days.has(Weekday.all[date.weekday() - 1])
    is_away = reviewer.schedule.absences.any(absence => absence.from <= date and date <= absence.to)
    is_too_early = reviewer.joined is some(joined) and date <= joined
    date != @proposal.announced and date != today and is_free and not is_away and not is_too_early
  })
}

fn World.has_had_turn(self, reviewer: Reviewer, today: Date) -> Bool {
  if reviewer.joined is some(joined) and today < joined { return false }
  @proposal.responses.any(response => response.by == reviewer.name and response.on <= today)
    or @proposal.objections.any(
      objection => objection.by == reviewer.name and objection.on <= today
    )
    or @days_had(reviewer, today) >= @policy.available_days
}

fn World.is_excluded(self, reviewer: Reviewer) -> Bool {
  @proposal.authors.any(author => author == reviewer.name or reviewer.conflicts.has(author))
    or reviewer.conflicts.has(@proposal.app)
}

fn World.members(self, team: Name) -> List<Reviewer> {
  @reviewers.filter(reviewer => reviewer.teams.has(team) and not @is_excluded(reviewer))
}

fn World.excluded(self, team: Name) -> List<Excluded> {
  @excluded_among(@reviewers.filter(reviewer => reviewer.teams.has(team)))
}

fn World.excluded_among(self, reviewers: [Reviewer]) -> List<Excluded> {
  reviewers.filter(reviewer => @is_excluded(reviewer)).map(reviewer => Excluded {
    name: reviewer.name,
    reason: if @proposal.authors.has(reviewer.name) { :author } else { :conflict },
  })
}

fn World.is_short(self, quorum: Quorum, today: Date) -> Bool {
  members = @members(quorum.team)
  if quorum.needs != whole_team {
    return members.count(reviewer => @has_had_turn(reviewer, today)) < quorum.needs
  }

  members.is_empty() or members.any(reviewer => not @has_had_turn(reviewer, today))
}

fn World.followers(self) -> List<Reviewer> {
  @reviewers.filter(reviewer => reviewer.follows.has(@proposal.app))
}

fn World.is_wait_over(self, today: Date) -> Bool {
  wait = @policy.follower_wait else return true
  @proposal.announced.through(today).count(date => date != @proposal.announced and date != today)
    >= wait
}

fn World.can_close(self, today: Date) -> Bool {
  if @policy.quorums.any(quorum => @is_short(quorum, today)) { return false }
  @is_wait_over(today) or @followers().all(each => @is_excluded(each) or @has_had_turn(each, today))
}

fn World.closes(self) -> Date? {
  for day in 1..horizon {
    if @can_close(january(day)) { return january(day) }
  }

  none
}

fn World.open_objections(self, today: Date) -> List<Objection> {
  @proposal.objections.filter(objection => (objection.withdrawn else january(horizon)) > today)
}

fn World.status(self, today: Date) -> Status {
  if not @open_objections(today).is_empty() { return :objected }
  if @can_close(today) { return :accepted }
  if @closes() is none { :stalled } else { :open }
}

fn World.follower_progress(self, today: Date) -> FollowerProgress? {
  if @policy.follower_wait is none or @followers().is_empty() { return none }

  dates = january(1).through(january(horizon))
  included = @followers().filter(each => not @is_excluded(each))
  pending = included.filter(each => not @has_had_turn(each, today))
  FollowerProgress {
    wait_ends: dates.filter(date => @is_wait_over(date)).min() else panic("every wait ends"),
    had_turn: included.filter(each => @has_had_turn(each, today)).map(each => each.name),
    awaited: pending.filter(_ => not @is_wait_over(today)).map(each => Awaited {
      name: each.name,
      days_had: @days_had(each, today),
      counts_from: dates.filter(date => @has_had_turn(each, date)).min(),
    }),
    passed_over: pending.filter(_ => @is_wait_over(today)).map(each => each.name),
    excluded: @excluded_among(@followers()),
  }
}

fn World.label(self, reviewer: Reviewer, today: Date) -> Label? {
  is_asked = @policy.quorums.any(quorum => @members(quorum.team).has(reviewer))
  has_spoken = @proposal.responses.any(each => each.by == reviewer.name and each.on <= today)
    or @proposal.objections.any(each => each.by == reviewer.name and each.on <= today)
  if not is_asked and not @followers().has(reviewer) { return none }
  if @is_excluded(reviewer) or has_spoken { return none }
  if @closes() is some(closes) and not @has_had_turn(reviewer, closes) {
    return if closes <= today { :missed } else { :will_miss }
  }

  if @status(today) is :accepted { none } else { :to_review }
}

fn any_of(edit rng: Rng, choices: [Str]) -> Name { name(choices[rng.below(choices.size)]) }

fn any_absence(edit rng: Rng) -> Absence {
  from = rng.below(35)
  away(from, from + rng.below(15))
}

fn any_world(edit rng: Rng) -> World {
  people = ["ann", "bob", "cy", "dee", "eve", "fay", "stranger"]
  teams = ["legal", "security"]
  reviewers = people[..6].map(person => Reviewer {
    name: name(person),
    teams: List.filled_by(1 + rng.below(2), _ => any_of(edit rng, teams)),
    schedule: Schedule {
      free_days: List.filled_by(rng.below(7), _ => Weekday.all[rng.below(7)]),
      absences: List.filled_by(rng.below(4), _ => any_absence(edit rng)),
    },
    conflicts: List.filled_by(rng.below(2), _ => any_of(edit rng, [
      "maps", "chess", "ann", "stranger",
    ])),
    joined: if rng.below(3) == 0 { january(rng.below(35)) } else { none },
    follows: List.filled_by(rng.below(3), _ => any_of(edit rng, ["maps", "chess", "torch"])),
  })

  quorums = List.filled_by(1 + rng.below(2), _ => Quorum {
    team: any_of(edit rng, teams),
    needs: if rng.below(4) == 0 { whole_team } else { 1 + rng.below(2) },
  })

  start = 1 + rng.below(14)
  proposal = Proposal {
    app: name("maps"),
    authors: List.filled_by(1 + rng.below(2), _ => any_of(edit rng, people)),
    announced: january(start),
    responses: List.filled_by(rng.below(4), _ => Response {
      by: any_of(edit rng, people),
      on: january(start + rng.below(20)),
    }),
    objections: List.filled_by(rng.below(2) * (1 + rng.below(3)), _ => {
      on = start + rng.below(20)
      withdrawn: Date? = if rng.below(3) == 0 { none } else { january(on + rng.below(9)) }
      Objection { by: any_of(edit rng, people), on: january(on), withdrawn }
    }),
  }

  policy = Policy {
    available_days: 1 + rng.below(4),
    quorums,
    follower_wait: if rng.below(3) == 0 { none } else { 1 + rng.below(30) },
  }

  World { reviewers, policy, proposal }
}

test "a decision agrees with the model" (seed: u64) {
  var rng = random.new(seed)
  world = any_world(edit rng)
  today = january(rng.below(50))
  decided = decide(Roster(world.reviewers), world.policy, world.proposal, today)
  expect decided.closes == world.closes()
  expect decided.status == world.status(today)
  expect decided.open_objections == world.open_objections(today)
  expect decided.followers == world.follower_progress(today)
  for i, quorum in world.policy.quorums {
    needs_all = quorum.needs == whole_team
    expect decided.teams[i].needs_all == needs_all
    expect decided.teams[i].needs
      == if needs_all { max(world.members(quorum.team).size, 1) } else { quorum.needs }

    counted = world.members(quorum.team).filter(member => world.has_had_turn(member, today))
    expect decided.teams[i].counted == counted.map(each => each.name)
    expect decided.teams[i].excluded == world.excluded(quorum.team)

    awaited = world.members(quorum.team)
      .filter(member => world.is_short(quorum, today) and not world.has_had_turn(member, today))
    expect decided.teams[i].awaited.map(each => each.name) == awaited.map(each => each.name)
    for j, member in awaited {
      reported = decided.teams[i].awaited[j]
      expect reported.days_had == world.days_had(member, today)
      expect reported.counts_from
        == today.through(january(horizon)).filter(date => world.has_had_turn(member, date)).min()
    }
  }
}

test "each reviewer's list agrees with the model" (seed: u64) {
  var rng = random.new(seed)
  world = any_world(edit rng)
  today = january(rng.below(50))
  docket = Docket {
    id: name("1"),
    kind: name("listing"),
    policy: world.policy,
    proposal: world.proposal,
  }

  catalog = Catalog { roster: Roster(world.reviewers), dockets: [docket] }
  for reviewer in world.reviewers {
    listed = reminders_for(catalog, reviewer.name, today)
    expect listed.size <= 1 and listed.first()?.label == world.label(reviewer, today)
    expect listed.all(each => each.status == world.status(today) and each.closes == world.closes())
  }
}

test "another absence never brings the date forward" (seed: u64) {
  var rng = random.new(seed), world = any_world(edit rng)
  before = decide(Roster(world.reviewers), world.policy, world.proposal, january(20))
  world.reviewers[rng.below(6)].schedule.absences.push(any_absence(edit rng))
  after = decide(Roster(world.reviewers), world.policy, world.proposal, january(20))
  expect (before.closes else january(horizon)) <= (after.closes else january(horizon))
  expect before.status is :accepted or after.status is not :accepted
}

test "a joining date, or a later one, never brings the date forward" (seed: u64) {
  var rng = random.new(seed), world = any_world(edit rng)
  before = decide(Roster(world.reviewers), world.policy, world.proposal, january(20))
  edit newcomer = world.reviewers[rng.below(6)]
  newcomer.joined = (newcomer.joined else january(0)).plus_days(rng.below(15))
  after = decide(Roster(world.reviewers), world.policy, world.proposal, january(20))
  expect (before.closes else january(horizon)) <= (after.closes else january(horizon))
  expect before.status is :accepted or after.status is not :accepted
}

test "the generated worlds reach every status" {
  var rng = random.new(1)
  statuses = List.filled_by(200, _ => any_world(edit rng).status(january(20)))
  for status in Status.all { expect statuses.count(each => each == status) >= 10 }
}

test "the generated worlds reach every label" {
  var rng = random.new(1)
  worlds = List.filled_by(200, _ => any_world(edit rng))
  labels =
    worlds.flat_map(world => world.reviewers.filter_map(each => world.label(each, january(20))))
  for label in Label.all { expect labels.count(each => each == label) >= 10 }
}

test "the generated worlds ask for whole teams of nobody, of one and of several" {
  var rng = random.new(1)
  worlds = List.filled_by(200, _ => any_world(edit rng))
  sizes = worlds.flat_map(world => {
    world.policy.quorums
      .filter(each => each.needs == whole_team)
      .map(each => world.members(each.team).size)
  })

  for size in 0..=3 { expect sizes.count(each => each == size) >= 3 }
}

test "the generated worlds mix open and withdrawn objections" {
  var rng = random.new(1)
  worlds = List.filled_by(200, _ => any_world(edit rng))
  mixed = worlds.count(
    world => 0 < world.open_objections(january(20)).size < world.proposal.objections.size
  )
  expect mixed >= 10
}

test "the generated worlds are held up by followers, until their turns or until the wait's end" {
  var rng = random.new(1), by_turns = 0, by_wait = 0
  for _ in 0..200 {
    world = any_world(edit rng)
    closes = world.closes() else continue
    without_wait = World { ..world, policy: Policy { ..world.policy, follower_wait: none } }
    if without_wait.closes() == closes { continue }
    if world.is_wait_over(closes) { by_wait += 1 } else { by_turns += 1 }
  }

  expect by_turns >= 5 and by_wait >= 5
}
