// A proposal, and what people have said about it.
import json { Json }
import time { Date }
import ./names { Name }

pub data Response { by: Name, on: Date }

pub data Objection { by: Name, on: Date, withdrawn: Date? }
  where withdrawn is not some(date) or on.day_number() <= date.day_number(),
    "an objection can't be withdrawn before it's made"

pub type Authors = List<Name> where it.size > 0, "must name an author"

pub data Proposal {
  app: Name,
  authors: Authors,
  announced: Date,
  responses: List<Response> = [],
  objections: List<Objection> = [],
}
  where responses.all(response => announced.day_number() <= response.on.day_number()),
    "a response can't come before the announcement",
    objections.all(objection => announced.day_number() <= objection.on.day_number()),
    "an objection can't come before the announcement"

Proposal is Json

// An objection is a response too, even if it's later withdrawn.
pub spec fn Proposal.has_response(self, person: Name, day: Int) -> Bool {
  (any response in @responses { response.by == person and response.on.day_number() <= day })
    or any objection in @objections { objection.by == person and objection.on.day_number() <= day }
}

// Returns the day on which this person first responded or objected.
pub fn Proposal.first_response(self, person: Name) -> time.DayNumber? {
  claim every day: Int {
    (result is some(first) and first <= day) == @has_response(person, day)
  }

  responded = @responses.filter(each => each.by == person).map(each => each.on.day_number())
  objected = @objections.filter(each => each.by == person).map(each => each.on.day_number())
  (responded + objected).min()
}

pub spec fn Objection.is_withdrawn_by(self, day: Int) -> Bool {
  @withdrawn is some(date) and date.day_number() <= day
}

// An objection's own date isn't looked at, so one that's misdated into the future still blocks.
pub fn Objection.is_open(self, today: Date) -> Bool {
  claim result == not @is_withdrawn_by(today.day_number())

  withdrawn = @withdrawn else return true
  today.is_before(withdrawn)
}
