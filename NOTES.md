# Notes

## Rules that must always hold
1. I count only once I've joined, and have either responded or had the full number of my own available
   days. No day from before I joined is one of those.
2. I never count toward my own proposal, toward one where I have a conflict of interest, or twice for
   one team.
3. A proposal closes on the earliest date at which enough reviewers from every required team count
   and, if its kind has a wait, either every follower who isn't excluded has had their turn or the
   wait has ended: never before, and never after.
4. Enough is exactly the number that a quorum gives, however few can count. Only if it asks for the
   whole team is it every member who can count, and if nobody can, the proposal is stalled, even
   beside another team.
5. Nothing is accepted before its closing date, while an objection is open, or before anyone has had
   a turn.
6. Adding an absence, giving someone a joining date or making it later never makes a proposal close
   sooner.
7. Following never makes a proposal close sooner, stalls it, or delays it past the wait's end.
8. If my team is still short and I could count but don't yet, I'm listed as awaited.
9. If a proposal concerns me and closes before my turn, my list says so.
10. No catalog gets a report if it has an author, a conflict or a team that matches no known name, or a
    conflict that names both a person and an app.
11. A saved quorum never reads back as another.

## Other rules

### Names
- Names are the same if they differ only in case, spacing, invisible characters or how an accent was
  typed, and they're shown in lower case. The Turkish ı and İ are taken as i, since Sıla in capitals
  is SILA. A blank name is refused, and so is one with a control character, other than whitespace
  at either end. After `--for`, such a name is a wrong option, so the exit code is 2 even if the
  catalog is invalid.
- A character in a name is read and shown in its plain form, so ｂｏｂ is bob and Maps™ is mapstm. Every
  dash is `-`, and every quotation mark is `'`. So are the backtick, a lone acute accent, the prime, U+02B9,
  U+02BB, U+02BC, U+02EE, U+055A, U+05F3, U+05F4, U+07F4 and U+07F5.

### Teams
- A reviewer in two required teams counts for both, so one person can complete two teams. A kind that
  needs two different people has to ask one team for two.
- `"all"` includes a member who has yet to join, has no free days or is on indefinite leave. The last
  two stall the proposal until they respond.
- A policy that's built in code may name a team twice, and then needs the larger number, where the
  whole team stands for its number for that proposal.

### Responses and objections
- A response counts even if the reviewer was away. One from someone who isn't a reviewer counts for
  nothing.
- An objection is a response too, even after it's withdrawn, so it can bring the closing date forward.
  It never puts that date back, and withdrawing it doesn't start a new period.
- An objection that comes after the closing date still blocks, since the library doesn't know whether
  the maintainers have acted yet. Take a proposal out of the file once it's carried out.
- A response, an objection or a withdrawal that's dated after today takes effect on its date, except
  that an objection blocks at once. Until then the proposal stays on that reviewer's list, though its
  label and its closing date already allow for the response. So one that's mistyped as 2072 shows a
  stalled proposal as open until then.

### Reports and lists
- A follower who was passed over is shown as having had a turn once they've had it, even if that's
  after the closing date. Their own list says `missed` until they respond or object.
- A newcomer's list says `missed` for a proposal that concerns them and closed before they joined.

### The catalog file
- A `joined`, or a catalog's `apps` or `teams`, that's `null` is taken as left out.
