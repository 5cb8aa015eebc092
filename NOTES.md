# Notes

## Rules that must always hold
1. I count only after I've responded, or have had the full number of my own available days.
2. I never count toward my own proposal, or toward one where I have a conflict of interest.
3. A proposal closes on the earliest date at which enough reviewers from every required team count
   and, if its kind has a wait, either every follower who isn't excluded has had their turn or the
   wait has ended: never before, and never after.
4. Nothing is accepted while an objection is open.
5. Adding an absence never makes a proposal close sooner.
6. Nobody counts twice for a team, and nothing is accepted before anyone has had a turn.
7. If my team is still short and I could count but don't yet, I'm listed as awaited.
8. No catalog gets a report if it has an author or a conflict that matches no known name.
9. I never count before I've joined, or on days from before I joined.
10. Giving someone a joining date, or making it later, never makes a proposal close sooner.
11. If I follow an app and am not excluded, no proposal about it whose kind has a wait is accepted
    before I've had my turn or the wait has ended.
12. Following never makes a proposal close sooner, stalls it, or delays it past the wait's end.
13. If a proposal concerns me and closes before my turn, my list says so.
14. If a kind needs all of my team and I can count toward the proposal, it isn't accepted before I've
    had my turn.
15. A quorum that's given as a number needs exactly that number.
16. `"all"` of a team in which nobody can count stalls the proposal, even beside another team.
17. No catalog gets a report if it uses an unknown team, or has a conflict that names both a person
    and an app.
18. A quorum asks for the whole team only if I said so, and a saved one never reads back as another.

## Other rules
- Names are the same if they differ only in case, spacing, invisible characters or how an accent was
  typed, and they're shown in lower case. The Turkish ı and İ are taken as i, since Sıla in capitals
  is SILA. A blank name is refused, and so is one with a control character, other than whitespace
  at either end.
- A character in a name is read and shown in its plain form, so ｂｏｂ is bob and Maps™ is mapstm. Every
  dash is `-`, and every quotation mark is `'`. So are the backtick, a lone acute accent, the prime, U+02B9,
  U+02BB, U+02BC, U+02EE, U+055A, U+05F3, U+05F4, U+07F4 and U+07F5.
- A conflict of interest is with an app or a person. It rules a reviewer out of every proposal about
  that app, or with that person among its authors.
- A reviewer in two required teams counts for both, so one person can complete two teams. A kind that
  needs two different people has to ask one team for two.
- The day of the announcement isn't an available day, since the announcement may have come at the end
  of it.
- A response from someone who isn't a reviewer is allowed, and counts for nothing.
- A response counts even if the reviewer was away, and an objection still counts as a response after
  it's withdrawn.
- A response that's dated after today takes effect on its date, and the closing date already allows
  for it. So one that's mistyped as 2072 shows a stalled proposal as open until then.
- Anyone may object: an author, a reviewer with a conflict, or someone who isn't a reviewer.
- An objection that comes after the closing date still blocks, since the library doesn't know whether
  the maintainers have acted yet. Take a proposal out of the file once it's carried out.
- An objection never puts the closing date back, and withdrawing it doesn't start a new period. As a
  reviewer's response, it can bring the date forward.
- A withdrawal that's dated after today takes effect on its date. An objection that's dated after
  today blocks at once.
- A team with too few members who may count, or with none, stalls the proposal. A number that it
  needs is never lowered to fit.
- `"all"` includes a member who has yet to join, has no free days or is on indefinite leave. The last
  two stall the proposal until they respond.
- The whole catalog is refused if a reviewer, kind or proposal is listed twice, a proposal's kind is
  unknown, or a response or an objection is dated before the announcement.
- A `joined`, or a catalog's `apps` or `teams`, that's `null` is taken as left out.
- A policy that's built in code may name a team twice, and then needs the larger number, where the
  whole team stands for its number for that proposal.
- A follower who was passed over is shown as having had a turn once they've had it, even if that's
  after the closing date. Their own list says `missed` until they respond or object.
- A newcomer's list says `missed` for a proposal that concerns them and closed before they joined.
- A response or an objection that's dated after today leaves the proposal on its reviewer's list until
  that date, though the label already allows for it.
- A name after `--for` that's blank or has a control character is a wrong option, so the exit code is 2
  even if the catalog is invalid.
