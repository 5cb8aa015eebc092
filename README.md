# Volunteer Objection Periods

A volunteer app catalog accepts listings and removals if nobody objects, but people miss decisions while
they're away. This program tells the catalog's maintainers when a proposal has been open long enough for
silence to mean consent.

It counts each reviewer's own available days since the announcement. It then gives the earliest date on
which enough reviewers from every required team have had their turn, and says who is still awaited. It
can also wait for an app's followers, and tell each reviewer what they'd miss.

It's a [Stet library](#the-library), with a small command that drives it. The rules for who counts and
when a proposal closes are [proved](#whats-proved). Decoding the file, matching names and the command's
options are [only tested](#whats-only-tested). Read the [limits](#limits) before you rely on it.

## An example

You keep the reviewers, the kinds of proposal and the proposals in one file. This one is
[demo/catalog.json](demo/catalog.json):

    {
      "reviewers": [
        {"name": "ann", "teams": ["security"], "free_days": ["mon", "tue", "wed", "thu", "fri"]},
        {"name": "bob", "teams": ["security"], "free_days": ["sat", "sun"]},
        {"name": "cy", "teams": ["security", "licensing"], "free_days": ["tue", "thu"],
         "absences": [{"from": "2027-01-06", "to": "2027-01-17"}]},
        {"name": "dee", "teams": ["licensing"], "free_days": ["mon", "wed", "fri"],
         "conflicts": ["chess"]}
      ],
      "kinds": [
        {"name": "listing", "available_days": 2, "quorums": [{"team": "security", "needs": 1}]},
        {"name": "removal", "available_days": 3,
         "quorums": [{"team": "security", "needs": 2}, {"team": "licensing", "needs": 1}]}
      ],
      "proposals": [
        {"id": "101", "kind": "listing", "app": "maps", "authors": ["zed"], "announced": "2027-01-04"},
        {"id": "102", "kind": "removal", "app": "chess", "authors": ["ann"], "announced": "2027-01-04",
         "responses": [{"by": "bob", "on": "2027-01-06"}]},
        {"id": "103", "kind": "listing", "app": "torch", "authors": ["zed"], "announced": "2027-01-05",
         "objections": [{"by": "dee", "on": "2027-01-06"}]}
      ],
      "outsiders": ["zed"],
      "apps": ["chess", "maps", "torch"]
    }

From this folder, build the command, and ask where the proposals stand on Thursday, 2027-01-07:

    stet build src/objection-periods/main.stet -o tmp/objection-periods
    tmp/objection-periods demo/catalog.json --today 2027-01-07

It prints a report on each proposal:

    101 (listing of maps): accepted
      earliest closing date: 2027-01-07
      security: 1 counted, 1 needed
        counted: ann

    102 (removal of chess): open
      earliest closing date: 2027-01-22
      security: 1 counted, 2 needed
        counted: bob
        awaited: cy (1 of 3 days, counts from 2027-01-22)
        excluded: ann (author)
      licensing: 0 counted, 1 needed
        awaited: cy (1 of 3 days, counts from 2027-01-22)
        excluded: dee (conflict)

    103 (listing of torch): objected
      earliest closing date: 2027-01-08
      open objection from dee, dated 2027-01-06
      security: 0 counted, 1 needed
        awaited: ann (1 of 2 days, counts from 2027-01-08)
        awaited: bob (0 of 2 days, counts from 2027-01-11)
        awaited: cy (0 of 2 days, counts from 2027-01-22)

Proposal 101 is accepted, since ann has had Tuesday and Wednesday to look at it. Proposal 102 has bob's
response, but has to wait for cy, who's away until the 17th. Proposal 103 can't be accepted until dee
withdraws the objection.

To see what one reviewer has missed or can still review, give their name:

    tmp/objection-periods demo/catalog.json --today 2027-01-07 --for cy

That prints their list in place of the reports:

    missed: 101 (listing of maps), accepted, closing date 2027-01-07
    will miss: 103 (listing of torch), objected, closing date 2027-01-08
    to review: 102 (removal of chess), open, closing date 2027-01-22

## Running the command

The command is `objection-periods FILE [--today DATE] [--for NAME]`. The file `-` is standard input.
Without `--today`, it uses today's date at UTC−12, so that a day counts only once it's over everywhere.

| Exit code | Meaning |
|-|-|
| 0 | It printed the reports or the list, whatever the statuses are. |
| 1 | The catalog is invalid. |
| 2 | An option is wrong, the file can't be read, or the name after `--for` isn't a reviewer's. |
| 3 | Some of the output was lost. |

## Reading a report

A report begins with the proposal's status.

| Status | Meaning |
|-|-|
| `accepted` | The closing date has come, and no objection is open. |
| `objected` | An objection is open. |
| `open` | The closing date is still to come. Responses can bring it forward. |
| `stalled` | Waiting won't close it. A team has too few members who may count and will get their days. |

Each required team's members are then `counted`, `awaited` or `excluded`. A team that has enough awaits
nobody.

### Who counts

A reviewer counts once they've had their turn. That's when they respond or object, or have had as many
available days as the proposal's kind asks for. An available day is one of their free days on which
they aren't absent.

A day counts once it's over. The day of the announcement doesn't count, since the announcement may have
come at the end of it. So someone who's free every day, and needs two days after Monday's announcement,
counts from Thursday. A response or an objection counts on the day that it's made.

A reviewer is excluded, and never counts toward a proposal, if they're one of its authors, or have a
conflict of interest with its app or with any of its authors.

A reviewer may have a `joined` date. Neither that day nor any before it is an available day, and a
response or an objection from before then makes them count from that date. The objection blocks as any
does. Someone who has yet to join is awaited or excluded like any other member.

### A whole team

A kind has a quorum for each team that it requires, whose `needs` says how many of them have to count.
That may be `"all"`, written exactly so, in place of a number. It then needs every member of the team
who can count toward the proposal, which leaves out authors and those with a conflict. The team's line
gives that proposal's number:

      core: 1 counted, 3 needed (all)

If nobody in the team can count, it still needs one, so the proposal is stalled, even if its other teams
are complete.

### Followers

A reviewer may follow apps, whatever their teams. If a kind has a `follower_wait`, its proposals close
once every team is complete, and either each of the app's followers has had their turn or the wait has
ended. That's when so many calendar days after the announcement's day are over, or on 9999-12-31 if
that's sooner. Authors and those with a conflict are never waited for, and following fills no place in
a team.

If the kind has a wait and anyone follows the app, the report lists them after the teams:

      followers: wait ends 2027-01-19
        had a turn: bob
        awaited: ann (0 of 2 days, counts from 2027-01-11)
        excluded: dee (conflict)

From the wait's end, someone who hasn't had their turn is `passed over` instead of `awaited`.

## Reading a reviewer's list

A proposal concerns a reviewer if it requires one of their teams, even a complete one, or if they follow
its app, even with no wait. It doesn't if they're excluded, or have responded or objected by today. Each
one that does gets the first label that fits, or is left out if none does.

| Label | Meaning |
|-|-|
| `missed` | The closing date has come, and they hadn't had their turn by that date. |
| `will miss` | The closing date is still to come, and they won't have had their turn by then. |
| `to review` | It isn't accepted. |

A turn that's complete on the closing date is in time. Lines go by closing date, with those that have
none last, and ties in the catalog's order. An empty list is printed as `nothing for cy`.

## The catalog file

It's a JSON object of lists, as in the example above. The lists and fields that are in brackets below
may be left out, and unknown ones are refused. Dates are written as `2027-01-07`.

| List | Fields of each entry |
|-|-|
| `reviewers` | `name`, `teams`, `free_days` (`mon` to `sun`), [`absences`: each `from` and `to`, both included], [`conflicts`: names of apps or people], [`joined`], [`follows`: names of apps] |
| `kinds` | `name`, `available_days`, `quorums`: each a `team` and how many of it the kind `needs` (at least 1, or `"all"`), [`follower_wait`: at least 1, or `null` for no wait] |
| `proposals` | `id`, `kind`, `app`, `authors`, `announced`, [`responses`: each `by` and `on`], [`objections`: each `by`, `on` and perhaps the date it was `withdrawn`] |
| [`outsiders`] | Just a name, of someone who isn't a reviewer |
| [`apps`] | Just a name, of an app |
| [`teams`] | Just a name, of a team |

For indefinite leave, end the absence on `9999-12-31`.

A misspelled name would rule nobody out, or lose a member or a follower, so the catalog is refused unless:

- Every author is a reviewer or an outsider. Someone who's listed as both is the reviewer.
- Every proposal's app is in `apps`, if that's given, even empty. If it's left out, the apps are those
  that the proposals name, so give it if anyone follows or has a conflict with an app that has no
  proposal.
- Every conflict names a reviewer, an outsider or one of the apps, and not both a person and an app.
- Everything that a reviewer follows is one of the apps.
- Every team that a kind names is in `teams`, if that's given, even empty, whether or not a proposal
  uses that kind. If it's left out, the teams are those that the kinds name, so give it if anyone is in
  a team that no kind needs.
- Each of a reviewer's teams is one of the teams.

Repeats in `outsiders`, `apps`, `teams` and `follows` are harmless. Anyone may respond or object, even
an author, a reviewer with a conflict or someone who isn't listed.

The whole catalog is also refused if:

- A reviewer, a kind or a proposal is listed twice, or a proposal's kind isn't listed.
- A kind names a team twice, even if no proposal uses that kind.
- A response or an objection is dated before the announcement.

[NOTES.md](NOTES.md) has the rules for rarer cases, such as a response that's dated after today.

## Limits

- A misspelling that's itself on a list can't be caught. If bobb is an outsider, bob counts toward a
  proposal of his that's typed as by bobb. Without `apps`, a proposal's misspelled app is taken for a
  new one.
- A misspelled team that's itself one of the teams can't be caught either. If core and code are both
  teams, a member of core who's typed as in code isn't waited for. Without `teams`, a kind's misspelled
  team is taken for a new one, which stalls its proposals.
- A conflict can't tell a person from an app of the same name, so one of them must be renamed before
  anyone has a conflict with either. A shared name that no conflict uses is fine.
- Apart from the forms and marks that [NOTES.md](NOTES.md) lists, look-alike characters make different
  names. So bob with a Cyrillic o isn't bob.
- Values that a caller builds in code aren't checked against the lists. Only the command and
  `Catalog.from_json` do that.
- Changes to a reviewer's teams or free days have no history. They apply to days that have passed too,
  so adding a team or a free day can get an old proposal accepted at once. A new member can reopen an
  accepted proposal that needs all of their team, however long ago it closed.
- Following has no history either. A new follower can reopen an accepted proposal whose wait hasn't
  ended, and their list says that they missed those that closed before their turn.
- Changes to a kind have no history, so they apply to past proposals too. Raising its `available_days`
  can reopen an accepted proposal, and lowering a `needs` can get an open one accepted at once.
- An announcement that's typed with last year is accepted unseen, and an absence that's typed so
  protects nobody. Neither gets a warning.
- A kind has no shortest period, so one quick response can get a proposal accepted on the day that it's
  announced.
- An objection blocks only its own proposal, and not the same one entered again under another id.
- A conflict between two people goes one way. If ann lists a conflict with bob and he lists none, he
  still counts toward her proposals.
- A caller who decodes a proposal's JSON leniently, as `json.decode` does, loses a misspelled list of
  objections, which `Catalog.from_json` would refuse.

## What's proved

A proved rule holds for every input, and not just for those that a test tries. A roster is the list of
reviewers, a policy is what one kind of proposal requires, and a decision is what a report shows.

These hold for every roster, policy, proposal and date that the library is given. They take each name
as it's written, so they don't protect against the misspellings under [Limits](#limits).

Who counts:

- A reviewer has had their turn exactly when they've joined, and have responded, objected or had the
  full number of available days. Only days after both the announcement and their joining are counted.
- A team's member counts exactly when they've had their turn, unless they're an author or have a
  conflict. Those are excluded, and never count.
- Nobody counts twice for a team. A roster is refused exactly when a name is on it twice.

When a proposal closes:

- The closing date is the earliest on which enough reviewers from every required team count and, if
  the kind has a wait, either every follower who isn't excluded has had their turn or the wait has
  ended. There's none only if no date up to 9999-12-31 will do.
- A quorum that's given as a number needs exactly that number.
- If the kind needs all of a team, nothing is accepted before each member who isn't excluded has had
  their turn, and the team is complete once they have. With no such member, it's never complete.
- Nothing closes before it's announced, or before someone other than its authors has responded or
  had an available day.

Its status:

- A proposal is `objected` exactly when an objection is open. Otherwise it's `accepted` if its closing
  date has come, `open` if that's still to come, and `stalled` if it has none.
- If nothing changes but the date, an `open` proposal is accepted from its closing date on and no
  sooner, and an `accepted` or `stalled` one stays so.

What a change to the roster can do, if it still lists the same people in the same order:

- Adding absences, giving someone a joining date or making it later never makes a proposal close
  sooner, lets one close that couldn't, or gets one accepted that wasn't.
- Following more apps never makes a proposal close sooner, stalls it, lets one close that couldn't, or
  delays it past the wait's end. With no wait, it doesn't move the date.

What the library returns:

- A decision lists exactly the open objections.
- For each team, it gives the number needed and whether the whole team was asked for. It lists exactly
  the members who count, and those who are excluded, with the reason. If too few count, it awaits all
  the other members, and otherwise nobody.
- It lists followers exactly when the kind has a wait and someone follows the app. The wait's end is
  right, and each follower is in the one group that fits them, in the roster's order. An accepted
  proposal awaits none of them.
- An awaited reviewer's days are the available days that they've had, which are fewer than they need.
  Their date is the first on which they'll have had their turn, and there's none only if no date will do.
- A reviewer's list has exactly the proposals, labels and order that are described above, with each
  decision's own status and closing date. So if a proposal concerns them and closes before their turn,
  it's there as missed or as one that they will miss. It's refused only for a name that isn't on the
  roster.
- `decide` always ends, and never panics.

These hold for the command, unless it panics or runs out of memory:

- Once the JSON has been decoded, the catalog has every reviewer and proposal unchanged, and each
  proposal has its own kind's policy. It's refused then exactly when a reviewer, kind or proposal is
  listed twice, a kind names a team twice, a conflict names both a person and an app, or a team, a
  conflict, a followed app or a proposal's kind, app or author is unknown.
- In a catalog that passes, no one conflict names both a proposal's app and a proposal's author.
- Only a catalog that has passed those checks gets a report or a list.
- A report has the decision's status and closing date, a line for each open objection, each team, and
  each counted, awaited and excluded member, then any wait's end and followers that the decision
  lists, and nothing else.
- Given a catalog and a date to report on, it prints each proposal's report once, in the file's order,
  unless the output is lost.

## What's only tested

Tests cover these, but no proof does:

- Which spellings are the same name, and which are refused. The proofs begin once names have been put
  in their normal form. The tests try every letter that has cases, every character that has a plainer
  form, and every dash, quotation mark, apostrophe and invisible character.
- Decoding the JSON, including the refusal of unknown fields, and reading a `needs` as a number or `"all"`.
- That a quorum reads back from JSON, bytes or CSV as itself, apart from a whole team in CSV, which is
  refused.
- How a name or a date is written in the report, since its proof uses the same code for that.
- How a reviewer's list is worded and printed, and that `--for` chooses it, for the name that's given.
- That the command uses the file and the date that it's given, or else today's date at UTC−12, and its
  error messages and exit codes, including which of a catalog's mistakes it reports.
- That a large catalog isn't slow. A script checks the statuses and dates of 1,000 proposals that each
  need two teams of 200, from 2,000 reviewers with 100 absences each. Measured by hand, that takes
  about 3 seconds and 40 MB. The script also checks it with whole teams, which take about as long, and
  with everyone following the app, which takes four times as long. A reviewer's list took about a tenth
  as long as the reports. Larger teams take longer: with all 2,000 in one team, the reports took 12 to
  22 seconds.
- That long lists of names aren't slow to check. A script tries 200,000 outsiders, as many apps, a
  conflict with each, and 200,000 teams.
- That a very long period, such as 999,999 days for a kind that has to wait for responses, isn't slow.

Whole decisions are also compared with a slow model on generated catalogs, in case a claim and the
code share a mistake.

The order of dates, and that a proposal has an author and a policy asks for at least one reviewer
and one day, are checked at run time, when the values are made. `Catalog.from_json` fails on a bad
one, and code that builds one itself panics.

## The library

In your own project, run `stet add DIR volunteers/objection_periods`, where DIR is this folder, and
write `import volunteers/objection_periods`. [objection_periods.stet](objection_periods.stet) lists
what that gives you.

Call `decide(roster, policy, proposal, today)`, as [demo/library.stet](demo/library.stet) does. It
reads no files and no clock. `closing_date` gives just the date, and `Catalog.from_json` reads a
catalog file. A decision's `followers` has that part of the report, and
`reminders_for(catalog, name, today)` gives one reviewer's list.

`Quorum { team, needs: 2 }` asks for a number, and `Quorum.all_of(team)` for a whole team. An optional,
such as `Headcount.of(n)`, doesn't compile as a `needs`. To read a quorum, call `number()`, which is
none for a whole team. In a decision, each team's `needs` is the number for that proposal, and
`needs_all` says whether the whole team was asked for.

### Saving a quorum

A quorum's `needs` is an i128. For a whole team it holds the largest one, which no Int can reach.

A record of yours that holds a quorum, a policy or a docket can be saved as JSON or as bytes, as in
[test/caller/quorums.stet](test/caller/quorums.stet). A `Flat<Quorum>` can be a row of CSV too. There a
whole team is written as `all`, but only a number can be read.

Bytes from before whole teams still read. If your project has a saved/ folder from then, `stet check`
asks you to confirm that, with `Quorum:same` and `Name:same`.

## Changing the code

[AGENTS.md](AGENTS.md) says where each part is. A change has to pass `stet prove --thorough` and
`stet test --thorough --scripts`.
