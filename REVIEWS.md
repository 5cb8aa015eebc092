# Reviews

## 2027-01-07, at 5d5e9fd

**No bug found.** The gaps below are for the owner to decide.

### What I tried

- 4,000 random catalogs against a day-by-day model of my own, comparing the whole report and one
  reviewer's list. They mixed whole teams, numbers, followers, joining dates, overlapping absences,
  conflicts, ties and future responses, around leap days and in the years 1 and 9999. All agreed.
- About 90 odd files, such as those with a strange `needs`, a repeated or unknown field, a huge number,
  a bad date or another encoding, and a file cut short at every byte. Each was rightly read or refused.
- Names in several scripts, wrong options, a link, a pipe, a full disk, and the output fed back in.
- The library from another project, with whole teams, a team named twice and a policy saved as JSON.
- Large catalogs of several shapes.

### For the owner to decide

I saw each of these. The worst come first, and README.md and NOTES.md didn't name 1 or 2.

Unless it says otherwise, each starts from this. ann (free on sat and sun) and bob (tue and wed) are in
core. A removal needs 2 days and all of core. The outsider zed announced a removal of maps on
2027-01-04. On 2027-01-07 it's open, closing on 2027-01-11.

1. **A typo in a member's team gets a whole-team proposal accepted without them.** With ann's teams as
   `["cor"]` or `["core, design"]`, it's accepted on 2027-01-07, with `1 counted, 1 needed (all)`. ann
   has had no day, and isn't in the report. With `["cor"]` her list is `nothing for ann`, and a `needs`
   of 2 stalls it, which would show the mistake. Should teams be checked against a list, as apps are?
2. **A new member reopens a whole-team proposal that was accepted.** On 2027-02-01 it has been accepted
   for three weeks. Add cy to core, free on tue and wed and joining on 2027-03-01, and it's open until
   2027-03-04. With a `needs` of 2 it stays accepted. Should `"all"` include someone who joins after
   everyone else has had their turn? A new follower within the wait, or a late objection, also undoes
   an acceptance.
3. **Changes apply to the past.** Change ann's free days to tue and wed, and it's accepted at once, on
   days that she never had. Taking her out of core gets it accepted too.
4. **Some typos let an author or someone with a conflict count.** With a `needs` of 1, bob alone gets
   it accepted if his own proposal is typed as by the outsider bobb. So he does if he has a conflict
   with maps, there's no `apps`, and a second proposal's app is typed as mapz. In the library nothing
   is checked: ann counts toward a proposal by anne.
5. **One person can complete two teams.** If it needs one of core and one of design, and bob is in
   both, his silence alone gets it accepted.
6. **`"all"` still stalls in two cases.** One is a team in which nobody can count, as when its only
   member is the author (the open question in NOTES.md). The other is a member on indefinite leave.
7. **A mistyped response gets no warning.** One by anne counts for nothing. If ann has no free days,
   one of hers that's dated 2072-01-05 shows the proposal as open until then, and not as stalled.
8. **An app and a person can share a name.** If ann's conflict is with an app called zed, she's also
   excluded from the person zed's removal of maps, and it's accepted on 2027-01-07 without her.
9. **In the library, `needs: Headcount.of(0)` asks for the whole team,** since the failed conversion
   gives none. A plain 0 panics, as README.md says.
10. **Very large teams are slow.** With 2,000 reviewers, 100 absences each and 1,000 proposals, the
    script's catalog took 2 s. With everyone in one team it took 12 s, or 21 s with the absences
    shuffled, and 83 s with everyone also in three whole teams and following the app (450 MB of
    reports). That's far beyond a volunteer catalog, so I don't count it as a bug.

## 2027-01-07, a second review, at f3dcbe5

**Two bugs found,** one that breaks callers of the library and a small one in names.

### Bug 1: a caller that saves a quorum as bytes, or reads one from CSV, no longer compiles

**Input.** Add the library to a new project, as test/package.sh does, and run `stet test` on this:

    import bytes { Bytes }
    import volunteers/objection_periods { Name, Quorum }

    data Saved { quorum: Quorum }
    Saved is Bytes

    test "a quorum with a number can be saved" {
      team = Name.of("core") else panic("that's a name")
      saved = Saved { quorum: Quorum { team, needs: 2 } }
      expect bytes.try_decode<Saved>(bytes.encode(saved)) == saved
    }

**The right answer.** It passes, as it does with the library at c776b9c, before whole teams. TICKET.md
says that "callers' code that makes a quorum with a number still works". README.md warns only code that
reads `needs`, and this doesn't.

**What it did.** It doesn't compile, and the fix that's offered is one that only the library can make:

    error: unmet-trait: This code can't name `volunteers/objection_periods.…`, so it can't have
    `Bytes` go through its parts. Fix: write `pub … is Bytes` in its module.

It's the same for a record that holds a `Policy` or a `Docket`, and for one with a `Flat<Quorum>` that
`is Csv`. Each of those worked at c776b9c. JSON still works.

### Bug 2: the Armenian apostrophe makes another name

**Input.** A reviewer in core is called `դ՚Արկ`, with the Armenian apostrophe (U+055A). A proposal that
needs one of core has the author `դ'Արկ`, with the plain one. `d՚arc` and `d'arc` do the same.

**The right answer.** The reviewer is excluded as the author, as `d’arc` is with a curly apostrophe.
NOTES.md says that "every apostrophe or quotation mark is `'`".

**What it did.** It refused the catalog, with `proposal 1 has the unknown author դ'արկ`. With that
spelling listed in `outsiders`, the author's own silence got the proposal accepted. The Hebrew geresh,
for which an apostrophe is often typed, does the same (`ג׳ון` and `ג'ון`).

### What else I tried

None of these showed a bug.

- 3,400 odd files, made by giving every field each kind of JSON value, leaving it out, repeating it,
  escaping its name or putting it in the wrong object. Also a catalog twice over, one inside another,
  and a million nested lists.
- 1,000 random catalogs without `"all"` against the command at c776b9c. The reports and a reviewer's
  list were the same, and so was the time on a large catalog.
- 1,000 with `"all"`, with their lists shuffled and the entries that may repeat doubled. No status or
  closing date moved.
- 100,000 names of mixed letters and accents. Each was the same name in other normal forms, and when
  it was copied from a report.
- Callers' code against both versions of the library, making a quorum from many kinds of number, and
  saving reviewers, a proposal and a decision as JSON.
- 100,000 responses, 100,000 objections, 20,000 kinds, 20,000 ties in a list, 1,000 authors and names
  of a million letters, each in under a second. 50 reviewers with 1,800 one-day absences each, and
  3,000 proposals, took 7 s.

### For the owner to decide

I saw each of these, and the first review has none of them. The worst come first, and each starts from
that review's catalog.

1. **Last year's date gets a proposal accepted unseen.** That's an easy slip in January. Typed as
   announced on 2026-01-04, it's accepted on 2027-01-04, the day of the real announcement, and ann's
   list is `nothing for ann`. If her absence from 2027-01-08 to 2027-01-17 is typed with 2026, it's
   accepted on 2027-01-11, while she's away, instead of on 2027-01-25. Should an old date get a warning?
2. **One quick response leaves no time to object.** With a `needs` of 1 and a response from bob on
   2027-01-04, it's accepted on the day of its announcement, and ann has already `missed` it. Should a
   kind have a shortest period?
3. **Proposing it again gets round an objection.** If ann objects, and the same removal is entered under
   another id, that one is accepted on 2027-01-11 with her counted, while her objection is still open.
   A listing and a removal of maps can also both be accepted.
4. **A list says `missed` while there's still time to speak.** With a `needs` of 1 and an open objection
   that bob made on 2027-01-04, ann's list says on the next day that she has missed it. It's still
   undecided on 2027-01-25, when she has had six days, and it isn't `to review` then either.
5. **A conflict between two people goes one way.** If ann lists a conflict with bob and he lists none,
   his silence alone gets her proposal accepted.
6. **A change to a kind applies to the past too.** On 2027-01-18 it has been accepted for a week. Raise
   `available_days` to 5, and it's open again. Lower `needs` to 1 on 2027-01-07, and it's accepted at
   once. README.md's Limits names only changes to reviewers.
7. **In the library, `json.decode<Proposal>` drops a misspelled `"objection"` list,** and `decide` then
   accepts the proposal. `Catalog.from_json` refuses that field.
8. **Taking out a finished proposal, as NOTES.md says to, can get the whole catalog refused.** That's
   when there's no `apps`, and someone follows the app that only that proposal named.
