# Reviews

## 2027-01-07, at 5d5e9fd

**No bug found.** The gaps below are for the owner to decide.

### What I tried

- 4,000 random catalogs against a day-by-day model of my own, comparing the whole report and one
  reviewer's list. They mixed whole teams, numbers, followers, joining dates, overlapping absences,
  conflicts, ties and future responses, around leap days and in the years 1 and 9999. All agreed.
- About 90 odd files, such as those with a strange `needs`, a repeated or unknown field, a huge number,
  a bad date or another encoding, and a file cut short at every byte. Each was rightly read or refused.
- Names in several scripts, wrong options, a link, a pipe, a full disk, and the output fed back in.
- The library from another project, with whole teams, a team named twice and a policy saved as JSON.
- Large catalogs of several shapes.

### For the owner to decide

I saw each of these. The worst come first, and README.md and NOTES.md didn't name 1 or 2.

Unless it says otherwise, each starts from this. ann (free on sat and sun) and bob (tue and wed) are in
core. A removal needs 2 days and all of core. The outsider zed announced a removal of maps on
2027-01-04. On 2027-01-07 it's open, closing on 2027-01-11.

1. **A typo in a member's team gets a whole-team proposal accepted without them.** With ann's teams as
   `["cor"]` or `["core, design"]`, it's accepted on 2027-01-07, with `1 counted, 1 needed (all)`. ann
   has had no day, and isn't in the report. With `["cor"]` her list is `nothing for ann`, and a `needs`
   of 2 stalls it, which would show the mistake. Should teams be checked against a list, as apps are?
2. **A new member reopens a whole-team proposal that was accepted.** On 2027-02-01 it has been accepted
   for three weeks. Add cy to core, free on tue and wed and joining on 2027-03-01, and it's open until
   2027-03-04. With a `needs` of 2 it stays accepted. Should `"all"` include someone who joins after
   everyone else has had their turn? A new follower within the wait, or a late objection, also undoes
   an acceptance.
3. **Changes apply to the past.** Change ann's free days to tue and wed, and it's accepted at once, on
   days that she never had. Taking her out of core gets it accepted too.
4. **Some typos let an author or someone with a conflict count.** With a `needs` of 1, bob alone gets
   it accepted if his own proposal is typed as by the outsider bobb. So he does if he has a conflict
   with maps, there's no `apps`, and a second proposal's app is typed as mapz. In the library nothing
   is checked: ann counts toward a proposal by anne.
5. **One person can complete two teams.** If it needs one of core and one of design, and bob is in
   both, his silence alone gets it accepted.
6. **`"all"` still stalls in two cases.** One is a team in which nobody can count, as when its only
   member is the author (the open question in NOTES.md). The other is a member on indefinite leave.
7. **A mistyped response gets no warning.** One by anne counts for nothing. If ann has no free days,
   one of hers that's dated 2072-01-05 shows the proposal as open until then, and not as stalled.
8. **An app and a person can share a name.** If ann's conflict is with an app called zed, she's also
   excluded from the person zed's removal of maps, and it's accepted on 2027-01-07 without her.
9. **In the library, `needs: Headcount.of(0)` asks for the whole team,** since the failed conversion
   gives none. A plain 0 panics, as README.md says.
10. **Very large teams are slow.** With 2,000 reviewers, 100 absences each and 1,000 proposals, the
    script's catalog took 2 s. With everyone in one team it took 12 s, or 21 s with the absences
    shuffled, and 83 s with everyone also in three whole teams and following the app (450 MB of
    reports). That's far beyond a volunteer catalog, so I don't count it as a bug.
