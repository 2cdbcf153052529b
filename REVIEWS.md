# Reviews

## 2027-01-08, at a1e0da2
**No bug found.** I read all the code, and tried these on the built server:
- README.md's figures for pricing a deal, and the edges of a plan: calm, gale and storm, repeated
  removals and promises, misspelled, repeated and null fields, huge numbers, and long lists.
- Names with markup, invisible characters and other spellings, parsing the map after each.
- Strangers on other people's plots, turbines and deals. Callers racing to accept one promise, build
  on one site, claim too many plots and use one invitation.
- A full plateau with random tables and 2,400 deals, played for 121 days while the server was killed
  12 times. Each day had one report for each owner, and each balance was their sum less building.
  On 12 days I worked out the payments afresh, and checked that the blame adds up and is upwind. On 9
  of those, five owners' appraisals of the day's weather matched their reports.
- Deleting ten of those owners at once while days were played, and joining under one's name.
- The largest plan (1.0 s), and a year with 634 former owners on the books (1.1 s).

### For the owner to decide
README.md or NOTES.md allows most of these, but each could hurt a player. Ana and Bo stand as in
README.md, and "the deal" is Bo paying her €14 an hour for a yaw of 20 in a northwest wind.

1. **A running deal counts for all of an appraisal's hours, even on its last day.** With one day of
   the deal left, Ana appraises turning back. She's shown €9,233 worse off, though from tomorrow it
   gains her €10,535 a year. Bo can't price a renewal at €10, and gets 409 `already_paid_for`. If Ana
   prices it, she's shown €14,120 better off, since both deals pay her all year.
2. **A neighbor's `net_gain_cents` can have the wrong sign,** which is NOTES.md's open question. With
   the deal running, Cy appraises paying Ana €1 an hour to turn back. He's shown that she'd gain
   €12,047. Her own appraisal of that plan shows her losing €7,721. The reply carries no warning.
3. **In an open game, a spare account is free money.** One paid Ana €48,000 in two days, when her
   sales were €2,079, and was then deleted with its debt. An open game is the default.
4. **An owner with no land has a balance that nobody can see,** not even they. That spare account
   left the standings when it gave up its plot, and went on paying. NOTES.md says that balances are
   public, and that a balance stays with such an owner.
5. **NOTES.md's 5 seconds for a year's appraisal only holds while few are asked for.** On four cores
   and a full plateau, 12 at once took up to 3.4 s. With all 48 owners asking at once, 32 waited 6 to
   12 s for an answer, and 3 got 429.
6. **Restarting with a shorter `DAY_LENGTH` can play a day at once.** Going from `1h` to `7s` did, so
   that day ended 27 minutes before the `ends_at` that players had been shown.
