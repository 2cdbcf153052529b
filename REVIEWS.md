# Reviews

## 2027-01-08, at a1e0da2
**No bug found.** I read all the code, and tried these on the built server:
- README.md's figures for pricing a deal, and the edges of a plan: calm, gale and storm, repeated
  removals and promises, misspelled, repeated and null fields, huge numbers, and long lists.
- Names with markup, invisible characters and other spellings, parsing the map after each.
- Strangers on other people's plots, turbines and deals. Callers racing to accept one promise, build
  on one site, claim too many plots and use one invitation.
- A full plateau with random tables and 2,400 deals, played for 121 days while the server was killed
  12 times. Each day had one report for each owner, and each balance was their sum less building.
  On 12 days I worked out the payments afresh, and checked that the blame adds up and is upwind. On 9
  of those, five owners' appraisals of the day's weather matched their reports.
- Deleting ten of those owners at once while days were played, and joining under one's name.
- The largest plan (1.0 s), and a year with 634 former owners on the books (1.1 s).

### For the owner to decide
README.md or NOTES.md allows most of these, but each could hurt a player. Ana and Bo stand as in
README.md, and "the deal" is Bo paying her €14 an hour for a yaw of 20 in a northwest wind.

1. **A running deal counts for all of an appraisal's hours, even on its last day.** With one day of
   the deal left, Ana appraises turning back. She's shown €9,233 worse off, though from tomorrow it
   gains her €10,535 a year. Bo can't price a renewal at €10, and gets 409 `already_paid_for`. If Ana
   prices it, she's shown €14,120 better off, since both deals pay her all year.
2. **A neighbor's `net_gain_cents` can have the wrong sign,** which is NOTES.md's open question. With
   the deal running, Cy appraises paying Ana €1 an hour to turn back. He's shown that she'd gain
   €12,047. Her own appraisal of that plan shows her losing €7,721. The reply carries no warning.
3. **In an open game, a spare account is free money.** One paid Ana €48,000 in two days, when her
   sales were €2,079, and was then deleted with its debt. An open game is the default.
4. **An owner with no land has a balance that nobody can see,** not even they. That spare account
   left the standings when it gave up its plot, and went on paying. NOTES.md says that balances are
   public, and that a balance stays with such an owner.
5. **NOTES.md's 5 seconds for a year's appraisal only holds while few are asked for.** On four cores
   and a full plateau, 12 at once took up to 3.4 s. With all 48 owners asking at once, 32 waited 6 to
   12 s for an answer, and 3 got 429.
6. **Restarting with a shorter `DAY_LENGTH` can play a day at once.** Going from `1h` to `7s` did, so
   that day ended 27 minutes before the `ends_at` that players had been shown.

## 2027-01-08, at 919253e
**One bug found.** I looked where the review above didn't, and tried these on the built server:
- Asking owners with about 20 odd names to pay, odd bodies for tables, repeated idempotency keys,
  logging out, and paging through deals and reports.
- Trials on 69 turbines in 80 winds. They matched appraisals exactly, and a floating-point copy of
  the wake model within 1%. The map parsed in every direction, from calm to storm.
- Upgrading a game from the first version, 9602bd2. Its reports, deals and offers came through, and
  110 days later each balance was still the sum of its reports less building.
- A stop before the first day, a pause across two days' ends, a longer `DAY_LENGTH`, and a second
  server on the same data.
- Data files cut short, missing or corrupted. The server refused to start, gave 500 for the damaged
  reports, or lost nothing.
- Nearly the most deals that the limits allow: 286 owners with 64-byte names, and 14,300 running
  deals. It kept up with `1s` days for 120 days, and a year's appraisal took 1 s.

I didn't try a full disk, or setting the clock back.

### Bug: an owner with an @ in their name can't be asked to pay
**Input.** Play README.md's first game as far as the two turbines, but have Bo join as
`bo@example.com`. `GET /plateau` lists him under that name, with G6. Ana then sends `POST /deals`:

    {"payer":"bo@example.com",
     "terms":{"turbine":1,"from":"NW","setting":{"yaw":20},"cents_per_hour":1400,"days":30}}

**The right answer** is 201 and an offer to Bo, as when he's named `bo`. README.md says that either
side may offer a deal, and he owns a plot.

**The program** answers 409 `payer_has_no_land`, "The payer has to own a plot." So no neighbor can
ask him to pay, or counter his offer to pay with a higher price, and they're told a false reason. He
can't change his name, though he can still make offers himself. `bo@home`, `bo@` and `Wind @ Work`
fail too, and `@bo` works.

### For the owner to decide
1. **In an open game, one person can take all the land for good.** A script claimed all 144 plots
   with 48 accounts in under 2 s, at no cost, and a newcomer then had nowhere to build. NOTES.md says
   that an idle owner keeps their land, and whoever runs the game has no way to free it. README.md
   only warns that spare accounts can pay their maker.
2. **An old offer still binds after the two have settled on another.** Bo offered €22 an hour for 365
   days, and then €14 for one day, for the same promise. Ana accepted the second, and the first was
   refused as `already_paid_for`. Once that day was over, and Bo had taken down his only turbine, she
   accepted the first. It costs him about €31,000, and he can't cancel it. NOTES.md says that an
   offer lasts until it's withdrawn.
3. **A wrong password deletes the account** in the first ten minutes after logging in. `DELETE /me`
   with `{"password":"wrong password"}` got 204. README.md says that none is needed then, but a client
   that asks for it as a last check protects nobody.
4. **A `from` that isn't a page's `next` is never refused.** `GET /reports?from=50` gave the latest
   days, and not those from day 50.
