# Notes

## What must always hold
1. My turbine is never slowed by one that stands downwind of it, or level with it.
2. The losses blamed on individual neighbors add up exactly to the loss that I'm shown.
3. A deal pays only for the hours when the promised setting was really used, and for all of those.
4. I'm only bound by a deal that I agreed to, and what I pay is what my neighbor gets.
5. Nobody else can change my plots, my turbines or their settings.
6. Each day is played and paid once, and its report never changes.
7. Nobody else sees my reports, and only its two parties see a deal. No reply, appraisal or refusal
   depends on other people's deals, apart from the public balances.
8. My balance only changes by what I pay to build, and by the `net_cents` of each day's report.
9. In a game by invitation, nobody joins without a listed code, and a code never admits a second
   account. No reply, log or error shows a code.
10. No two owners have the same name at once.
11. An appraisal and a real day agree exactly. With the same weather, turbines, tables and deals, my
    output, loss, sales and payments are my report's.
12. An appraisal changes nothing in the game.
13. My own `net_gain_cents` is exactly my `net_cents` after, less my `net_cents` before. If I'm not
    listed in `effects`, those two are equal.
14. What a proposed deal for a neighbor's turbine adds to their `net_gain_cents` is exactly what it
    takes from mine.
15. A wrong password never deletes my account.
16. Once we've agreed a deal, no other offer between us for that promise that was open then can ever
    bind me. This has one limit, under "An older version's data".

## Other rules
These are the rules that neither SPEC.md nor README.md gives.

### Accounts and names
- A join that lacks a good code gets `needs_invitation` even if its name is taken, and so does one
  whose `invitation` isn't text. A player whose join's reply was lost should log in instead.
- An `INVITATIONS` of nothing but spaces stops the service from starting, and doesn't open the game.
- Names that merely look alike, such as "ana" with a Latin and a Cyrillic a, are different names. A
  name that looks like an email address is only a name, and doesn't show that the address is theirs.
- The map shows U+FFFD in place of any character of a name that XML forbids.
- `DELETE /me` looks for a password only in the body's `password` field. Any value there but null
  counts as one, even an empty text or a number.
- Deleting an account removes its plots, turbines, deals, balance and reports within moments. Until
  Ana is off the plateau, joining as "ana" or "ANA" gets 409 `taken`. Other people's reports keep the
  name that she had.

### Land and money
- An owner keeps their land however long they're idle.
- If enough plots are given up, the outer ring closes to new claims again. Its owners keep theirs.
- Taking a turbine down refunds nothing, and its number is never used again.
- A balance may be negative, and nothing is refused for lack of money. An owner who gives up all
  their land still has their balance, and still owes on their deals.

### Days
- A change counts for the whole current day, since all 24 hours are played at its end.
- If the server is down at the end of several days, it plays just one when it's back, and no day's
  number is skipped.
- Turbines that are less than a meter apart along the wind count as level.
- An owner's turbines shade each other too, so an owner can be in their own list of those to blame.
- A day's sales are rounded down to a cent.

### Offers and deals
- A payer may be named in any spelling that logs them in.
- Several neighbors may pay for the same promise, both in the game and in a plan.
- A promise to stop a turbine earns nothing in an hour when it would have been parked anyway.
- An offer doesn't expire. It lasts until it's accepted, declined or withdrawn, its turbine is taken
  down, or the two agree another for its promise. A deal or an offer that has ended gets 404, and the
  reports are its only record.
- An offer holds one of its maker's 100 places, so only the caller's own count is ever a reason to
  refuse an accept. An owner who is at their 100 can't accept, even if the offers that it would end
  would make room, and an accept that's refused ends no offers.

### Appraisals
- An appraisal is of the plateau as it stood when it was asked for.
- A turbine that a plan builds has no number, so the plan's changes and deals can't name it.
- A plan's own claims don't open another ring, and removing a plot's turbines doesn't give it up. A
  plan makes nobody an owner, so it never gets `taken` for the caller's name.
- A plan's deals don't count toward the caller's 100, and the caller needs no land to pay for them.
- Repeats count toward the 100 ids that `without_deals` may list. An unknown id, an offer and other
  people's deal all get the same refusal.

### Size and speed
- On a full plateau, a year's appraisal that's asked for alone answers within 5 seconds. Many at once
  take longer, and if too many are under way, or more than four of one caller's, the next may get 429.
- A plan's body may take 2 MiB, which holds a change to every turbine in every direction.
- Each account that ever held a plot makes the standings, the map, trials and appraisals a little
  slower, until it's deleted.

### An older version's data
- An upgrade ends no offers, so rule 16 only covers deals that are agreed after it. An offer that an
  older version left open beside an agreed deal can't always be told from a renewal, and can still
  be accepted. Players should withdraw any that they no longer mean.
- The same goes for offers that were saved over their maker's limit of 100, or for a maker with no
  land. They stay open, and can be accepted.
- Someone whom an older version let join under a departed owner's name gets 409 `taken` for their
  first plot, until that owner is off the plateau.
- If an older version saved two owners with one name, no day is played until the departed one is
  removed. That can make the first day after an upgrade up to a minute late.
