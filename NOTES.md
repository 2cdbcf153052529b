# Notes

## Open questions about the spec
- Should an upgrade end the offers that an older version left open when a deal was agreed? It
  doesn't, so rule 16 only covers deals agreed since. No record says when a deal was accepted, so
  those can't always be told from renewals. Each stays open until it's withdrawn or declined, or the
  two agree another deal for its promise.

## What must always hold
1. My turbine is never slowed by one that stands downwind of it, or level with it.
2. The losses blamed on individual neighbors add up exactly to the loss that I'm shown.
3. A deal pays only for the hours when the promised setting was really used, and for all of those.
4. I'm only bound by a deal that I agreed to, and what I pay is what my neighbor gets.
5. Nobody else can change my plots, my turbines or their settings.
6. Each day is played and paid once, and its report never changes.
7. Nobody else sees my reports, and only its two parties see a deal. No reply, appraisal or refusal
   depends on other people's deals, apart from the public balances.
8. My balance only changes by what I pay to build, and by the `net_cents` of each day's report.
9. In a game by invitation, nobody joins without a listed code, and a code never admits a second
   account. No reply, log or error shows a code.
10. No two owners have the same name at once.
11. An appraisal and a real day agree exactly. With the same weather, turbines, tables and deals, my
    output, loss, sales and payments are my report's.
12. An appraisal changes nothing in the game.
13. My own `net_gain_cents` is exactly my `net_cents` after, less my `net_cents` before. If I'm not
    listed in `effects`, those two are equal.
14. What a proposed deal for a neighbor's turbine adds to their `net_gain_cents` is exactly what it
    takes from mine.
15. A wrong password never deletes my account.
16. Once we've agreed a deal, no other offer between us for that promise that was open then can ever
    bind me.

## Other rules
- An owner's turbines shade each other too, so an owner can be in their own list of those to blame.
- A deal doesn't force a setting. The turbine's owner keeps control of its table, and a broken
  promise simply earns nothing.
- A change counts for the whole current day, since all 24 hours are played at its end.
- Turbines, tables and exact balances are public.
- An idle owner keeps their land.
- Names that merely look alike, such as "ana" with a Latin and a Cyrillic a, are allowed.
- An `INVITATIONS` of nothing but spaces stops the service from starting, and doesn't open the game.
- A join that lacks a good code gets `needs_invitation` even if its name is taken, and so does one
  whose `invitation` isn't text. A player whose join's reply was lost should log in instead.
- Each account that ever held a plot makes the standings, the map, trials and appraisals a little
  slower, until it's deleted.
- A balance may be negative, and nothing is refused for lack of money. It stays with an owner who
  gives up all their land, and so do the deals that they pay for.
- If enough plots are given up, the outer ring closes to new claims again. Its owners keep theirs.
- Taking a turbine down refunds nothing. Its number is never used again.
- Turbines that are less than a meter apart along the wind count as level.
- A day's sales are rounded down to a cent. Each hour's blame is within a watt-hour of exact.
- An owner gets a report for each day on which they have a turbine or a running deal.
- A report keeps the names that owners had that day, even if they've since left.
- `DELETE /me` looks for a password only in the body's `password` field. Any value there but null
  counts as one, even an empty text or a number.
- Deleting an account removes its plots, turbines, deals, balance and reports within moments.
  Until Ana is off the plateau, joining as "ana" or "ANA" gets 409 `taken`. So does claiming a first
  plot, for someone whom an older version let join under her name.
- An offer lasts until it's accepted, declined or withdrawn, its turbine is taken down, or the two
  agree another for its promise. A deal or an offer that has ended gets 404, and the reports are its
  only record.
- An accept that's refused ends no offers. An owner who is at their 100 can't accept, even if the
  offers that it would end would make room.
- A payer may be named in any spelling that logs them in. A name that looks like an email address is
  only a name, and doesn't show that the address is theirs.
- An offer's payer has to own a plot when it's made. Its maker can't give up their last plot while
  it's open (`has_open_offers`), so there are never more than 100 open offers for each landowner.
  Offers that an older version kept for a maker with no land stay open.
- The map shows U+FFFD in place of any character of a name that XML forbids.
- Several neighbors may pay for the same promise, but one neighbor can't pay for it twice at once.
- A promise to stop a turbine earns nothing in an hour when it would have been parked anyway.
- An owner's running deals and the open offers that they've made come to at most 100. So an offer can
  be accepted however many deals its maker has, and only the caller's own count is ever a reason to
  refuse. Offers that were saved over that limit by an older version can still be accepted.
- If an older version saved two owners with one name, no day is played until the departed one is
  removed. That can make the first day after an upgrade up to a minute late.
- If the server is down at the end of several days, it plays just one when it's back, and no day's
  number is skipped.
- The climate is always the same 8,760 hours. Each direction's and each band's total is within 20
  hours of the weather's long-run average.
- On a full plateau, a year's appraisal that's asked alone answers within 5 seconds, and days are
  played meanwhile. Many at once take longer. Each is of the plateau as it stood when it was asked.
- A plan's body may take 2 MiB, which holds a change to every turbine in every direction. If too
  many long appraisals are under way, or more than four of one caller's, the next may get 429.
- Repeats count toward the 100 ids that `without_deals` may list. Its refusal comes before a plan's
  other 409s, and is the same for an unknown id, an offer and other people's deal.
- A turbine that a plan builds has no number, so the plan's changes and deals can't name it.
- A plan's own claims don't open another ring, and removing a plot's turbines doesn't give it up.
  A plan makes nobody an owner, so it never gets `taken` for the caller's name.
- A plan may be paid more than once for one promise, since several neighbors could pay for it. Its
  deals don't count toward the caller's 100, and the caller needs no land to pay for them.
- Someone who has given up their land but still pays the caller is listed in `effects`, with an
  output of 0, if the plan changes what they pay.
