# Stealing the Wind

This is a game of neighboring wind farms on an invented Spanish plateau, the Páramo de Valdecierzo.
It's served as a JSON API, for players who like to work out an angle and then bargain over it.

Each player owns a few plots, builds turbines on them, and leaves a table of settings for each wind
direction. Every day, the service plays the weather through all the turbines, and tells each owner
what they made and who shaded them. Every turbine leaves slower air behind it. Angling a rotor pushes
that wake aside, which costs its owner a little and may gain a neighbor a lot, so owners pay each
other to turn aside. The richest owner leads.

## Running it
The examples on this page are one session. Run them in order, in one shell, from the project's
folder. They need curl, and the last needs openssl.

This builds the server, and starts a new game in a temporary folder, with days of 30 seconds.

```sh
stet build
export DATA=$(mktemp -d)
DAY_LENGTH=30s tmp/main > tmp/server.log 2>&1 &
SERVER=$!
until curl -sfo /dev/null 127.0.0.1:8080/healthz; do sleep 1; done
```

| Setting | Default | |
|-|-|-|
| `DAY_LENGTH` | `24h` | How often a day is played, in whole seconds from `1s` to `24h`. By default that's at midnight UTC. A new length applies to the current day, which may then end at once |
| `INVITATIONS` | | The codes that let players join. If it's unset or empty, anyone may |
| `HOST`, `PORT` | `127.0.0.1`, `8080` | Where it listens |
| `DATA` | `data` | The folder for its data. Reports are kept for good, at 0.6 to 5 MB a day on a full plateau |

## A first game
These three helpers pick a field out of a reply, join the game, and send a request as a player.

```sh
field() { sed -E "s/.*\"$1\":\"([^\"]*)\".*/\1/"; }
join() { curl -s 127.0.0.1:8080/join --json "{\"name\":\"$1\",\"password\":\"a long password\"}" | field token; }
call() { curl -s -w '\n' -H "Authorization: Bearer $1" -X "$2" "127.0.0.1:8080$3" ${4:+--json} ${4:+"$4"}; }
```

Ana and Bo join. Ana claims a plot and builds turbine 1 on it.

```sh
ANA=$(join ana); BO=$(join bo)
call $ANA POST /plots '{"plot":"F7"}'
call $ANA POST /turbines '{"x":4600,"y":5000}'
```

### Choosing a site
Before Bo builds, he has two sites on the open plot G6 appraised. An appraisal plays a typical year
on the plateau as it stands, and again with a plan. It costs nothing, changes nothing and needs no
land.

```sh
call $BO POST /appraisals '{"build":[{"x":5040,"y":4620}]}'
call $BO POST /appraisals '{"build":[{"x":4920,"y":4120}]}'
```

He'd sell €718,040 worth a year at the first, and €741,553 at the second. The first is worse because
it's southeast of Ana's turbine, where the usual wind puts it in her wake. He builds there anyway,
so the two have something to bargain over.

```sh
call $BO POST /plots '{"plot":"G6"}'
call $BO POST /turbines '{"x":5040,"y":4620}'
```

Open http://127.0.0.1:8080/map.svg?from=NW in a browser to see the wakes.

### Finding a price
A trial plays just one hour. This one shows that if Ana turned 20 degrees aside, she'd lose €8 in
that hour, and Bo would gain €21.

```sh
call $BO POST /trials '{"wind":{"from":"NW","speed":8},"changes":[{"turbine":1,"setting":{"yaw":20}}]}'
```

So he appraises a year of paying her €14 an hour to do it.

```sh
call $BO POST /appraisals '{"changes":[{"turbine":1,"from":"NW","setting":{"yaw":20}}],
  "deals":[{"turbine":1,"from":"NW","setting":{"yaw":20},"cents_per_hour":1400,"days":365}]}'
```

She'd turn aside for 1,412 hours, and he'd pay her €19,768. In `effects`, `gain_cents` shows her sales
falling by €10,535 and his rising by €31,388. `net_gain_cents` counts the payment too, and shows that
she'd be €9,233 better off, and he €11,620. Both stay above 0 at any price from €8 to €22 an hour. At
€14 he'd net €729,660, which is still less than the second site earns with no deal.

### Making a deal
Bo offers those terms. Ana accepts, and sets her table to keep the promise.

```sh
DEAL=$(call $BO POST /deals '{"terms":{"turbine":1,"from":"NW","setting":{"yaw":20},"cents_per_hour":1400,"days":365}}' | field id)
call $ANA POST /deals/$DEAL/accept
call $ANA PUT /turbines/1/settings/NW '{"yaw":20}'
```

Once a day has been played, Bo's report shows what he made, what he lost to Ana, and what he paid
her. He pays nothing on a day when the wind never comes from the northwest.

```sh
sleep 31
call $BO GET /reports
```

### Pricing a renewal
The deal runs for 365 days, which is about three hours in this game. To weigh what follows it, list
it in `without_deals`. The whole reply, `before` included, is then what it would be if that deal had
already ended.

```sh
# If it lapses and Ana turns back, she gains 10,535 euros a year, and Bo loses 31,388.
call $BO POST /appraisals '{"without_deals":["'$DEAL'"],"changes":[{"turbine":1,"from":"NW","setting":{"yaw":0}}]}'

# If it's renewed at 10 euros an hour instead, she gains 14,120, and he loses as much.
call $BO POST /appraisals '{"without_deals":["'$DEAL'"],
  "deals":[{"turbine":1,"from":"NW","setting":{"yaw":20},"cents_per_hour":1000,"days":365}]}'
```

Both do better with the renewal, Ana by €3,585 and Bo by €17,268. He can offer it now, and she can
accept once the deal has ended.

## A game by invitation
An open game can be won by spare accounts, which pay their maker and are deleted with their debt.
They can also take all the land, for free and for good. To prevent both, make one code for each
player, and list them all in `INVITATIONS`, with commas between them. This restarts the same game
with three codes.

```sh
kill $SERVER; wait $SERVER
for player in 1 2 3; do openssl rand -hex 16; done > tmp/codes.txt
INVITATIONS=$(paste -sd, tmp/codes.txt) DAY_LENGTH=30s tmp/main > tmp/server.log 2>&1 &
SERVER=$!
until curl -sfo /dev/null 127.0.0.1:8080/healthz; do sleep 1; done
```

A player sends their code to `POST /join` as `invitation`. Cy joins with the first, and that's the
end of the session, so the server is stopped.

```sh
curl -s -w '\n' 127.0.0.1:8080/join --json '{"name":"cy","password":"a long password","invitation":"'$(head -1 tmp/codes.txt)'"}'
kill $SERVER; wait $SERVER
```

A missing, unlisted or used code gets 403 `needs_invitation`. Invitations don't stop two players
from colluding.
- A code is 16 to 64 ASCII letters, digits or hyphens, and case matters. Make them random, since
  nothing limits guesses. Spaces around a code, empty items and repeats are ignored. With a bad
  code, or commas and no code, the service doesn't start.
- Only a join that succeeds uses up its code. It then stays used for good, even if its account is
  deleted, or it's taken off the list and put back.
- Restart the service to change the list. Existing accounts play on, whatever it says.
- In an open game, a code that's sent is ignored, and isn't used up.

## The rules
- **Land.** The plateau is 12 by 12 plots of 800 m, from A1 in the southwest to L12. `x` is meters
  east of that corner, and `y` is meters north. Each owner may claim three plots. The middle 4 by 4
  are open first, and another ring opens whenever three quarters of the open land is owned.
- **Turbines** cost €3,000. A plot holds three, 240 m apart and 120 m from its edges. Each has a
  120 m rotor and makes up to 3 MW, which it reaches at 11 m/s. It's parked if the air that reaches
  it is under 3 m/s, or in a storm of 25 m/s. Output sells for 6 cents a kWh.
- **Settings.** A turbine's table has a setting for any of the 16 compass points that the wind may
  come from. `yaw` is -30 to 30 degrees, and a positive one pushes the wake to the right, looking
  downwind. `power` is 0 to 100 percent, and taking less leaves a weaker wake. They default to 0 and
  100. In a gale of 15 m/s or more, a rotor faces the wind whatever its table says.
- **Days.** Each has 24 hours of weather, which stray at most two compass points and 3 m/s from the
  forecast. The wind is usually from about northwest. Everyone with a turbine or a running deal gets
  a report of the day.
- **Loss** is how much more a turbine would have made, with the same table, alone on the plateau.
  It's blamed on the turbines whose wakes it stood in, by the square of each wake's depth there.
- **Deals.** A deal names a turbine, a wind direction, a setting, a price (up to €1,000 an hour) and
  a number of days (up to 365). Either side may offer it. Once the other accepts, it starts with the
  next day to be played, and can't be canceled, though it ends if the turbine is taken down or either
  party deletes their account. It pays for each hour in which that wind blew and the turbine really
  used exactly that setting. It doesn't force that setting, so a broken promise simply earns nothing.
  Nobody may pay for one promise twice at once.
- **Offers.** Accepting one ends every other open offer with the same payer, turbine, direction and
  setting, whichever of the two made it. One that's made while the deal runs stays open, and can be
  accepted once the deal has ended. That's how a deal is renewed.
- **Limits on offers.** An owner's running deals and the open offers that they've made come to at
  most 100. An offer's payer has to own a plot when it's made, and its maker can't give up their last
  plot while it's open.
- **Secrets.** Plots, turbines, tables and exact balances are public. Only you see your reports, and
  only its two parties see a deal.

## Routes
Send the token from `/join` or `/login` as `Authorization: Bearer TOKEN`, except to the routes marked
public. A refusal has an `error` code and a `message`. Energy is in watt-hours, money in cents, and
speed in m/s.

| Route | |
|-|-|
| `POST /join`, `POST /login` | Public. `{name, password}`. To join a game by invitation, add `invitation` |
| `POST /logout`, `DELETE /me` | End this session, or delete the account. Deleting needs `{password}`, except in the first ten minutes after logging in. A wrong one gets 403 `bad_password` at any time |
| `GET /plateau` | Public. The day, when it ends, its forecast, the standings and the open plots. The standings list each owner who has land or whose balance isn't 0, richest first |
| `GET /climate` | Public. The `winds` of a typical year, with the `hours` of each direction and 1 m/s band. They're always the same 8,760 hours |
| `GET /map.svg?from=NW&speed=8` | Public. A picture of the wakes, by default in the forecast's wind |
| `GET /healthz` | Public. 200 while the server is up |
| `POST /plots`, `DELETE /plots/:plot` | Claim `{plot}`, or give up an empty one. Withdraw your offers before giving up your last, or you get 409 `has_open_offers` |
| `GET /turbines`, `GET /turbines/:number` | Public. Where they stand, and their tables |
| `POST /turbines`, `DELETE /turbines/:number` | Build at `{x, y}`, or take one down |
| `PUT /turbines/:number/settings` | Replace the table, as in `{"settings":{"NW":{"yaw":20},"W":{"power":80}}}` |
| `PUT /turbines/:number/settings/:from` | Set one direction to `{yaw, power}` |
| `POST /trials` | Who would gain and lose in one hour of `wind`, with `changes` to anyone's settings |
| `POST /appraisals` | What a plan would be worth over a year, or over any `winds`, as below |
| `POST /deals` | Offer to pay on `{terms}`. For your own turbine, add the name of the `payer` |
| `POST /deals/:id/accept`, `DELETE /deals/:id` | Accept an offer, or decline or withdraw it |
| `GET /deals`, `GET /deals/:id` | Your offers and running deals |
| `GET /reports` | Your output, loss, who shaded you, whom you shaded, and payments, latest day first |
| `GET /reports/:day` | The same for one day, with the weather and each turbine's hours, numbered from 0 |

`GET /deals` and `GET /reports` take `limit` (up to 100), and `from`, which is the last page's `next`.
That's all that `from` is for. It isn't a day's number, and a made-up one isn't refused.

## Appraising a plan
The body of `POST /appraisals` is a plan. All its fields are optional.

| Field | |
|-|-|
| `winds` | 1 to 500 of `{from, speed, hours}`, by default the climate. `hours` is 1 to 8,760, by default 1, so a report's `weather` can be sent as it is |
| `without_deals` | Up to 100 ids of your running deals, to treat as ended. Repeats are ignored, and any other id gets 409 `no_such_deal` |
| `remove` | The numbers of your turbines to take down. Their deals end |
| `build` | New turbines as `{x, y, settings}`, on your plots or open ones, under the rules for claiming and building |
| `changes` | `{turbine, from, setting}` for anyone's standing turbines. The last for a turbine and direction wins |
| `deals` | Up to 100 `terms`. You're paid for your own turbine, and pay for anyone else's, but not twice for one promise |

A plan with several faults is refused for the first, and the order isn't the table's, because sites
are checked last. A body that doesn't fit the table gets 400. After that, the order is:
1. `without_deals` gets 409 `no_such_deal`.
2. `remove` gets 409 `no_such_turbine`, or 403 `not_your_turbine`.
3. `changes` gets 409 `no_such_turbine`, even for a turbine that the plan itself removes.
4. `deals` gets 409 `no_such_turbine` in the same way, or 409 `already_paid_for`.
5. `build` gets the 409 that claiming the plot or building there would, such as `plot_taken` or
   `too_near_edge`.

| Reply | |
|-|-|
| `hours` | The winds' total |
| `effects` | Each `owner` whose output would change or whose `net_gain_cents` isn't 0, even you if you have no land. It has `before_wh`, `after_wh`, `gain_cents` and `net_gain_cents`, and is ordered by `gain_cents`, greatest first, and then by name |
| `before`, `after` | Your `output_wh`, `loss_wh`, `sales_cents`, `receive_cents`, `pay_cents` and `net_cents`. Running deals that aren't left out count on both sides, and proposed ones after, for all the hours, whatever their days. Offers don't count |
| `deals` | The `hours` and `cents` of each proposed deal |
| `building_cents` | What the new turbines cost, which isn't in `net_cents` |

An owner's `net_gain_cents` is their `gain_cents`, plus the change in what they receive, less the
change in what they pay. It counts the same deals as `before` and `after`, which are **only yours.** A
neighbor's deals with other people are secret, so their figure can be far off, and can even have the
wrong sign. If Cy pays Ana to turn aside, Bo is shown that she'd gain by turning back, when she may
lose. A deal that you propose for your own turbine names no payer, so it's taken from nobody's
figure.

An appraisal takes everyone's tables as they are now, and **neighbors may not keep them.** They may
change a table, build or leave on any day, and even a deal doesn't force a setting.

## What's proved, and what's only tested
The game makes three promises, and each is proved for every plateau and all weather.

1. **A turbine is never slowed by one that stands downwind of it.** In any hour, it's slowed only by
   wakes from turbines that stand strictly upwind, and only those are blamed.
2. **The losses blamed on individual neighbors add up exactly to the reported loss.** That holds for
   a turbine's hour, for its day, and for an owner's day.
3. **A deal pays only for the hours when the promised setting was really used.** It pays its price
   for each hour in which the turbine's report shows the promised wind and setting, and for no other.

All the proofs are about calls that return, so they don't rule out a panic. They trust the library's
store, and that sign-in finds the right member. Each subject below says what else is proved, and then
where the proofs stop.

### Wakes and blame
It's proved that a report's speeds are the wake model's, and that a speed is under the wind's only if
some turbine stood upwind. A reported hour's setting, output and loss follow from its wind, the
turbine's table and that speed, and slower air never gives more output. Each turbine is in its
owner's report and no other.

A report only blames a turbine that stood upwind that day, under its owner's name, and for no more
than was lost in those hours. It blames an owner for exactly what it blames on their turbines, and
each hour's shares are within a watt-hour of their exact proportions. What you're told that you cost
a neighbor is what they're told that they lost to you.

It's **only tested** that, within those bounds, a report's shares are the wake model's. So are the
model's own numbers, a rotor's output at each speed, the compass, and looking up a table's row.

### Payments and days
It's proved that a deal has one payment on each of its days, and none on any other day or while it's
only an offer. Both parties' reports have the same payment, and nobody else's has it. `net_cents` is
sales plus what's received, less what's paid, so deals neither make nor lose money. The reports that
are saved come from playing the day on all the stored turbines and running deals.

It's **only tested** that a day is played when it ends, that a report is sent as it was saved, and
that a crash or a power cut neither loses nor repeats a day or a payment.

### Saved data
These rules are proved for every route and job, and are also checked on every change.
- Nobody changes someone else's plots or turbines, and a turbine never moves.
- A deal starts only when one party offers it and the other accepts it unchanged, and it can't be
  altered. It ends just when its last day is played, its turbine is taken down, or a party's deleted
  account is cleared away.
- When a deal starts, no other offer between its two parties for that promise stays open.
- Nobody's running deals and the open offers that they've made grow past 100 together.
- An offer is only made if its payer has land, and nobody gives up their last plot while an offer
  that they made is open.
- A balance starts at 0, and only changes by the cost of a turbine that its owner builds, or by the
  `net_cents` of their report as that's saved. Only deleting the account gets rid of it.
- Days are played one at a time, and everyone with a turbine or a running deal gets a report. A
  saved report never changes, and is only deleted with its account.
- Nobody becomes an owner under exactly the name of another, and an owner's name never changes.
- A used invitation stays used.

It's also proved that you can accept an offer that was made to you, unless you're at your limit of
100 or its payer already pays for that promise, and that you can't accept one that has ended.

Two rules are **only checked on every change,** which is refused if it breaks one. A turbine stands
on its owner's land, and nobody pays for the same promise twice at once.

Counting an owner's deals and open offers is **only tested,** and the rules on the limit of 100 and
on the last plot take those counts on trust. It's also only tested that accepting an offer leaves
open those for other promises or other payers, that other valid requests are accepted, and that an
offer, a site or a table is saved as it was sent. The same goes for the other rules on land and
building.

### Appraisals
It's proved that an appraisal agrees with a real day. With the same weather, turbines and tables, its
output, loss and sales are those of that day's report, with the plan or without it, and each deal has
the same hours and cents in both. The compiler checks that the route saves nothing. These are proved
of its figures too:
- `receive_cents` and `pay_cents` add up the running deals that are counted, and in `after` your
  proposed ones too. A deal stops counting when the plan removes its turbine. `net_cents` is sales
  plus what you receive, less what you pay.
- `effects` lists just the owners whose output would change or whose `net_gain_cents` isn't 0, each
  with their own figures. Only your deals are counted, so a neighbor's real gain may differ.
- Your own `net_gain_cents` is your `net_cents` after, less your `net_cents` before. If you aren't
  listed, those two are equal.
- Proposing one more deal for a neighbor's turbine adds its cents to their `net_gain_cents`, takes as
  much from yours, and changes nobody else's.

These proofs suppose that no two players share a name, since `effects` goes by name.

It's **only tested** that those sums are given the right things to work on: the plateau as it stands,
your running deals less those in `without_deals`, and the plan's winds, removals, sites, changes and
deals as you sent them. A plan's refusals, `hours`, `building_cents`, the order of `effects`, and
that nobody is listed twice are also only tested.

### Privacy
It's proved that a stored report can only be read for the member that it's saved under, or by the
rule that compares it with their balance. Your list of deals has only your own. Other people's deals
make no difference to whether you can see, offer, accept or drop one, to the deal that you're shown,
or to the refusal that you get. Nor do they change the copy of the game from which your plan is
appraised.

It's **only tested** that the handlers pass on those answers and nothing more, and that no other
route, id or page depends on other people's deals. One test runs the server with and without a secret
deal, and an outsider has to be sent the same. It leaves out appraisals, which have tests of their
own, and the climate, which is a constant. Another plays a day with and without other people's deals.

Some things are **not hidden.** Balances are public, so a neighbor can work out to the cent what an
owner gained or lost by deals each day. Nothing checks what the timing of a reply gives away.

### Invitations and accounts
It's proved that in a game by invitation, the check on joining passes just the codes that are listed
and unused, and uses up the one that it passes and no other. In an open game, it passes all and uses
up none. Reading the setting and the code that's sent is **only tested.** So is the rest: that `/join`
makes the check as it saves the account, even in a race or a crash, and that no reply, log or saved
file has a code.

It's proved that only `DELETE /me` deletes an account. If it finds a password in the request, it has
the library ask for the right one, however recent the login. The library's check, its limit on
guesses, finding the password, and refusing one that isn't text are **only tested.** It's also only
tested that a departed owner's name, in capitals or not, is refused until they're removed, and is
then free.

### The rest is only tested
Nothing is proved of the weather, the map, the standings or the server's speed. Tests cover those,
and these larger cases:
- The climate is within 20 hours of 500 years of drawn weather, for each direction and band.
- test/run.stet plays a full plateau of 48 owners, 432 turbines and 2,400 deals, where a day takes
  about 60 ms.
- test/appraise.stet appraises plans on that plateau, while days are played and paid. Timed by hand,
  a year takes about a second, and the largest plan 1.5. The script runs a slower development build,
  and allows a year 15.
- slow/offers.stet accepts an offer for a turbine that has 14,300 from its neighbors, which is as many
  as the land allows, and then takes the turbine down. It's run by hand, as its first lines say.

`stet prove --thorough` checks the proofs, and `stet test --thorough --scripts` runs the tests.
NOTES.md has the rules that must always hold, and the finer ones that this page leaves out.
