// Runs the built server on a full plateau, and appraises the largest plans while days are played.
import exec
import json { Json }
import settings
import tasks
import web
import ./players {
  DealPage, Plateau, Report, Standing, Yawed, compass, fill_plateau, owner_count, start,
}

data Spell is Json { from: Text, speed: Int, hours: Int }
data Change is Json { turbine: Int, from: Text, setting: Yawed }
data Terms is Json { turbine: Int, from: Text, setting: Yawed, cents_per_hour: Int, days: Int }
data Site is Json { x: Int, y: Int }

data Earnings is Json {
  output_wh: Int,
  loss_wh: Int,
  sales_cents: Int,
  receive_cents: Int,
  pay_cents: Int,
  net_cents: Int,
}

data Effect is Json { owner: Text, gain_cents: Int, net_gain_cents: Int }
data Appraisal is Json { hours: Int, effects: List<Effect>, before: Earnings, after: Earnings }

fn check_appraisal_of_day(api: web.Client, day: Int) {
  Report { summary, weather } = api.get_json<Report>("/reports/{day}")
  reported = Earnings {
    output_wh: summary.output_wh,
    loss_wh: summary.loss_wh,
    sales_cents: summary.sales_cents,
    receive_cents: summary.to_receive.sum(payment => payment.cents),
    pay_cents: summary.to_pay.sum(payment => payment.cents),
    net_cents: summary.net_cents,
  }

  appraised = api.post_json<Appraisal>("/appraisals", json.object().put("winds", weather).finish())
  if appraised.before != reported or appraised.after != reported {
    panic("an appraisal disagrees with its day")
  }
}

// A new setting for each of these turbines, in every wind.
fn turn_all(first_turbine: Int) -> List<Change> {
  var changes = List<Change>()
  for turbine in first_turbine..=owner_count * 9 {
    for from in compass.words() {
      changes.push(Change { turbine, from, setting: Yawed { yaw: -30 } })
    }
  }

  changes
}

// The limit is 5 seconds, but a script gets a development build, which takes three times as long.
const year_limit = 5s * 3

fn appraise_a_year(api: web.Client) {
  plan = json.object().put("changes", turn_all(1)).finish()
  started = Clock.monotonic()
  year = api.post_json<Appraisal>("/appraisals", plan)
  if Clock.monotonic() - started > year_limit { panic("a year's appraisal is too slow") }
  if year.hours != 8_760 or year.effects.size != owner_count { panic("the year is incomplete") }
}

// The first owner moves all nine turbines, with as many winds, changes and deals as there can be.
fn appraise_the_largest_plan(api: web.Client) {
  points = compass.words().list()
  winds = List.filled_by(500, i => Spell { from: points[i % 16], speed: 5 + i % 9, hours: 8_760 })
  sites = List.filled_by(9, i => {
    stood = api.get_json<Site>("/turbines/{i + 1}")
    Site { x: stood.x + 10, y: stood.y }
  })

  deals = List.filled_by(100, i => {
    Terms {
      turbine: 10 + i,
      from: "NW",
      setting: Yawed { yaw: -30 },
      cents_per_hour: 100_000,
      days: 1,
    }
  })

  plan = json.object()
    .put("winds", winds)
    .put("remove", List.filled_by(9, i => i + 1))
    .put("build", sites)
    .put("changes", turn_all(10))
    .put("deals", deals)
  appraised = api.post_json<Appraisal>("/appraisals", plan.finish())
  if appraised.hours != 500 * 8_760 or appraised.after.receive_cents != 0 {
    panic("the largest plan is misjudged")
  }

  own = appraised.effects.first_where(effect => effect.owner == "owner0")?.net_gain_cents
  if own != appraised.after.net_cents - appraised.before.net_cents {
    panic("the caller's net gain isn't the change in their net")
  }

  // Each of the plan's deals has a payer.
  if appraised.effects.sum(effect => effect.net_gain_cents - effect.gain_cents) != 0 {
    panic("deals make or lose money")
  }
}

// Each owner has as many deals as a plan may leave out.
fn appraise_without_any_deals(api: web.Client) {
  ids = api.get_json<DealPage>("/deals?limit=100").deals.map(deal => deal.id)
  year = api.post_json<Appraisal>("/appraisals", json.object().put("without_deals", ids).finish())
  if ids.size != 100 or year.before.receive_cents != 0 or year.before.pay_cents != 0 {
    panic("a deal that was left out is counted")
  }
}

fn next_day(api: web.Client) -> Int { api.get_json<Plateau>("/plateau").day }

// A day ends every second, and at least half of those have to be played on time.
fn appraise_as_days_pass(api: web.Client) {
  (day, started) = (next_day(api), Clock.monotonic())
  while Clock.monotonic() - started < 6s { appraise_a_year(api) }
  seconds = (Clock.monotonic() - started).seconds()
  if next_day(api) - day < seconds / 2 { panic("appraisals hold up the days") }
}

fn check_each_day_paid_once(api: web.Client, name: Str) {
  plateau = api.get_json<Plateau>("/plateau")
  var cents = -9 * 300_000
  for day in 1..plateau.day {
    cents += api.get_json<Report>("/reports/{day}").summary.net_cents
  }

  if not plateau.standings.has(Standing { owner: name, balance_cents: cents }) {
    panic("a day wasn't paid once")
  }
}

fn main() {
  url = settings.url("URL") else panic("URL isn't set")
  var server = start("24h", "")
  owners = fill_plateau(url)
  _ = exec.stop(server, :kill, 0s)
  server = start("1s", "")

  day = next_day(owners[0])
  deadline = Clock.monotonic() + 60s
  while next_day(owners[0]) == day {
    if Clock.monotonic() > deadline { panic("no days are played") }
    _ = tasks.sleep(200ms)
  }

  for api in owners[..4] { check_appraisal_of_day(api, day) }
  appraise_the_largest_plan(owners[0])
  appraise_without_any_deals(owners[0])
  appraise_as_days_pass(owners[0])
  for i, api in owners { check_each_day_paid_once(api, "owner{i}") }
  _ = exec.stop(server, :term, 10s)
}
