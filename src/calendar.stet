// Plays each day when it ends, with the turbines as they stand at that moment.
import error
import random
import settings
import server/http
import server/jobs
import server/private_rows { Private }
import server/saved_state { Tx }
import ./day
import ./report { Report }
import ./state { State, database }
import ./weather
import ./wind { Wind }

pub data Calendar { day_length: Duration } where day_length >= 1s

pub fn Calendar.from_settings() -> Calendar {
  day_length = settings.duration("DAY_LENGTH") else 24h
  if day_length < 1s
      or day_length > 24h
      or day_length != Duration.from_seconds(day_length.seconds()) {
    fail settings.invalid("DAY_LENGTH", "it must be a whole number of seconds, from 1s to 24h")
  }

  Calendar { day_length }
}

// Days end at each multiple of their length since 1970, so by default at midnight UTC.
pub fn Calendar.end_of_day(self, now: Moment) -> Moment {
  Moment.from_ms((now.ms().floor_div(@day_length.ms()) + 1) * @day_length.ms())
}

// If the server was down at the end of several days, it plays just one of them when it's back.
pub fn add_daily_job(edit router: http.Router<Text>) {
  router.background(() => {
    jobs.every(database, "play a day", settings.Given<Calendar>.get().day_length, play_day)
  })
}

// The weather is drawn only now, so there's no way to learn it in advance.
fn play_day(edit state: State, edit tx: Tx) {
  claim before day.play(_, _, layout, _) { layout.has_unique_names() }

  // An older version may have saved a departed owner beside their namesake. They're about to be
  // removed, and this job is tried again.
  if state.layout().has_shared_name() { fail error.conflict("two owners still share a name") }

  var rng = random.new(Random.below(Int.max_value()))
  hours = weather.draw_hours(edit rng, state.forecast)
  report_day(edit state, hours)
  state.remove_deals(state.deals.all_with_key(it => it.last_day, state.day).keys())

  // These steps are for the rule that a deal ends with its last day.
  prove every id: Text { state.deals.row(id)?.last_day() != state.day }
  prove state.deals.rows_with(it => it.last_day, state.day).size() == 0

  tx.log_after_commit("played day {state.day}")
  state.day += 1
  state.forecast = weather.draw_forecast(edit rng)
}

// Plays the day on the stored turbines and deals, and gives each owner their report and its money.
fn report_day(edit state: State, hours: [Wind]) {
  spec due = day.play(old state.day, hours, (old state).layout(), (old state).running_deals())
  claim identical(state, State { ..old state, owners: state.owners, reports: state.reports })
  claim every id: Text { is_paid(old state, state, id, due.get(id)) }
  claim every id: Text { is_saved(old state, state, id, due.get(id)) }

  claim every number: Int {
    if state.turbines.row(number) is some(turbine) { has_report(state, turbine.owner) }
  }

  claim every id: Text {
    if state.deals.row(id) is some(deal) and deal.runs_on(state.day) {
      has_report(state, deal.payer) and has_report(state, deal.payee)
    }
  }

  reports = day.play(state.day, hours, state.layout(), state.running_deals())

  prove every id: Text {
    if state.deals.row(id) is some(deal) and deal.runs_on(state.day) {
      reports.has(deal.payer) and reports.has(deal.payee)
    }
  }

  save_and_pay(edit state, reports)
}

fn save_and_pay(edit state: State, reports: Map<Text, Report>) {
  claim identical(state, State { ..old state, owners: state.owners, reports: state.reports })
  claim every id: Text { is_paid(old state, state, id, reports.get(id)) }
  claim every id: Text { is_saved(old state, state, id, reports.get(id)) }
  claim every id, _ in reports { has_report(state, id) }

  for owner, report in reports {
    invariant identical(state, State { ..old state, owners: state.owners, reports: state.reports })
    invariant every id: Text {
      is_paid(old state, state, id, if _rest.has(id) { none } else { reports.get(id) })
    }

    invariant every id: Text {
      is_saved(old state, state, id, if _rest.has(id) { none } else { reports.get(id) })
    }

    state.add_to_balance(owner, report.summary.net_cents)
    state.reports.insert((owner, state.day), Private(owner, report))
  }
}

spec fn has_report(state: State, id: Text) -> Bool {
  state.reports.row((id, state.day)) is not none
}

// This owner's balance moved by that report's `net_cents`, or if it's none, was left alone.
spec fn is_paid(before: State, after: State, id: Text, due: Report?) -> Bool {
  report = due else return after.owners.row(id) == before.owners.row(id)
  before.owners.row(id) is some(was)
    and after.owners.row(id) is some(now)
    and now.name == was.name
    and now.balance_cents == was.balance_cents + report.summary.net_cents
}

// That report, if any, was added for this owner and this day, and their others were left alone.
spec fn is_saved(before: State, after: State, id: Text, due: Report?) -> Bool {
  every any_day: Int {
    if any_day == before.day and due is some(report) {
      before.reports.row((id, any_day)) is none
        and after.reports.row((id, any_day)) is some(stored)
        and stored.read(private_rows.read_as(id)) is some(saved)
        and identical(saved, report)
    } else {
      identical(after.reports.row((id, any_day)), before.reports.row((id, any_day)))
    }
  }
}
