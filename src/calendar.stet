// Plays each day when it ends, with the turbines as they stand at that moment.
import random
import settings
import server/http
import server/jobs
import server/private_rows { Private }
import server/saved_state { Tx }
import ./day
import ./state { State, database }
import ./weather

pub data Calendar { day_length: Duration } where day_length >= 1s

pub fn Calendar.from_settings() -> Calendar {
  day_length = settings.duration("DAY_LENGTH") else 24h
  if day_length < 1s
      or day_length > 24h
      or day_length != Duration.from_seconds(day_length.seconds()) {
    fail settings.invalid("DAY_LENGTH", "it must be a whole number of seconds, from 1s to 24h")
  }

  Calendar { day_length }
}

// Days end at each multiple of their length since 1970, so by default at midnight UTC.
pub fn Calendar.end_of_day(self, now: Moment) -> Moment {
  Moment.from_ms((now.ms().floor_div(@day_length.ms()) + 1) * @day_length.ms())
}

// If the server was down at the end of several days, it plays just one of them when it's back.
pub fn add_routes(edit router: http.Router<Text>) {
  router.background(() => {
    jobs.every(database, "play a day", settings.Given<Calendar>.get().day_length, play_day)
  })
}

// The weather is drawn only now, so there's no way to learn it in advance.
fn play_day(edit state: State, edit tx: Tx) {
  var rng = random.new(Random.below(Int.max_value()))
  hours = weather.draw_hours(edit rng, state.forecast)
  running = state.deals.all_by(it => it.last_day).to_list()
  for owner, report in day.play(state.day, hours, state.layout(), running) {
    state.add_to_balance(owner, report.summary.net_cents)
    state.reports.insert((owner, state.day), Private(owner, report))
  }

  for id in state.deals.all_with_key(it => it.last_day, state.day).keys() { state.deals.remove(id) }
  tx.log_after_commit("played day {state.day}")
  state.day += 1
  state.forecast = weather.draw_forecast(edit rng)
}
