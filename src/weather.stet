// The plateau's weather. The cierzo blows from the northwest on most days, and the bochorno from
// the southeast on some.
part weather_odds

import random { Rng }
import ./wind { Direction, MetersPerSecond, Wind }

pub const hours_per_day = 24

// Most days have a working breeze, where wakes cost the most. One in twelve has a gale. In tenths
// of a m/s, a gale is its least speed plus one roll, and a breeze is its least plus two.
const days_per_gale = 12
const least_gale = 130
const gale_roll = 111
const least_breeze = 35
const breeze_roll = 46

// A random walk around 0, which takes one step each hour.
data Walk { max_step: Int, limit: Int }

const veering = Walk { max_step: 1, limit: 2 }    // In compass points.
const surging = Walk { max_step: 10, limit: 30 }  // In tenths of a m/s.

// The percentage of days whose forecast is for each direction.
table percent_of_days(from: Direction) -> Int {
  :nw                         => 24
  :wnw                        => 18
  :nnw                        => 12
  :w or :se                   => 9
  :ese                        => 6
  :n or :sse                  => 4
  :e or :wsw                  => 3
  :s or :sw                   => 2
  :nne or :ne or :ene or :ssw => 1
}

// Returns the wind that a day's hours will wander around.
pub fn draw_forecast(edit rng: Rng) -> Wind {
  weights = Direction.all.map(from => F64(percent_of_days(from)))
  from = Direction.all[rng.weighted(weights) else panic("the weights are positive")]

  tenths = if rng.below(days_per_gale) == 0 {
    least_gale + rng.below(gale_roll)
  } else {
    least_breeze + rng.below(breeze_roll) + rng.below(breeze_roll)
  }

  Wind { from, speed: MetersPerSecond.units(tenths * 10) }
}

// Returns each hour's wind. It strays at most two compass points and 3 m/s from the forecast.
pub fn draw_hours(edit rng: Rng, forecast: Wind) -> List<Wind> {
  require 3 <= forecast.speed <= 37

  var hours = List<Wind>(), veer = 0, surge_tenths = 0
  for _ in 0..hours_per_day {
    veer = veering.wander(edit rng, veer)
    surge_tenths = surging.wander(edit rng, surge_tenths)
    hours.push(Wind {
      from: veered(forecast.from, veer),
      speed: forecast.speed + MetersPerSecond.units(surge_tenths * 10),
    })
  }

  hours
}

fn veered(from: Direction, points: Int) -> Direction {
  Direction.all[(Int(from) + points).floor_mod(Direction.all.size)]
}

// Takes a random step, which is likelier to be turned back toward 0 the farther the walk has gone.
fn Walk.wander(self, edit rng: Rng, at: Int) -> Int {
  step = rng.below(2 * @max_step + 1) - @max_step
  @next(at, step, rng.below(@limit) < at.abs())
}

fn Walk.next(self, at: Int, step: Int, is_turned_back: Bool) -> Int {
  next = if is_turned_back { at - at.sign() * step.abs() } else { at + step }
  next.clamp(-@limit, @limit)
}
