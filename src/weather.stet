// The plateau's weather. The cierzo blows from the northwest on most days, and the bochorno from
// the southeast on some.
import random { Rng }
import ./wind { Direction, MetersPerSecond, Wind }

pub const hours_per_day = 24

// The percentage of days whose forecast is for each direction.
table percent_of_days(from: Direction) -> Int {
  :nw                         => 24
  :wnw                        => 18
  :nnw                        => 12
  :w or :se                   => 9
  :ese                        => 6
  :n or :sse                  => 4
  :e or :wsw                  => 3
  :s or :sw                   => 2
  :nne or :ne or :ene or :ssw => 1
}

// Returns the wind that a day's hours will wander around.
pub fn draw_forecast(edit rng: Rng) -> Wind {
  weights = Direction.all.map(from => F64(percent_of_days(from)))
  from = Direction.all[rng.weighted(weights) else panic("the weights are positive")]

  // Most days have a working breeze, where wakes cost the most. One in twelve has a gale.
  tenths = if rng.below(12) == 0 {
    130 + rng.below(111)
  } else {
    35 + rng.below(46) + rng.below(46)
  }

  Wind { from, speed: MetersPerSecond.units(tenths * 10) }
}

// Returns each hour's wind. It strays at most two compass points and 3 m/s from the forecast.
pub fn draw_hours(edit rng: Rng, forecast: Wind) -> List<Wind> {
  require 3 <= forecast.speed <= 37

  var hours = List<Wind>(), veer = 0, surge_tenths = 0
  for _ in 0..hours_per_day {
    veer = wander(edit rng, veer, 1, 2)
    surge_tenths = wander(edit rng, surge_tenths, 10, 30)
    hours.push(Wind {
      from: Direction.all[(Int(forecast.from) + veer).floor_mod(Direction.all.size)],
      speed: forecast.speed + MetersPerSecond.units(surge_tenths * 10),
    })
  }

  hours
}

// Takes a random step, which is likelier to be turned back toward 0 the farther the walk has gone.
fn wander(edit rng: Rng, at: Int, max_step: Int, limit: Int) -> Int {
  step = rng.below(2 * max_step + 1) - max_step
  is_turned_back = rng.below(limit) < at.abs()
  next = if is_turned_back { at - at.sign() * step.abs() } else { at + step }
  next.clamp(-limit, limit)
}
