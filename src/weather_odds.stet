// How often each wind blows in the long run, found by following every way that a day's rolls can
// fall. A wind's direction and its speed are drawn apart, so each has odds of its own.
part of weather

const million = 1_000_000

// The hours in a million that have each direction.
pub fn direction_odds() -> Map<Direction, Int> {
  var weights = Map.of(Direction.all, from => (from, 0))
  for veer, odds in veering.odds() {
    for from in Direction.all {
      weights.get_or_insert(veered(from, veer), 0) += percent_of_days(from) * odds
    }
  }

  per_million(weights)
}

// The hours in a million that have each band of speeds, where band 8 is from 8.0 to 8.9 m/s.
pub fn band_odds() -> Map<Int, Int> {
  forecasts = forecast_odds()
  var weights = Map<Int, Int>()
  for surge, surge_odds in surging.odds() {
    for tenths, odds in forecasts {
      weights.get_or_insert((tenths + surge) / 10, 0) += odds * surge_odds
    }
  }

  per_million(weights)
}

// The days in a million whose forecast has each speed, in tenths of a m/s.
fn forecast_odds() -> Map<Int, Int> {
  // Each kind of day is weighted by the number of the other kind's rolls, to make them comparable.
  var weights = Map<Int, Int>()
  for roll in 0..gale_roll { weights[least_gale + roll] = breeze_roll * breeze_roll }
  for first in 0..breeze_roll {
    for second in 0..breeze_roll {
      weights.get_or_insert(least_breeze + first + second, 0) += (days_per_gale - 1) * gale_roll
    }
  }

  per_million(weights)
}

// The hours in a million that the walk spends at each place, if it starts each day from 0.
fn Walk.odds(self) -> Map<Int, Int> {
  var this_hour = Map.of_pairs([(0, million)]), all_day = Map<Int, Int>()
  for _ in 0..hours_per_day {
    this_hour = @odds_after_step(this_hour)
    for at, odds in this_hour { all_day.get_or_insert(at, 0) += odds }
  }

  per_million(all_day)
}

fn Walk.odds_after_step(self, before: Map<Int, Int>) -> Map<Int, Int> {
  var weights = Map<Int, Int>()
  for at, odds in before {
    for step in -@max_step..=@max_step {
      weights.get_or_insert(@next(at, step, is_turned_back: true), 0) += odds * at.abs()
      weights.get_or_insert(@next(at, step, is_turned_back: false), 0) += odds * (@limit - at.abs())
    }
  }

  per_million(weights)
}

fn per_million<K: Key + Copy>(take weights: Map<K, Int>) -> Map<K, Int> {
  total = weights.values().sum()
  for _, edit weight in weights { weight = weight * million / total }
  weights
}
