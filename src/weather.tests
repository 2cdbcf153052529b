test "the directions' shares make up every day" { expect Direction.all.sum(percent_of_days) == 100 }

test "a day's hours stay near its forecast" (seed: u64) {
  var rng = random.new(seed)
  forecast = draw_forecast(edit rng)
  hours = draw_hours(edit rng, forecast)
  expect hours.size == 24
  for wind in hours {
    expect (Int(wind.from) - Int(forecast.from)).floor_mod(16) is 14 | 15 | 0 | 1 | 2
    expect (wind.speed - forecast.speed).abs() <= 3
  }
}

test "over the years the cierzo prevails, and there are calms and storms" {
  var rng = random.new(1), hours = List<Wind>()
  for _ in 0..1_000 {
    forecast = draw_forecast(edit rng)
    hours.append(draw_hours(edit rng, forecast))
  }

  expect hours.count(wind => wind.from is :wnw | :nw | :nnw) > hours.size * 4 / 10
  expect hours.count(wind => 4 <= wind.speed <= 12) > hours.size * 3 / 4
  expect Direction.all.all(from => hours.any(wind => wind.from == from))
  expect hours.any(wind => wind.speed < 3) and hours.any(wind => wind.speed >= 25)
}
