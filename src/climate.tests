import random

fn hours_where(is_counted: fn(Spell) -> Bool) -> Int {
  typical_year.filter(is_counted).sum(spell => spell.hours)
}

test "a year has 8,760 hours, most often from the northwest" {
  expect hours_where(_ => true) == 8_760
  (from, hours) = each((Direction.nw, 1_522), (Direction.wnw, 1_401), (Direction.se, 544))
  expect (hours_where(spell => spell.from == from) - hours).abs() <= 20
  expect (hours_where(spell => spell.speed == 8.45) - 1_405).abs() <= 20
  expect typical_year.has(Spell { from: :nw, speed: 8.45, hours: 244 })
}

test "rows go clockwise from north, slowest first, each at its band's middle" {
  places = typical_year.map(spell => (Int(spell.from), spell.speed.units))
  expect typical_year[0].from == :n and places.is_sorted()
  expect Set.of(places).size == places.size
  expect typical_year.all(spell => spell.speed.units % 100 == 45)
}

test "each direction and each band is within 20 hours of the weather that's really drawn" {
  years = 500
  var rng = random.new(1), by_direction = [0; 16], by_band = [0; 40]
  for _ in 0..years * 365 {
    forecast = weather.draw_forecast(edit rng)
    for wind in weather.draw_hours(edit rng, forecast) {
      by_direction[Int(wind.from)] += 1
      by_band[wind.speed.units / 100] += 1
    }
  }

  for at, drawn in by_direction {
    expect (hours_where(spell => Int(spell.from) == at) - drawn / years).abs() <= 20
  }

  for band, drawn in by_band {
    expect (hours_where(spell => spell.speed.units / 100 == band) - drawn / years).abs() <= 20
  }
}
