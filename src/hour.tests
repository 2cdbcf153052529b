import ./land { Spot }

fn in_a_row(count: Int) -> List<Placed> {
  List.filled_by(count, i => {
    Placed { number: i + 1, spot: Spot { x: 600 * i, y: 0 }, wanted: Setting {} }
  })
}

test "the first of a row loses nothing, and the last blames the nearest most" {
  outcomes = play(Wind { from: :w, speed: 8 }, in_a_row(3))
  expect outcomes[0].output_wh == 1_154_019 and outcomes[0].loss_wh == 0
  expect outcomes.all(outcome => outcome.output_wh + outcome.loss_wh == 1_154_019)
  expect outcomes[1].blames == [Blame { source: 1, wh: outcomes[1].loss_wh }]
  [far, near] = outcomes[2].blames else panic("two turbines are upwind")
  expect (far.source, near.source) == (1, 2) and 0 < far.wh < near.wh
}

test "a wake can park a turbine, which then loses its whole hour" {
  behind = play(Wind { from: :w, speed: 3.3 }, in_a_row(2))[1]
  expect behind.used is none and behind.output_wh == 0 and behind.loss_wh == 81_000
}

test "a wake costs nothing while there's still wind enough for full output" {
  behind = play(Wind { from: :w, speed: 20 }, in_a_row(2))[1]
  expect behind.speed < 20 and behind.loss_wh == 0
}

test "a loss that doesn't divide evenly is still all given out" {
  shades = [1, 2, 3].map(source => Shade { source, deficit: 500 })
  expect share_out(100, shades).map(blame => blame.wh) == [33, 33, 34]
}

test "no turbines make an empty hour" (wind: Wind) { expect play(wind, []).is_empty() }

test "the blame adds up in any wind, at any settings" (wind: Wind, wanted: List<Setting>) {
  turbines = List.filled_by(wanted.size, i => {
    Placed { number: i, spot: Spot { x: i % 4 * 240, y: i / 4 % 40 * 240 }, wanted: wanted[i] }
  })

  for outcome in play(wind, turbines) {
    expect outcome.blames.sum(blame => blame.wh) == outcome.loss_wh
  }
}
