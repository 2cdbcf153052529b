test "a plot's name reads back" (plot: Plot) { expect Plot.read(plot.text()) == plot }

test "only A1 to L12 are plots" {
  expect Plot.read("A1") == Plot { column: 0, row: 0 }
  expect Plot.read("L12") == Plot { column: 11, row: 11 }
  expect Plot.read(each("", "A", "A0", "A01", "A13", "M1", "a1")) is none
}

fn open_count(owned_count: Int) -> Int { all_plots().count(plot => plot.is_open(owned_count)) }

test "land opens a ring at a time" {
  expect [0, 11, 12, 26, 27, 48, 74, 75].map(open_count) == [16, 16, 36, 36, 64, 100, 100, 144]
}

test "there's open land for as long as there's unowned land" {
  for owned_count in 0..144 { expect open_count(owned_count) > owned_count }
}

test "a turbine keeps its distance from the plot's edges and from other turbines" {
  expect Spot { x: each(120, 680), y: each(120, 680) }.site_problem([]) is none
  expect Spot { x: each(0, 119, 681, 800), y: 400 }.site_problem([]) == :too_near_edge
  expect Spot { x: 400, y: 119 }.site_problem([]) == :too_near_edge
  expect Spot { x: 440, y: 200 }.site_problem([Spot { x: 200, y: 200 }]) is none
  expect Spot { x: 439, y: 200 }.site_problem([Spot { x: 200, y: 200 }]) == :too_near_turbine
}

test "a plot holds three turbines" {
  corners = [Spot { x: 120, y: 120 }, Spot { x: 680, y: 120 }, Spot { x: 120, y: 680 }]
  expect Spot { x: 680, y: 680 }.site_problem(corners[..2]) is none
  expect Spot { x: 680, y: 680 }.site_problem(corners) == :plot_full
}
