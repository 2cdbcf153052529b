// The plateau's land: a square of plots, named as on a chessboard from A1 in the southwest.

pub const plots_per_side = 12

pub type PlotIndex = Int where 0 <= it < plots_per_side

pub data Plot { column: PlotIndex, row: PlotIndex }
pub Plot is Ordered

pub Plot is Shown {
  fn text(self) -> Text { "{Char(u8(Int('A') + @column))}{@row + 1}" }
}

pub Plot is FromText {
  misfit = "must be a plot from A1 to L12"
  fn read(text: Str) -> Plot? { all_plots().first_where(plot => plot.text() == text) }
}

pub fn all_plots() -> List<Plot> {
  var plots = List<Plot>()
  for column in 0..plots_per_side {
    for row in 0..plots_per_side { plots.push(Plot { column, row }) }
  }

  plots
}

// Land opens from the middle outward, so that even a few owners end up as neighbors. The open
// square starts at 4 by 4, and gains a ring of plots once three quarters as many are owned.
pub fn Plot.is_open(self, owned_count: Int) -> Bool {
  inner_side = 2 * max(ring(@column), ring(@row))
  inner_side < 4 or owned_count >= inner_side * inner_side * 3 / 4
}

// How many plots lie between this column or row and the plateau's middle.
fn ring(index: PlotIndex) -> Int {
  max(index - plots_per_side / 2, plots_per_side / 2 - 1 - index)
}

pub const plot_meters = 800

pub type Meters = Int where 0 <= it < plots_per_side * plot_meters

// A point on the plateau: x meters east and y meters north of its southwest corner.
pub data Spot { x: Meters, y: Meters }
