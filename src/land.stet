// The plateau's land: a square of plots, named as on a chessboard from A1 in the southwest.

pub const plots_per_side = 12

pub type PlotIndex = Int where 0 <= it < plots_per_side

pub data Plot { column: PlotIndex, row: PlotIndex }
pub Plot is Ordered

pub Plot is Shown {
  fn text(self) -> Text { "{Char(u8(Int('A') + @column))}{@row + 1}" }
}

pub Plot is FromText {
  misfit = "must be a plot from A1 to L12"
  fn read(text: Str) -> Plot? { all_plots().first_where(plot => plot.text() == text) }
}

pub fn all_plots() -> List<Plot> {
  var plots = List<Plot>()
  for column in 0..plots_per_side {
    for row in 0..plots_per_side { plots.push(Plot { column, row }) }
  }

  plots
}

// Land opens from the middle outward, so that even a few owners end up as neighbors. The open
// square starts at 4 by 4, and gains a ring of plots once three quarters as many are owned.
pub fn Plot.is_open(self, owned_count: Int) -> Bool {
  inner_side = 2 * max(ring(@column), ring(@row))
  inner_side < 4 or owned_count >= inner_side * inner_side * 3 / 4
}

// How many plots lie between this column or row and the plateau's middle.
fn ring(index: PlotIndex) -> Int {
  max(index - plots_per_side / 2, plots_per_side / 2 - 1 - index)
}

pub const plot_meters = 800

pub type Meters = Int where 0 <= it < plots_per_side * plot_meters

// A point on the plateau: x meters east and y meters north of its southwest corner.
pub data Spot { x: Meters, y: Meters }

pub fn Spot.plot(self) -> Plot { Plot { column: @x / plot_meters, row: @y / plot_meters } }

const max_turbines_per_plot = 3
const min_spacing_meters = 240

pub type SiteProblem = too_near_edge | too_near_turbine | plot_full

// Returns why a turbine can't stand here, given those that are already on the same plot. Each keeps
// half the spacing from its plot's edges, so nobody's turbine can use up a neighbor's land.
pub fn Spot.site_problem(self, on_same_plot: [Spot]) -> SiteProblem? {
  if is_near_edge(@x) or is_near_edge(@y) { return :too_near_edge }
  if on_same_plot.size >= max_turbines_per_plot { return :plot_full }
  if on_same_plot.any(other => @is_too_near(other)) { return :too_near_turbine }
  none
}

fn is_near_edge(meters: Meters) -> Bool {
  inset = meters % plot_meters
  min(inset, plot_meters - inset) < min_spacing_meters / 2
}

fn Spot.is_too_near(self, other: Spot) -> Bool {
  (east, north) = (@x - other.x, @y - other.y)
  east * east + north * north < min_spacing_meters * min_spacing_meters
}
