// The refusals for claiming land and building on it, which are the same in the game and in a plan.
import error
import ./land { Plot, Spot }
import ./state { Plots, max_plots_per_owner }

// Fails unless someone who already has that many plots may claim this one.
pub fn require_claimable(plots: Plots, plot: Plot, held_count: Int) {
  if plots.has(plot) {
    fail error.conflict("That plot already has an owner.", code: "plot_taken")
  }

  if not plot.is_open(plots.size()) {
    fail error.conflict("That plot opens once the land nearer the middle fills.", code: "not_open")
  }

  if held_count >= max_plots_per_owner {
    fail error.conflict("You own as many plots as anyone may.", code: "too_many_plots")
  }
}

// Fails unless a turbine may be built there, beside those that are on the same plot.
pub fn require_buildable(spot: Spot, on_same_plot: [Spot]) {
  problem = spot.site_problem(on_same_plot) else return
  fail match problem {
    :too_near_edge => error.conflict("Keep 120 m from the plot's edges.", code: "too_near_edge")
    :too_near_turbine => error.conflict("Keep 240 m from other turbines.", code: "too_near_turbine")
    :plot_full => error.conflict("That plot already has three turbines.", code: "plot_full")
  }
}
