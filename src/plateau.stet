// The route for the state of the game, which anyone may see.
import json { Json }
import settings
import server/http { Anyone, Request }
import server/verbs { Verbs }
import ./calendar { Calendar }
import ./land { Plot }
import ./state { State, database }
import ./wind { Wind }

pub fn add_routes(edit router: http.Router<Text>) { router.read("GET /plateau", show_plateau) }

data Standing is Json { owner: Text, balance_cents: Int, plots: List<Plot> }

// `day` is the next to be played, which happens at `ends_at`.
data PlateauView is Json {
  day: Int,
  ends_at: Moment,
  forecast: Wind,
  standings: List<Standing>,
  open_plots: List<Plot>,
}

fn show_plateau(_: Anyone, request: Request) -> PlateauView {
  ends_at = settings.Given<Calendar>.get().end_of_day(Clock.now())
  database.read(request, state => {
    PlateauView {
      day: state.day,
      ends_at,
      forecast: state.forecast,
      standings: standings(state),
      open_plots: open_plots(state),
    }
  })
}

// Those who own land or whose balance isn't 0, richest first.
fn standings(state: State) -> List<Standing> {
  var plots_by_owner = Map<Text, List<Plot>>()
  for row in state.plots.all() {
    plots_by_owner.get_or_insert(row.value(), []).push(row.key())
  }

  for row in state.owners.all() {
    if row.value().balance_cents != 0 { _ = plots_by_owner.get_or_insert(row.key(), []) }
  }

  unsorted = plots_by_owner.map((id, plots) => {
    owner = state.owner(id)
    Standing { owner: owner.name, balance_cents: owner.balance_cents, plots }
  })

  unsorted.sorted_by(standing => (-standing.balance_cents, standing.owner[..]))
}

fn open_plots(state: State) -> List<Plot> {
  land.all_plots().filter(plot => plot.is_open(state.plots.size()) and not state.plots.has(plot))
}
