// A plan that's sent to be appraised, and the plateau as it would be with it.
import error
import json { Json }
import ./access
import ./appraisal { Prospect }
import ./climate { Spell }
import ./day { Layout }
import ./deal { Terms }
import ./land { Meters, Plot, Spot }
import ./plots
import ./rotor { Setting }
import ./state { State, building_cost_cents }
import ./turbine { Turbine, TurbineNumber }
import ./turbines
import ./wind { Direction }

pub type Winds = List<Spell> where 1 <= it.size <= 500
pub type Proposals = List<Terms> where it.size <= 100

pub data Site { x: Meters, y: Meters, settings: Map<Direction, Setting> = Map() }
pub data Change { turbine: TurbineNumber, from: Direction, setting: Setting }

pub data Plan {
  winds: Winds = climate.typical_year,
  remove: List<TurbineNumber> = [],
  build: List<Site> = [],
  changes: List<Change> = [],
  deals: Proposals = [],
}

pub Plan is Json

// Fails if this member's plan can't be carried out.
pub fn Plan.prospect(self, state: State, member: Str, name: Str) -> Prospect {
  before = state.layout()
  var after = before
  for number in @remove {
    if after.turbines.swap_remove(number) is none { fail no_such_turbine() }
    _ = access.own_turbine(state, member, number)
  }

  for change in @changes {
    edit turbine = after.turbines.get(change.turbine) else fail no_such_turbine()
    turbine.settings[change.from] = change.setting
  }

  running = state.running_terms_of(member)
  check_proposals(@deals, running, after, member)

  // New turbines have no numbers that a plan could name, so they're only added now.
  add_turbines(edit after, @build, state, member)
  after.names[member] = name
  Prospect {
    before,
    after,
    running,
    proposed: @deals,
    building_cents: @build.size * building_cost_cents,
  }
}

fn add_turbines(edit layout: Layout, sites: [Site], state: State, member: Str) {
  var claimed = Set<Plot>()
  for at, site in sites {
    spot = Spot { x: site.x, y: site.y }
    plot = spot.plot()
    if state.plots.get(plot) != member and not claimed.has(plot) {
      plots.require_claimable(state, plot, state.plot_count(member) + claimed.size)
      claimed.add(plot)
    }

    on_plot =
      layout.turbines.map((_, turbine) => turbine.spot).filter(other => other.plot() == plot)
    if spot.site_problem(on_plot) is some(problem) { fail turbines.refusal(problem) }
    layout.turbines[state.turbines_built + 1 + at] = Turbine {
      owner: member,
      spot,
      settings: site.settings,
    }
  }
}

// Several neighbors may pay for one promise, so the member may be paid twice but never pay twice.
fn check_proposals(proposed: [Terms], running: [Terms], layout: Layout, member: Str) {
  for at, terms in proposed {
    turbine = layout.turbines.get(terms.turbine) else fail no_such_turbine()
    is_repeat = running.any(other => other.is_same_promise(terms))
      or proposed[..at].any(other => other.is_same_promise(terms))
    if is_repeat and turbine.owner != member {
      fail error.conflict("You'd pay twice for that promise.", code: "already_paid_for")
    }
  }
}

fn no_such_turbine() -> error.Error {
  error.conflict("There's no such turbine.", code: "no_such_turbine")
}
