// A plan that's sent to be appraised, and the plateau as it would be with it.
part plan_privacy

import error
import json { Json }
import ./access
import ./appraisal { Prospect }
import ./climate { Spell }
import ./day { Layout }
import ./deal { Deal, Terms }
import ./land { Meters, Plot, Spot }
import ./rotor { Setting }
import ./siting
import ./state { Plots, State, building_cost_cents }
import ./turbine { Turbine, TurbineNumber, no_such_turbine }
import ./wind { Direction }

pub type Winds = List<Spell> where 1 <= it.size <= 500
pub type Proposals = List<Terms> where it.size <= 100
pub type DealIds = List<Text> where it.size <= 100

pub data PlannedTurbine { x: Meters, y: Meters, settings: Map<Direction, Setting> = Map() }
pub data PlannedChange { turbine: TurbineNumber, from: Direction, setting: Setting }

pub data Plan {
  winds: Winds = climate.typical_year,
  without_deals: DealIds = [],
  remove: List<TurbineNumber> = [],
  build: List<PlannedTurbine> = [],
  changes: List<PlannedChange> = [],
  deals: Proposals = [],
}

pub Plan is Json

// All that a member's plan is judged on. It has nobody else's deals, so it can't give them away.
pub data Known {
  member: Text,
  layout: Layout,
  plots: Plots,
  turbines_built: Int,
  running_by_id: List<(Text, Deal)>,
}

pub fn Known.new(state: State, member: Str, name: Str) -> Known {
  claim result.member == member and result.layout.names.get(member) == name

  // A member who has never had land isn't an owner yet.
  var layout = state.layout()
  layout.names[member] = name
  Known {
    member,
    layout,
    plots: copy state.plots,
    turbines_built: state.turbines_built,
    running_by_id: state.running_deals_of(member),
  }
}

// Fails if the plan can't be carried out.
pub fn Plan.prospect(self, known: Known) -> Prospect {
  claim if succeeds { result.layout_after.names == known.layout.names }

  running = running_without(@without_deals, known)
  var after = known.layout
  for number in @remove {
    removed = after.turbines.swap_remove(number) else fail no_such_turbine()
    access.require_turbine(removed, known.member)
  }

  for change in @changes {
    after.change_setting(change.turbine, change.from, change.setting)
  }

  check_proposals(@deals, running, after, known.member)

  // New turbines have no numbers that a plan could name, so they're only added now.
  add_turbines(edit after, @build, known)
  Prospect {
    layout_before: known.layout,
    layout_after: after,
    running,
    proposed: @deals,
    building_cents: @build.size * building_cost_cents,
  }
}

// The member's deals that would still be running once these had ended.
fn running_without(ended: [Text], known: Known) -> List<Deal> {
  if not ended.all(wanted => known.running_by_id.any(((id, _)) => id == wanted)) {
    fail error.conflict("You have no such running deal.", code: "no_such_deal")
  }

  known.running_by_id.filter(((id, _)) => not ended.has(id)).map(((_, deal)) => deal)
}

fn add_turbines(edit layout: Layout, sites: [PlannedTurbine], known: Known) {
  owned_count = known.plots.count_by(it => it.owner, known.member)
  var claimed = Set<Plot>()
  for at, site in sites {
    spot = Spot { x: site.x, y: site.y }
    plot = spot.plot()
    if known.plots.get(plot) != known.member and not claimed.has(plot) {
      siting.require_claimable(known.plots, plot, owned_count + claimed.size)
      claimed.add(plot)
    }

    on_plot =
      layout.turbines.map((_, turbine) => turbine.spot).filter(other => other.plot() == plot)
    siting.require_buildable(spot, on_plot)
    layout.turbines[known.turbines_built + 1 + at] = Turbine {
      owner: known.member,
      spot,
      settings: site.settings,
    }
  }
}

// Several neighbors may pay for one promise, so the member may be paid twice but never pay twice.
fn check_proposals(proposed: [Terms], running: [Deal], layout: Layout, member: Str) {
  for at, terms in proposed {
    turbine = layout.turbines.get(terms.turbine) else fail no_such_turbine()
    is_repeat = running.any(other => other.terms.is_same_promise(terms))
      or proposed[..at].any(other => other.is_same_promise(terms))
    if is_repeat and turbine.owner != member {
      fail error.conflict("You'd pay twice for that promise.", code: "already_paid_for")
    }
  }
}
