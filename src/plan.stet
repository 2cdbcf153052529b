// A plan that's sent to be appraised, and the plateau as it would be with it.
import error
import json { Json }
import ./access
import ./appraisal { Prospect }
import ./climate { Spell }
import ./day { Layout }
import ./deal { Terms }
import ./rotor { Setting }
import ./state { State }
import ./turbine { TurbineNumber }
import ./wind { Direction }

pub type Winds = List<Spell> where 1 <= it.size <= 500
pub type Proposals = List<Terms> where it.size <= 100

pub data Change { turbine: TurbineNumber, from: Direction, setting: Setting }

pub data Plan {
  winds: Winds = climate.typical_year,
  remove: List<TurbineNumber> = [],
  changes: List<Change> = [],
  deals: Proposals = [],
}

pub Plan is Json

// Fails if this member's plan can't be carried out.
pub fn Plan.prospect(self, state: State, member: Str) -> Prospect {
  before = state.layout()
  var after = before
  for number in @remove {
    if after.turbines.swap_remove(number) is none { fail no_such_turbine() }
    _ = access.own_turbine(state, member, number)
  }

  for change in @changes {
    edit turbine = after.turbines.get(change.turbine) else fail no_such_turbine()
    turbine.settings[change.from] = change.setting
  }

  running = state.running_terms_of(member)
  check_proposals(@deals, running, after, member)
  Prospect { before, after, running, proposed: @deals }
}

// Several neighbors may pay for one promise, so the member may be paid twice but never pay twice.
fn check_proposals(proposed: [Terms], running: [Terms], layout: Layout, member: Str) {
  for at, terms in proposed {
    turbine = layout.turbines.get(terms.turbine) else fail no_such_turbine()
    is_repeat = running.any(other => other.is_same_promise(terms))
      or proposed[..at].any(other => other.is_same_promise(terms))
    if is_repeat and turbine.owner != member {
      fail error.conflict("You'd pay twice for that promise.", code: "already_paid_for")
    }
  }
}

fn no_such_turbine() -> error.Error {
  error.conflict("There's no such turbine.", code: "no_such_turbine")
}
