// A plan that's sent to be appraised, and the plateau as it would be with it.
import error
import json { Json }
import ./appraisal { Prospect }
import ./climate { Spell }
import ./rotor { Setting }
import ./state { State }
import ./turbine { TurbineNumber }
import ./wind { Direction }

pub type Winds = List<Spell> where 1 <= it.size <= 500

pub data Change { turbine: TurbineNumber, from: Direction, setting: Setting }

pub data Plan { winds: Winds = climate.typical_year, changes: List<Change> = [] }
pub Plan is Json

// Fails if the plan can't be carried out.
pub fn Plan.prospect(self, state: State) -> Prospect {
  before = state.layout()
  var after = before
  for change in @changes {
    edit turbine = after.turbines.get(change.turbine) else fail no_such_turbine()
    turbine.settings[change.from] = change.setting
  }

  Prospect { before, after }
}

fn no_such_turbine() -> error.Error {
  error.conflict("There's no such turbine.", code: "no_such_turbine")
}
