// Plateaus and weather for tests to play.
import ./day { Layout }
import ./land { Spot }
import ./rotor { Setting }
import ./turbine { Turbine }
import ./wind { Direction, Wind }

pub const owners: List<Text> = ["ann", "bo", "cy"]

// An owner's name is their id in capitals, so that a test notices if one is used for the other.
pub fn layout_of(turbines: [Turbine]) -> Layout {
  Layout {
    turbines: Map.of_pairs(List.filled_by(turbines.size, i => (i + 1, turbines[i]))),
    names: Map.of(owners, id => (id, id.upper_ascii())),
  }
}

// Generated turbines stand close together, and winds are at working speeds, so wakes are common.
pub type OwnerIndex = Int where 0 <= it < 3
pub type GridStep = Int where 0 <= it < 5
pub type WholeSpeed = Int where 2 <= it <= 26
pub data Sample { owner: OwnerIndex, east: GridStep, north: GridStep, setting: Setting }

pub fn sample_layout(samples: [Sample]) -> Layout {
  layout_of(samples.map(sample => Turbine {
    owner: owners[sample.owner],
    spot: Spot { x: sample.east * 240, y: sample.north * 240 },
    settings: Map.of(Direction.all, from => (from, sample.setting)),
  }))
}

pub fn sample_weather(hours: [(Direction, WholeSpeed)]) -> List<Wind> {
  hours.map(((from, speed)) => Wind { from, speed: wind.MetersPerSecond.units(speed * 100) })
}
