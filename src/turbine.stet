// A turbine, with the table of settings that its owner left for it.
import error
import ./land { Spot }
import ./rotor { Setting }
import ./wind { Direction }

// Turbines are numbered in the order that they're built, and a number is never used again.
pub type TurbineNumber = Int

pub data Turbine { owner: Text, spot: Spot, settings: Map<Direction, Setting> = Map() }

// In a wind that its table leaves out, a turbine faces the wind at full power.
pub fn Turbine.setting_for(self, from: Direction) -> Setting { @settings.get(from) else Setting {} }

// The refusal for a request whose body names a turbine that doesn't stand.
pub fn no_such_turbine() -> error.Error {
  error.conflict("There's no such turbine.", code: "no_such_turbine")
}
