// What one rotor does in the wind that reaches it. Every turbine is the same 3 MW model.
import json { Json }
import ./wind { Fraction, SignedFraction, Speed, Wind, whole }

pub const rotor_meters = 120
const rated_wh = 3_000_000
const cut_in_speed: Speed = 3
const rated_speed: Speed = 11
const yaw_lock_speed: Speed = 15
const storm_speed: Speed = 25

// Degrees away from facing the wind. A positive yaw pushes the wake to the right, looking downwind.
pub type Yaw = Int where -30 <= it <= 30

// The percentage of its possible output that a turbine takes. At 0 it's stopped.
pub type Power = Int where 0 <= it <= 100

pub data Setting { yaw: Yaw = 0, power: Power = 100 }
pub Setting is Json

// What a turbine makes in one hour, in watt-hours.
pub type HourWh = Int where 0 <= it <= rated_wh

// Returns the setting that a turbine really uses when its table asks for `wanted` and air reaches
// it at `speed`, or none if it's parked. A gale is too rough for an angled rotor, so the turbine
// then faces it whatever the table says.
pub fn setting_used(wanted: Setting, wind: Wind, speed: Speed) -> Setting? {
  claim (result == wanted)
    == (3 <= speed and wind.speed < 25 and (wanted.yaw == 0 or wind.speed < 15))

  // So no deal can be paid for a setting that isn't the table's, unless a gale forced it.
  claim if result is some(used) {
    used.power == wanted.power and used.yaw == (if wind.speed < 15 { wanted.yaw } else { 0 })
  }

  claim (result is none) == (speed < 3 or wind.speed >= 25)

  if speed < cut_in_speed or wind.speed >= storm_speed { return none }
  if wind.speed >= yaw_lock_speed { Setting { ..wanted, yaw: 0 } } else { wanted }
}

// The hour's output of a turbine whose table asks for `wanted`, when air reaches it at `speed`.
pub fn output_wh(wanted: Setting, wind: Wind, speed: Speed) -> HourWh {
  used = setting_used(wanted, wind, speed) else return 0
  min(available_wh(speed) * alignment(used.yaw) / whole, rated_wh) * used.power / 100
}

// So a wake is never a gain.
pub proof fn slower_air_never_gives_more(wanted: Setting, wind: Wind, slow: Speed, fast: Speed) {
  require slow <= fast
  claim output_wh(wanted, wind, slow) <= output_wh(wanted, wind, fast)

  // Output goes with the cube of the speed, which is reached here one factor at a time.
  prove slow.units * slow.units <= fast.units * fast.units
  prove slow.units * slow.units * slow.units <= fast.units * fast.units * fast.units
}

// The part of the wind's available power that the turbine takes, which sets how deep its wake is.
pub fn share_taken(wanted: Setting, wind: Wind, speed: Speed) -> Fraction {
  if speed < cut_in_speed { return 0 }
  output_wh(wanted, wind, speed) * whole / available_wh(speed)
}

// What a rotor that faces the wind could make in an hour, if its generator had no limit.
fn available_wh(speed: Speed) -> Int {
  rated_wh * (speed.units * speed.units * speed.units) / rated_speed.units.pow(3)
}

// The part of its power that an angled rotor keeps: the square of the angle's cosine.
fn alignment(yaw: Yaw) -> Fraction { whole - sine(yaw) * sine(yaw) / whole }

// Two terms of the series are good to a thousandth at these angles.
pub fn sine(yaw: Yaw) -> SignedFraction { yaw * (174_533 - 9 * yaw * yaw) / 1_000 }
