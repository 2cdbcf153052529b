// One hour's wind, followed through the turbines from upwind to downwind.
//
// A wake is Jensen's cone with a rounded profile, bent aside by yaw as in Jiménez's model. Wakes
// that overlap combine as the root of the sum of their squares.
import ./land { Spot }
import ./rotor { Setting, rotor_meters }
import ./turbine { TurbineNumber }
import ./wind { Direction, Fraction, SignedFraction, Speed, MetersPerSecond, Wind, whole }

// Just behind a rotor that takes all it can, the air has lost this part of its speed.
const strongest_wake = 5_600

// A wake's radius grows by a meter in this many.
const meters_per_widening = 22

// A turbine, with the setting that its table gives for this hour's wind.
pub data Placed { number: TurbineNumber, spot: Spot, wanted: Setting }

pub type Deficit = Int where 1 <= it <= whole

// One turbine's wake where it meets another, and the part of the wind's speed that it takes there.
pub data Shade { source: TurbineNumber, deficit: Deficit }

// The air as it leaves a rotor: the part of its speed that it has lost, and how far it's pushed to
// the right for each meter that it goes.
pub data Wake { strength: Fraction, skew: SignedFraction }

// The air at one turbine: the wakes that it stands in, the speed that they leave, and its own wake.
pub data Flow { turbine: Placed, shades: List<Shade>, speed: Speed, wake: Wake }

// Returns the air at each turbine, from upwind to downwind.
pub fn blow(wind: Wind, turbines: [Placed]) -> List<Flow> {
  claim is_permutation(result.map(flow => flow.turbine), turbines)
  claim every flow in result { flow.speed <= wind.speed }

  // The air at a turbine is worked out from those before it, and none of them is downwind of it.
  claim every i, flow in result { flow == flow_at(wind, flow.turbine, result[..i]) }
  claim every i, flow in result {
    every earlier in result[..i] { not is_upwind(wind.from, flow.turbine, earlier.turbine) }
  }

  // A turbine is only slowed by wakes, and each of those comes from strictly upwind.
  claim every flow in result {
    if flow.shades.is_empty() { flow.speed == wind.speed }
  }

  claim every flow in result { is_shaded_from_upwind(wind.from, flow, result) }

  in_order = turbines.sorted_by(turbine => wind.from.depth(turbine.spot))
  var flows = List<Flow>()
  for turbine in in_order { flows.push(flow_at(wind, turbine, flows)) }

  flows
}

// The line from `b` to `a` points into the wind.
pub spec fn is_upwind(from: Direction, a: Placed, b: Placed) -> Bool {
  (a.spot.x - b.spot.x) * from.east + (a.spot.y - b.spot.y) * from.north > 0
}

pub spec fn is_shaded_from_upwind(from: Direction, flow: Flow, flows: [Flow]) -> Bool {
  every shade in flow.shades {
    any source in flows {
      source.turbine.number == shade.source and is_upwind(from, source.turbine, flow.turbine)
    }
  }
}

fn flow_at(wind: Wind, turbine: Placed, earlier: [Flow]) -> Flow {
  claim result.turbine == turbine and result.speed <= wind.speed
  claim result.speed == slowed(wind.speed, result.shades)
  claim if result.shades.is_empty() { result.speed == wind.speed }
  claim is_shaded_from_upwind(wind.from, result, earlier)

  shades = earlier.filter_map(source => shade_from(source, wind.from, turbine))
  speed = slowed(wind.speed, shades)
  Flow { turbine, shades, speed, wake: wake_behind(turbine.wanted, wind, speed) }
}

fn wake_behind(wanted: Setting, wind: Wind, speed: Speed) -> Wake {
  used = rotor.setting_used(wanted, wind, speed) else return Wake { strength: 0, skew: 0 }

  // A rotor's last few percent of power cost the air the most, hence the cube.
  share = rotor.share_taken(wanted, wind, speed)
  strength = strongest_wake * (share + share * share * share / (whole * whole)) / (2 * whole)
  thrust = strength * (2 * whole - strength) / whole
  Wake { strength, skew: thrust * rotor.sine(used.yaw) / (2 * whole) }
}

// Returns none unless the source's wake slows this turbine.
fn shade_from(source: Flow, from: Direction, turbine: Placed) -> Shade? {
  claim if result is some(shade) {
    shade.source == source.turbine.number and is_upwind(from, source.turbine, turbine)
  }

  meters_behind = (from.depth(turbine.spot) - from.depth(source.turbine.spot)) / whole
  if meters_behind <= 0 { return none }
  meters_right = (from.offset(turbine.spot) - from.offset(source.turbine.spot)) / whole
  deficit = try Deficit.of(source.wake.deficit_at(meters_behind, meters_right))
  Shade { source: source.turbine.number, deficit }
}

// The part of the wind's speed that this wake takes from a rotor that's centered at that point.
pub fn Wake.deficit_at(self, meters_behind: Int, meters_right: Int) -> Fraction {
  require meters_behind >= 0

  // The wake touches the rotor while their centers are less than their two radii apart.
  width = wake_width(meters_behind)
  reach = (width + rotor_meters) / 2
  miss = (meters_right - @drift(meters_behind)).abs()
  if miss >= reach { return 0 }

  at_center = @strength * rotor_meters * rotor_meters / (width * width)
  closeness = whole - whole * miss * miss / (reach * reach)
  at_center * closeness * closeness / (whole * whole)
}

pub fn wake_width(meters_behind: Int) -> Int {
  rotor_meters + 2 * meters_behind / meters_per_widening
}

// How many meters to the right the wake's center has moved. It straightens as it widens.
pub fn Wake.drift(self, meters_behind: Int) -> Int {
  @skew * meters_behind * rotor_meters / (wake_width(meters_behind) * whole)
}

// The speed that's left in these wakes. Enough of them can stop the air, but never reverse it.
fn slowed(speed: Speed, shades: [Shade]) -> Speed {
  deficit = min(shades.sum(shade => shade.weight()).isqrt(), whole)
  MetersPerSecond.units(speed.units * (whole - deficit) / whole)
}

// How much this wake counts beside the others that a turbine stands in.
pub fn Shade.weight(self) -> Int { @deficit * @deficit }
