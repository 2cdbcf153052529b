// One hour at every turbine: what it made, what wakes cost it, and which turbines are to blame.
import ./flow { Flow, Placed, Shade }
import ./rotor { HourWh, Setting }
import ./turbine { TurbineNumber }
import ./wind { Speed, Wind }

pub data Blame { source: TurbineNumber, wh: Int }

// `used` is none if the turbine was parked. `loss_wh` is how much more it would have made, with the
// same table, if there were no other turbines.
pub type Outcome {
  pub readonly number: TurbineNumber,
  pub readonly speed: Speed,
  pub readonly used: Setting?,
  pub readonly output_wh: HourWh,
  pub readonly loss_wh: HourWh,
  pub readonly blames: List<Blame>,
}
  claim @blames.sum(blame => blame.wh) == @loss_wh
  claim every blame in @blames { blame.wh >= 0 }

pub spec fn Outcome.blamed_on(self, source: TurbineNumber) -> Int {
  @blames.sum(blame => if blame.source == source { blame.wh } else { 0 })
}

// This is what a turbine whose table asks for `wanted` does in that wind, at the speed that reached
// it. If that's less than the wind's, some turbine is blamed.
pub spec fn Outcome.follows(self, wind: Wind, wanted: Setting) -> Bool {
  @speed <= wind.speed
    and (@speed == wind.speed or not @blames.is_empty())
    and @used == rotor.setting_used(wanted, wind, @speed)
    and @output_wh == rotor.output_wh(wanted, wind, @speed)
    and @output_wh + @loss_wh == rotor.output_wh(wanted, wind, wind.speed)
}

// Returns an outcome for each turbine, from upwind to downwind.
pub fn play(wind: Wind, turbines: [Placed]) -> List<Outcome> {
  claim every number: TurbineNumber {
    result.count(outcome => outcome.number == number)
      == turbines.count(turbine => turbine.number == number)
  }

  claim every outcome in result {
    any turbine in turbines {
      turbine.number == outcome.number and outcome.follows(wind, turbine.wanted)
    }
  }

  // Nobody is blamed for the loss at a turbine that they don't stand upwind of.
  claim every outcome in result {
    every blame in outcome.blames { stands_upwind(wind, turbines, blame.source, outcome.number) }
  }

  flows = flow.blow(wind, turbines)
  prove every number: TurbineNumber {
    flows.map(air => air.turbine).count(turbine => turbine.number == number)
      == turbines.count(turbine => turbine.number == number)
  }

  prove every air in flows {
    every shade in air.shades {
      stands_upwind(wind, turbines, shade.source, air.turbine.number)
    }
  }

  flows.map(air => outcome_of(wind, air))
}

spec fn stands_upwind(wind: Wind, turbines: [Placed], a: TurbineNumber, b: TurbineNumber) -> Bool {
  any source in turbines {
    any victim in turbines {
      source.number == a and victim.number == b and flow.is_upwind(wind.from, source, victim)
    }
  }
}

fn outcome_of(wind: Wind, air: Flow) -> Outcome {
  proved require air.speed <= wind.speed and (air.speed == wind.speed or not air.shades.is_empty())
  claim result.number == air.turbine.number and result.speed == air.speed
  claim result.follows(wind, air.turbine.wanted)
  claim result.blames.map(blame => blame.source) == air.shades.map(shade => shade.source)

  spec all_weight = air.shades.sum(shade => shade.weight())
  claim every i, blame in result.blames {
    is_fair(blame.wh, result.loss_wh, air.shades[i].weight(), all_weight)
  }

  wanted = air.turbine.wanted

  // This is why a loss is never negative.
  proof rotor.slower_air_never_gives_more(wanted, wind, air.speed, wind.speed)
  output_wh = rotor.output_wh(wanted, wind, air.speed)
  loss_wh = rotor.output_wh(wanted, wind, wind.speed) - output_wh
  Outcome {
    number: air.turbine.number,
    speed: air.speed,
    used: rotor.setting_used(wanted, wind, air.speed),
    output_wh,
    loss_wh,
    blames: share_out(loss_wh, air.shades),
  }
}

// Divides a loss among the wakes that caused it, by their weights. What one share loses to rounding
// is carried into the next, so that nothing is left over.
fn share_out(loss_wh: HourWh, shades: [Shade]) -> List<Blame> {
  proved require loss_wh == 0 or not shades.is_empty()
  claim result.sum(blame => blame.wh) == loss_wh
  claim result.size == shades.size
  claim every i, blame in result { blame.source == shades[i].source and blame.wh >= 0 }

  // Each share is within a watt-hour of its exact part.
  spec all_weight = shades.sum(shade => shade.weight())
  claim every i, blame in result { is_fair(blame.wh, loss_wh, shades[i].weight(), all_weight) }

  total_weight = shades.sum(shade => shade.weight())
  var blames = List<Blame>(), carry = 0
  for at, shade in shades {
    invariant blames.size == at and (shades.is_empty() or 0 <= carry < total_weight)
    invariant blames.sum(blame => blame.wh) * total_weight + carry
      == loss_wh * shades[..at].sum(each => each.weight())

    due = loss_wh * shade.weight() + carry
    blames.push(Blame { source: shade.source, wh: due / total_weight })
    carry = due % total_weight
  }

  blames
}

spec fn is_fair(share: Int, amount: Int, weight: Int, total_weight: Int) -> Bool {
  (share - 1) * total_weight < amount * weight < (share + 1) * total_weight
}
