// What a plan is worth: some winds are played on the plateau as it stands, and again with the plan.
import json { Json }
import ./climate { Spell }
import ./day { Layout }
import ./deal { Terms }
import ./report { TurbineHour, sales_cents }
import ./turbine { TurbineNumber }

// The plateau without a plan and with it, and one member's deals. They're paid for a deal on their
// own turbine, and pay for one on anyone else's.
pub data Prospect {
  before: Layout,
  after: Layout,
  running: List<Terms> = [],
  proposed: List<Terms> = [],
  building_cents: Int = 0,
}

// `gain_cents` is the change in that owner's sales.
pub data Effect { owner: Text, before_wh: Int, after_wh: Int, gain_cents: Int }
pub Effect is Json

// One owner's totals over all the hours.
pub data Earnings {
  output_wh: Int,
  loss_wh: Int,
  sales_cents: Int,
  receive_cents: Int,
  pay_cents: Int,
  net_cents: Int,
}

// What one deal pays, and for how many hours.
pub data Due { hours: Int, cents: Int }

// `effects` has each owner whose output would change, with the one who gains most first. `deals`
// has an item for each that's proposed.
pub data Appraisal {
  hours: Int,
  effects: List<Effect>,
  before: Earnings,
  after: Earnings,
  deals: List<Due>,
  building_cents: Int,
}

pub Appraisal is Json

pub fn appraise(member: Str, winds: [Spell], prospect: Prospect) -> Appraisal {
  before = play(winds, prospect.before)
  after = play(winds, prospect.after)

  // A deal ends with its turbine.
  still_running = prospect.running.filter(terms => after.has(terms.turbine))
  Appraisal {
    hours: winds.sum(spell => spell.hours),
    effects: effects(before, after, prospect.after.names),
    before: earnings(before, member, prospect.running),
    after: earnings(after, member, still_running + prospect.proposed),
    deals: prospect.proposed.map(terms => promised(after, terms).due(terms)),
    building_cents: prospect.building_cents,
  }
}

// What one turbine did in each hour of a spell.
data TurbineSpell { spell: Spell, hourly: TurbineHour }

data PlayedTurbine { owner: Text, spells: List<TurbineSpell> = [] }

type Played = Map<TurbineNumber, PlayedTurbine>

// Each spell is played once, just as an hour of a real day is.
fn play(winds: [Spell], layout: Layout) -> Played {
  var played = Map.of(layout.turbines.keys(), number => {
    (number, PlayedTurbine { owner: layout.owner_of(number) })
  })

  for spell in winds {
    for outcome in day.play_hour(spell.wind(), layout) {
      edit turbine = played.get(outcome.number) else panic("that turbine was placed")
      turbine.spells.push(TurbineSpell { spell, hourly: TurbineHour.of(outcome) })
    }
  }

  played
}

// Adds up an amount over every hour of each of this owner's turbines.
fn total_wh(played: Played, owner: Str, wh: pure fn(TurbineHour) -> Int) -> Int {
  var total = 0
  for _, turbine in played {
    if turbine.owner == owner {
      total += turbine.spells.sum(each => each.spell.hours * wh(each.hourly))
    }
  }

  total
}

fn effects(before: Played, after: Played, names: Map<Text, Text>) -> List<Effect> {
  changed = names.filter_map((id, name) => {
    before_wh = total_wh(before, id, hourly => hourly.output_wh)
    after_wh = total_wh(after, id, hourly => hourly.output_wh)
    if after_wh == before_wh { return none }
    gain_cents = sales_cents(after_wh) - sales_cents(before_wh)
    Effect { owner: name, before_wh, after_wh, gain_cents }
  })

  changed.sorted_by(effect => (-effect.gain_cents, effect.owner[..]))
}

fn earnings(played: Played, member: Str, deals: [Terms]) -> Earnings {
  var receive_cents = 0, pay_cents = 0
  for terms in deals {
    turbine = promised(played, terms)
    cents = turbine.due(terms).cents
    if turbine.owner == member { receive_cents += cents } else { pay_cents += cents }
  }

  output_wh = total_wh(played, member, hourly => hourly.output_wh)
  Earnings {
    output_wh,
    loss_wh: total_wh(played, member, hourly => hourly.loss_wh),
    sales_cents: sales_cents(output_wh),
    receive_cents,
    pay_cents,
    net_cents: sales_cents(output_wh) + receive_cents - pay_cents,
  }
}

fn promised(played: Played, terms: Terms) -> read PlayedTurbine {
  played.get(terms.turbine) else panic("a deal ends with its turbine")
}

// As on a real day, this goes by the setting that was used, and never by the table.
fn PlayedTurbine.due(self, terms: Terms) -> Due {
  hours = @spells.sum(each => {
    is_kept = each.spell.from == terms.from and each.hourly.used == terms.setting
    if is_kept { each.spell.hours } else { 0 }
  })

  Due { hours, cents: hours * terms.cents_per_hour }
}
