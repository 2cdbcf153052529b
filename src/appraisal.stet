// What a plan is worth: some winds are played on the plateau as it stands, and again with the plan.
part appraisal_agreement, appraisal_gains, appraisal_specs

import json { Json }
import ./climate { Spell }
import ./day { Layout }
import ./deal { Deal, Terms }
import ./report { Report, TurbineHour, sales_cents }
import ./turbine { TurbineNumber }
import ./wind { Wind }

// The plateau without a plan and with it, and one member's deals. They're paid for a deal on their
// own turbine, and pay for one on anyone else's.
pub data Prospect {
  layout_before: Layout,
  layout_after: Layout,
  running: List<Deal> = [],
  proposed: List<Terms> = [],
  building_cents: Int = 0,
}

// A deal as it's counted on one side of an appraisal. It pays the turbine's owner, and `payer` is
// none if it's proposed for the member's own turbine.
pub data Counted { terms: Terms, payer: Text? }

// An appraisal has two sides, before the plan and after it. Each is a plateau, and the deals that
// count on it.
pub data Side { layout: Layout, deals: List<Counted> }

// `gain_cents` is the change in that owner's sales. `net_gain_cents` also counts the member's
// deals, but never other people's, which are secret.
pub data Effect { owner: Text, before_wh: Int, after_wh: Int, gain_cents: Int, net_gain_cents: Int }
pub Effect is Json

// One owner's totals over all the hours.
pub data Earnings {
  output_wh: Int,
  loss_wh: Int,
  sales_cents: Int,
  receive_cents: Int,
  pay_cents: Int,
  net_cents: Int,
}

// What one deal pays, and for how many hours.
pub data Due { hours: Int, cents: Int }

// `effects` has each owner whose output or net would change, with the one whose sales gain most
// first. `deals` has an item for each that's proposed.
pub data Appraisal {
  hours: Int,
  effects: List<Effect>,
  before: Earnings,
  after: Earnings,
  deals: List<Due>,
  building_cents: Int,
}

pub Appraisal is Json

pub fn appraise(member: Str, winds: [Spell], prospect: Prospect) -> Appraisal {
  claim result.before.adds_up(member, winds, prospect.side_before())
  claim result.after.adds_up(member, winds, prospect.side_after(member))
  claim prospect.has_effects(result.effects, member, winds)
  claim result.deals.size == prospect.proposed.size
  claim every at, terms in prospect.proposed {
    result.deals[at].hours == hours_kept(winds, prospect.layout_after, terms)
      and result.deals[at].cents == cents_due(winds, prospect.layout_after, terms)
  }

  // The member's own net gain is the change in their net, which is 0 if they aren't listed.
  claim if prospect.layout_after.has_unique_names()
      and prospect.layout_after.names.get(member) is some(name) {
    net_gain_under(result.effects, name) == result.after.net_cents - result.before.net_cents
  } by {
    net_gain_is_shown(result.effects, member, winds, prospect)
  }

  (side_before, side_after) = prospect.sides(member)
  (before, after) = (Played(winds, side_before), Played(winds, side_after))
  Appraisal {
    hours: winds.sum(spell => spell.hours),
    effects: effects(before, after),
    before: before.earnings(member),
    after: after.earnings(member),
    deals: prospect.proposed.map(terms => after.due(terms)),
    building_cents: prospect.building_cents,
  }
}

// The side before the plan, and the side after it.
fn Prospect.sides(self, member: Str) -> (Side, Side) {
  claim identical(result.0, @side_before()) and identical(result.1, @side_after(member))

  agreed = @running.map(deal => Counted { terms: deal.terms, payer: deal.payer })
  proposed = @proposed.map(terms => {
    is_own = @layout_after.turbines.get(terms.turbine)?.owner == member
    Counted { terms, payer: if is_own { none } else { member } }
  })

  // A deal ends with its turbine.
  lasting = agreed.filter(deal => @layout_after.turbines.has(deal.terms.turbine))
  before = Side { layout: @layout_before, deals: agreed }
  after = Side { layout: @layout_after, deals: lasting + proposed }
  (before, after)
}

// What one turbine did in each hour of a spell.
data TurbineSpell { spell: Spell, hourly: TurbineHour }

// Some winds, as each turbine of one side met them.
type Played { winds: List<Spell>, side: Side, spells: Map<TurbineNumber, List<TurbineSpell>> }
  claim @spells.keys() == @side.layout.turbines.keys()
  claim every number, spells in @spells { follow_the_model(spells, @winds, @side.layout, number) }

// Each spell is played once, just as an hour of a real day is.
fn Played.new(winds: [Spell], take side: Side) -> Played {
  claim result.winds == winds and identical(result.side, side)

  layout = side.layout
  var by_turbine = Map.of(layout.turbines.keys(), number => (number, List<TurbineSpell>()))
  for at, spell in winds {
    invariant by_turbine.keys() == layout.turbines.keys()
    invariant every _, spells in by_turbine { spells.size == at }
    invariant every number, spells in by_turbine {
      follow_the_model_so_far(spells, winds, layout, number)
    }

    outcomes = day.play_hour(spell.wind(), layout)
    for done, outcome in outcomes {
      invariant by_turbine.keys() == layout.turbines.keys()
      invariant every number, spells in by_turbine {
        spells.size == at + outcomes[..done].count(each => each.number == number)
      }

      invariant every number, spells in by_turbine {
        follow_the_model_so_far(spells, winds, layout, number)
      }

      edit spells = by_turbine.get(outcome.number) else panic("that turbine was placed")
      spells.push(TurbineSpell { spell, hourly: TurbineHour.of(outcome) })
    }
  }

  Played { winds, side, spells: by_turbine }
}

fn Played.spells_of(self, number: TurbineNumber) -> [TurbineSpell] {
  claim @side.layout.turbines.has(number) and follow_the_model(result, @winds, @side.layout, number)

  @spells.get(number) else panic("that turbine is on the plateau")
}

// The output and the loss of all this owner's turbines, over all the hours.
fn Played.energy(self, owner: Str) -> (Int, Int) {
  claim result.0 == total_output(@winds, @side.layout, owner)
  claim result.1 == total_loss(@winds, @side.layout, owner)

  var output_wh = 0, loss_wh = 0
  numbers = @side.layout.turbines.keys().filter(number => @side.layout.owner_of(number) == owner)
  for done, number in numbers {
    invariant output_wh == numbers[..done].sum(each => turbine_output(@winds, @side.layout, each))
    invariant loss_wh == numbers[..done].sum(each => turbine_loss(@winds, @side.layout, each))

    spells = @spells_of(number)
    output_wh += spells.sum(each => each.spell.hours * each.hourly.output_wh)
    loss_wh += spells.sum(each => each.spell.hours * each.hourly.loss_wh)
  }

  (output_wh, loss_wh)
}

// As on a real day, this goes by the setting that was used, and never by the table.
fn Played.due(self, terms: Terms) -> Due {
  claim result.hours == hours_kept(@winds, @side.layout, terms)
  claim result.cents == cents_due(@winds, @side.layout, terms)

  hours = @spells_of(terms.turbine).sum(each => {
    is_kept = each.spell.from == terms.from and each.hourly.used == terms.setting
    if is_kept { each.spell.hours } else { 0 }
  })

  Due { hours, cents: hours * terms.cents_per_hour }
}

fn Played.earnings(self, owner: Str) -> Earnings {
  claim result.adds_up(owner, @winds, @side)

  var receive_cents = 0, pay_cents = 0
  for done, deal in @side.deals {
    // Both totals cover just the deals so far.
    invariant receive_cents == total_received(@winds, @side.layout, owner, @side.deals[..done])
    invariant pay_cents == total_paid(@winds, @side.layout, owner, @side.deals[..done])

    if @side.layout.owner_of(deal.terms.turbine) == owner {
      receive_cents += @due(deal.terms).cents
    }

    if deal.payer == owner { pay_cents += @due(deal.terms).cents }
  }

  (output_wh, loss_wh) = @energy(owner)
  Earnings {
    output_wh,
    loss_wh,
    sales_cents: sales_cents(output_wh),
    receive_cents,
    pay_cents,
    net_cents: sales_cents(output_wh) + receive_cents - pay_cents,
  }
}

fn effects(before: Played, after: Played) -> List<Effect> {
  proved require before.winds == after.winds
  claim are_effects(result, after.winds, before.side, after.side)

  var changed = List<Effect>()
  for id, name in after.side.layout.names {
    invariant every effect in changed {
      effect.shows_an_owners_change(after.winds, before.side, after.side)
    }

    (was, now) = (before.earnings(id), after.earnings(id))
    if now.output_wh == was.output_wh and now.net_cents == was.net_cents { continue }
    changed.push(Effect {
      owner: name,
      before_wh: was.output_wh,
      after_wh: now.output_wh,
      gain_cents: now.sales_cents - was.sales_cents,
      net_gain_cents: now.net_cents - was.net_cents,
    })
  }

  changed.sorted_by(effect => (-effect.gain_cents, effect.owner[..]))
}
