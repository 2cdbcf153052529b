// The terms that the claims about an appraisal use. None of this runs.
part of appraisal

spec fn are_true_so_far(
  spells: [TurbineSpell],
  winds: [Spell],
  layout: Layout,
  number: TurbineNumber,
) -> Bool {
  every at, each in spells {
    winds.get(at) == each.spell and layout.is_true_hour(each.spell.wind(), number, each.hourly)
  }
}

spec fn are_true(
  spells: [TurbineSpell],
  winds: [Spell],
  layout: Layout,
  number: TurbineNumber,
) -> Bool {
  spells.size == winds.size and are_true_so_far(spells, winds, layout, number)
}

spec fn turbine_output(winds: [Spell], layout: Layout, number: TurbineNumber) -> Int {
  winds.sum(spell => spell.hours * layout.output_in(spell.wind(), number))
}

spec fn turbine_loss(winds: [Spell], layout: Layout, number: TurbineNumber) -> Int {
  winds.sum(spell => spell.hours * layout.loss_in(spell.wind(), number))
}

spec fn total_output(winds: [Spell], layout: Layout, owner: Str) -> Int {
  layout.numbers_of(owner).sum(number => turbine_output(winds, layout, number))
}

spec fn total_loss(winds: [Spell], layout: Layout, owner: Str) -> Int {
  layout.numbers_of(owner).sum(number => turbine_loss(winds, layout, number))
}

spec fn hours_kept(winds: [Spell], layout: Layout, terms: Terms) -> Int {
  winds.sum(spell => if layout.keeps_promise(spell.wind(), terms) { spell.hours } else { 0 })
}

spec fn cents_due(winds: [Spell], layout: Layout, terms: Terms) -> Int {
  hours_kept(winds, layout, terms) * terms.cents_per_hour
}

spec fn total_received(winds: [Spell], layout: Layout, member: Str, deals: [Terms]) -> Int {
  deals.sum(terms => if layout.owns(member, terms.turbine) {
    cents_due(winds, layout, terms)
  } else {
    0
  })
}

spec fn total_paid(winds: [Spell], layout: Layout, member: Str, deals: [Terms]) -> Int {
  deals.sum(terms => if layout.owns(member, terms.turbine) {
    0
  } else {
    cents_due(winds, layout, terms)
  })
}

// These are the member's totals over those winds. Sales are rounded down once, at 6 cents a kWh.
spec fn Earnings.adds_up(
  self,
  member: Str,
  winds: [Spell],
  layout: Layout,
  deals: [Terms],
) -> Bool {
  @output_wh == total_output(winds, layout, member)
    and @loss_wh == total_loss(winds, layout, member)
    and @sales_cents == @output_wh * 6 / 1_000
    and @receive_cents == total_received(winds, layout, member, deals)
    and @pay_cents == total_paid(winds, layout, member, deals)
    and @net_cents == @sales_cents + @receive_cents - @pay_cents
}

// These list just the owners whose output differs between the two layouts.
spec fn are_effects(listed: [Effect], winds: [Spell], before: Layout, after: Layout) -> Bool {
  every effect in listed {
    effect.before_wh != effect.after_wh
      and effect.gain_cents == effect.after_wh * 6 / 1_000 - effect.before_wh * 6 / 1_000
      and any id, name in after.names {
        effect.owner == name
          and effect.before_wh == total_output(winds, before, id)
          and effect.after_wh == total_output(winds, after, id)
      }
  }
    and every id, name in after.names {
      total_output(winds, before, id) == total_output(winds, after, id)
        or any effect in listed { effect.owner == name }
    }
}
