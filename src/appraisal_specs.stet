// The terms that the claims about an appraisal use. None of this runs.
part of appraisal

// Each of these is what the wake model says that the turbine does in the wind at the same position.
spec fn follow_the_model_so_far(
  spells: [TurbineSpell],
  winds: [Spell],
  layout: Layout,
  number: TurbineNumber,
) -> Bool {
  every at, each in spells {
    winds.get(at) == each.spell and layout.is_true_hour(each.spell.wind(), number, each.hourly)
  }
}

// The same, and there's one for every wind.
spec fn follow_the_model(
  spells: [TurbineSpell],
  winds: [Spell],
  layout: Layout,
  number: TurbineNumber,
) -> Bool {
  spells.size == winds.size and follow_the_model_so_far(spells, winds, layout, number)
}

spec fn turbine_output(winds: [Spell], layout: Layout, number: TurbineNumber) -> Int {
  winds.sum(spell => spell.hours * layout.output_in(spell.wind(), number))
}

spec fn turbine_loss(winds: [Spell], layout: Layout, number: TurbineNumber) -> Int {
  winds.sum(spell => spell.hours * layout.loss_in(spell.wind(), number))
}

spec fn total_output(winds: [Spell], layout: Layout, owner: Str) -> Int {
  layout.numbers_of(owner).sum(number => turbine_output(winds, layout, number))
}

spec fn total_loss(winds: [Spell], layout: Layout, owner: Str) -> Int {
  layout.numbers_of(owner).sum(number => turbine_loss(winds, layout, number))
}

spec fn hours_kept(winds: [Spell], layout: Layout, terms: Terms) -> Int {
  winds.sum(spell => if layout.keeps_promise(spell.wind(), terms) { spell.hours } else { 0 })
}

spec fn cents_due(winds: [Spell], layout: Layout, terms: Terms) -> Int {
  hours_kept(winds, layout, terms) * terms.cents_per_hour
}

spec fn Prospect.side_before(self) -> Side {
  Side {
    layout: @layout_before,
    deals: @running.map(deal => Counted { terms: deal.terms, payer: deal.payer }),
  }
}

// The running deals whose turbines still stand count, and then the proposed ones.
spec fn Prospect.side_after(self, member: Str) -> Side {
  Side {
    layout: @layout_after,
    deals: @side_before().deals.filter(deal => @layout_after.turbines.has(deal.terms.turbine))
      + @proposed.map(terms => Counted {
        terms,
        payer: if @layout_after.owns(member, terms.turbine) { none } else { member },
      }),
  }
}

spec fn total_received(winds: [Spell], layout: Layout, owner: Str, deals: [Counted]) -> Int {
  deals.sum(deal => if layout.owns(owner, deal.terms.turbine) {
    cents_due(winds, layout, deal.terms)
  } else {
    0
  })
}

spec fn total_paid(winds: [Spell], layout: Layout, owner: Str, deals: [Counted]) -> Int {
  deals.sum(deal => if deal.payer == owner { cents_due(winds, layout, deal.terms) } else { 0 })
}

// These are the owner's totals over those winds. Sales are rounded down once, at 6 cents a kWh.
spec fn Earnings.adds_up(self, owner: Str, winds: [Spell], side: Side) -> Bool {
  @output_wh == total_output(winds, side.layout, owner)
    and @loss_wh == total_loss(winds, side.layout, owner)
    and @sales_cents == @output_wh * 6 / 1_000
    and @receive_cents == total_received(winds, side.layout, owner, side.deals)
    and @pay_cents == total_paid(winds, side.layout, owner, side.deals)
    and @net_cents == @sales_cents + @receive_cents - @pay_cents
}

spec fn total_net(winds: [Spell], side: Side, owner: Str) -> Int {
  total_output(winds, side.layout, owner) * 6 / 1_000
    + total_received(winds, side.layout, owner, side.deals)
    - total_paid(winds, side.layout, owner, side.deals)
}

// This has one owner's figures, and their output or net differs between the two sides.
spec fn Effect.shows_an_owners_change(self, winds: [Spell], before: Side, after: Side) -> Bool {
  (@before_wh != @after_wh or @net_gain_cents != 0)
    and @gain_cents == @after_wh * 6 / 1_000 - @before_wh * 6 / 1_000
    and any id, name in after.layout.names {
      @owner == name
        and @before_wh == total_output(winds, before.layout, id)
        and @after_wh == total_output(winds, after.layout, id)
        and @net_gain_cents == total_net(winds, after, id) - total_net(winds, before, id)
    }
}

spec fn is_unaffected(owner: Str, winds: [Spell], before: Side, after: Side) -> Bool {
  total_output(winds, before.layout, owner) == total_output(winds, after.layout, owner)
    and total_net(winds, before, owner) == total_net(winds, after, owner)
}

// These list just the owners whose output or net differs between the two sides.
spec fn are_effects(listed: [Effect], winds: [Spell], before: Side, after: Side) -> Bool {
  every effect in listed { effect.shows_an_owners_change(winds, before, after) }
    and every id, name in after.layout.names {
      is_unaffected(id, winds, before, after) or any effect in listed { effect.owner == name }
    }
}

spec fn Prospect.has_effects(self, listed: [Effect], member: Str, winds: [Spell]) -> Bool {
  are_effects(listed, winds, @side_before(), @side_after(member))
}
