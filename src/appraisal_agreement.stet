// Proves that an appraisal agrees with a real day. None of this runs.
part of appraisal

// The weather that has each of these spells' hours in turn.
spec fn hour_by_hour(winds: [Spell]) -> [Wind] {
  last = winds.last() else return []
  hour_by_hour(winds[..winds.size - 1]) + range_list(0, last.hours).map(_ => last.wind())
}

proof fn spells_add_up(winds: [Spell], amount: fn(Wind) -> Int) {
  claim hour_by_hour(winds).sum(amount) == winds.sum(spell => spell.hours * amount(spell.wind()))

  if winds.size > 0 { spells_add_up(winds[..winds.size - 1], amount) }
}

// `appraise` claims `adds_up` of both its sides, so this covers the plateau with a plan or without.
pub proof fn totals_agree(
  appraised: Earnings,
  member: Str,
  winds: [Spell],
  side: Side,
  today: Int,
  weather: [Wind],
  deals: [(Text, Deal)],
) {
  require appraised.adds_up(member, winds, side) and weather == hour_by_hour(winds)
  claim if day.play(today, weather, side.layout, deals).get(member) is some(real) {
    appraised.output_wh == real.summary.output_wh
      and appraised.loss_wh == real.summary.loss_wh
      and appraised.sales_cents == real.summary.sales_cents
  }

  if day.play(today, weather, side.layout, deals).get(member) is some(real) {
    day.totals_follow(weather, side.layout, member, real)
    prove every number: TurbineNumber {
      weather.sum(wind => side.layout.output_in(wind, number))
        == turbine_output(winds, side.layout, number)
    } by {
      spells_add_up(winds, wind => side.layout.output_in(wind, number))
    }

    prove every number: TurbineNumber {
      weather.sum(wind => side.layout.loss_in(wind, number))
        == turbine_loss(winds, side.layout, number)
    } by {
      spells_add_up(winds, wind => side.layout.loss_in(wind, number))
    }
  }
}

// Each of a day's deals is paid there for the hours and the cents that an appraisal gives it.
pub proof fn payment_agrees(
  winds: [Spell],
  layout: Layout,
  today: Int,
  weather: [Wind],
  deals: [(Text, Deal)],
  id: Text,
  running: Deal,
) {
  require weather == hour_by_hour(winds) and deals.has((id, running)) and running.runs_on(today)
  claim if day.play(today, weather, layout, deals) returns reports {
    reports.get(running.payer) is some(real) and any payment in real.summary.to_pay {
      payment.deal == id
        and payment.hours.size == hours_kept(winds, layout, running.terms)
        and payment.cents == cents_due(winds, layout, running.terms)
    }
  }

  day.deal_follows(today, weather, layout, deals, id, running)
  spells_add_up(winds, wind => if layout.keeps_promise(wind, running.terms) { 1 } else { 0 })
}
