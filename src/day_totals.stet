// Proves that a report's totals and payments are the wake model's, hour by hour. None of this runs.
part of day

// What a report has to say of its owner's energy.
pub spec fn Layout.gives_totals(self, weather: [Wind], owner: Str, summary: Summary) -> Bool {
  summary.output_wh
      == @numbers_of(owner).sum(number => weather.sum(wind => @output_in(wind, number)))
    and summary.loss_wh
      == @numbers_of(owner).sum(number => weather.sum(wind => @loss_in(wind, number)))
}

pub proof fn totals_follow(weather: [Wind], layout: Layout, owner: Str, each: Report) {
  require each.turbines.map(played => played.number) == layout.numbers_of(owner)
  require each.summary.adds_up(each.turbines)
  require every played in each.turbines { layout.bears_out(weather, played) }
  claim layout.gives_totals(weather, owner, each.summary)

  prove every played in each.turbines {
    played.output_wh == weather.sum(wind => layout.output_in(wind, played.number))
      and played.loss_wh == weather.sum(wind => layout.loss_in(wind, played.number))
  } by {
    turbine_follows(weather, layout, played)
  }
}

proof fn turbine_follows(weather: [Wind], layout: Layout, played: TurbineDay) {
  require layout.bears_out(weather, played)
  claim played.output_wh == weather.sum(wind => layout.output_in(wind, played.number))
  claim played.loss_wh == weather.sum(wind => layout.loss_in(wind, played.number))
}

// This is that deal's payment, for just the hours in which the model keeps its promise.
pub spec fn Layout.gives_payment(
  self,
  weather: [Wind],
  id: Str,
  terms: Terms,
  payment: Payment,
) -> Bool {
  payment.deal == id
    and payment.hours.size == weather.count(wind => @keeps_promise(wind, terms))
    and payment.cents == payment.hours.size * terms.cents_per_hour
}

pub proof fn deal_follows(
  day: Int,
  weather: [Wind],
  layout: Layout,
  deals: [(Text, Deal)],
  id: Text,
  deal: Deal,
) {
  require deals.has((id, deal)) and deal.runs_on(day)
  claim if play(day, weather, layout, deals) returns reports {
    reports.get(deal.payer) is some(payer) and any payment in payer.summary.to_pay {
      layout.gives_payment(weather, id, deal.terms, payment)
    }
  }

  if play(day, weather, layout, deals) returns reports {
    prove covers(deal, day)
    if reports.get(deal.payer) is some(payer) and reports.get(deal.payee) is some(payee) {
      prove every played in payee.turbines { layout.bears_out(weather, played) }
      prove every payment in payer.summary.to_pay {
        if layout.settles(payment, id, deal, weather, payee.turbines) {
          layout.gives_payment(weather, id, deal.terms, payment)
        }
      } by {
        if payee.turbines.first_where(played => payment.is_earned(weather, played))
            is some(played) {
          payment_follows(weather, layout, payment, played)
        }
      }
    }
  }
}

proof fn payment_follows(weather: [Wind], layout: Layout, payment: Payment, played: TurbineDay) {
  require layout.bears_out(weather, played) and payment.is_earned(weather, played)
  claim payment.hours.size == weather.count(wind => layout.keeps_promise(wind, payment.terms))
  claim payment.cents == payment.hours.size * payment.terms.cents_per_hour

  count_of_places(payment.hours, weather, wind => layout.keeps_promise(wind, payment.terms))
}

// A rising list of the places of the winds that pass a test is as long as their count.
proof fn count_of_places(places: [Int], weather: [Wind], passes: fn(Wind) -> Bool) {
  require every i in 1..places.size { places[i - 1] < places[i] }
  require every at in places { 0 <= at < weather.size }
  require every at, wind in weather { places.has(at) == passes(wind) }
  claim places.size == weather.count(passes)

  if weather.last() is some(last) {
    earlier = if passes(last) { places[..places.size - 1] } else { places }
    count_of_places(earlier, weather[..weather.size - 1], passes)
  }
}
