// Plays a day of weather through the whole plateau, and writes each owner's report.
part day_gathering, day_specs, day_totals

import ./deal { Deal, Terms }
import ./flow { Placed }
import ./hour { Outcome }
import ./report { Payment, Report, Summary, TurbineDay, TurbineHour, TurbineShare, wh_under }
import ./rotor { Setting }
import ./turbine { Turbine, TurbineNumber, no_such_turbine }
import ./wind { Direction, Speed, Wind }

// All that's on the plateau. `names` has the name for each owner's id.
pub data Layout { turbines: Map<TurbineNumber, Turbine>, names: Map<Text, Text> }

pub fn Layout.placed(self, from: Direction) -> List<Placed> {
  claim every number, _ in @turbines { result.count(each => each.number == number) == 1 }
  claim every each in result {
    @turbines.get(each.number) is some(turbine)
      and each.spot == turbine.spot
      and each.wanted == turbine.setting_for(from)
  }

  @turbines.map((number, turbine) => {
    Placed { number, spot: turbine.spot, wanted: turbine.setting_for(from) }
  })
}

pub fn Layout.owner_of(self, number: TurbineNumber) -> Str {
  @turbines.get(number)?.owner else panic("that turbine is on the plateau")
}

pub fn Layout.name_of(self, owner: Str) -> Text {
  @names.get(owner) else panic("each owner has a name")
}

// Sets one row of a turbine's table, as a trial or a plan may for anyone's.
pub fn Layout.change_setting(edit self, number: TurbineNumber, from: Direction, setting: Setting) {
  edit turbine = @turbines.get(number) else fail no_such_turbine()
  turbine.settings[from] = setting
}

pub fn Layout.has_shared_name(self) -> Bool {
  claim result == not @has_unique_names()

  var seen = Set<Text>()
  for _, name in @names {
    // Each name so far has been seen, and no two of them are the same.
    invariant every id, each in @names { _rest.has(id) or seen.has(each) }
    invariant every a, a_name in @names {
      every b, b_name in @names { _rest.has(a) or _rest.has(b) or a == b or a_name != b_name }
    }

    if not seen.add(name) { return true }
  }

  false
}

// Returns a report for each owner who has a turbine or a running deal, by their id.
pub fn play(
  day: Int,
  weather: [Wind],
  layout: Layout,
  deals: [(Text, Deal)] = [],
) -> Map<Text, Report> {
  // Each turbine is in its owner's report, and in no other.
  claim every _, turbine in layout.turbines { result.has(turbine.owner) }
  claim every owner, each in result {
    each.turbines.map(played => played.number) == layout.numbers_of(owner)
  }

  // A report is of this day, its summary is of its own turbines, and what those show is true.
  claim every _, each in result {
    each.summary.day == day and each.weather == weather and each.summary.adds_up(each.turbines)
  }

  claim every _, each in result {
    every played in each.turbines { layout.bears_out(weather, played) }
  }

  // What one owner is told that they cost another is what the other is told that they lost to them.
  claim if layout.has_unique_names() {
    every a, a_name in layout.names {
      every b, b_name in layout.names {
        if result.get(a) is some(first) and result.get(b) is some(second) {
          wh_under(first.summary.shaded, b_name) == wh_under(second.summary.shaded_by, a_name)
        }
      }
    }
  }

  // A report has one payment for each of its owner's deals that covers this day, and no others.
  claim every owner, each in result {
    each.summary.to_pay.map(payment => payment.deal) == ids_paid_by(owner, day, deals)
      and each.summary.to_receive.map(payment => payment.deal) == ids_paid_to(owner, day, deals)
  }

  // Both parties have the same payment, and it's what the promised turbine earned.
  claim every (id, deal) in deals {
    if covers(deal, day) {
      result.get(deal.payer) is some(payer)
        and result.get(deal.payee) is some(payee)
        and any payment in payer.summary.to_pay {
          payee.summary.to_receive.has(payment)
            and layout.settles(payment, id, deal, weather, payee.turbines)
        }
    }
  }

  // Deals move money between owners, and never make or lose any.
  claim every _, each in result { each.summary.is_balanced() }
  claim result.values().sum(each => each.summary.net_cents - each.summary.sales_cents) == 0

  var by_owner = gather(play_turbines(weather, layout), layout)
  spec gathered = by_owner
  for done, (id, deal) in deals {
    invariant by_owner.values().sum(parts => parts.gain_cents()) == 0
    invariant every owner: Text {
      paid_by(by_owner, owner).map(payment => payment.deal)
        == ids_paid_by(owner, day, deals[..done])
    }

    invariant every owner: Text {
      paid_to(by_owner, owner).map(payment => payment.deal)
        == ids_paid_to(owner, day, deals[..done])
    }

    invariant every (its_id, earlier) in deals[..done] {
      if covers(earlier, day) {
        any payment in paid_by(by_owner, earlier.payer) {
          paid_to(by_owner, earlier.payee).has(payment)
            and layout.settles(
              payment,
              its_id,
              earlier,
              weather,
              turbines_of(gathered, earlier.payee),
            )
        }
      }
    }

    invariant every owner: Text { turbines_of(by_owner, owner) == turbines_of(gathered, owner) }
    invariant every owner: Text {
      every name: Text {
        loss_caused(by_owner, owner, name) == loss_caused(gathered, owner, name)
      }
    }

    if deal.runs_on(day) { settle(edit by_owner, id, deal, weather, layout) }
  }

  write_reports(day, weather, by_owner)
}

fn play_turbines(weather: [Wind], layout: Layout) -> List<TurbineDay> {
  claim result.map(played => played.number) == layout.turbines.keys()
  claim every played in result { layout.bears_out(weather, played) }

  outcomes_by_turbine(weather, layout)
    .map((number, outcomes) => add_up(number, outcomes, weather, layout))
}

// Only the claims need the weather.
fn add_up(
  number: TurbineNumber,
  outcomes: [Outcome],
  weather: [Wind],
  layout: Layout,
) -> TurbineDay {
  proved require layout.turbines.has(number) and layout.explains_all(weather, number, outcomes)
  claim result.number == number
  claim layout.bears_out(weather, result)

  played = TurbineDay(number, outcomes, source => layout.name_of(layout.owner_of(source)))
  prove every share in played.shaded_by {
    layout.turbines.get(share.turbine) is some(source)
      and layout.names.get(source.owner) == share.owner
  }

  prove every share in played.shaded_by {
    any wind in weather { layout.is_upwind(wind.from, share.turbine, played.number) }
  }

  prove every share in played.shaded_by {
    share.wh <= layout.loss_behind(share.turbine, weather, played)
  } by {
    prove every at, outcome in outcomes {
      outcome.blamed_on(share.turbine)
        <= if layout.is_upwind(weather[at].from, share.turbine, number) {
          outcome.loss_wh
        } else {
          0
        }
    }
  }

  played
}

// Returns each turbine's outcomes, in the order of the hours.
fn outcomes_by_turbine(weather: [Wind], layout: Layout) -> Map<TurbineNumber, List<Outcome>> {
  claim result.keys() == layout.turbines.keys()
  claim every number, outcomes in result { layout.explains_all(weather, number, outcomes) }

  var by_turbine = Map.of(layout.turbines.keys(), number => (number, List<Outcome>()))
  for at, wind in weather {
    invariant by_turbine.keys() == layout.turbines.keys()
    invariant every _, outcomes in by_turbine { outcomes.size == at }
    invariant every number, outcomes in by_turbine {
      every i, outcome in outcomes {
        i < weather.size and layout.explains(weather[i], number, outcome)
      }
    }

    played = play_hour(wind, layout)
    spec all = played
    for done, outcome in take played {
      invariant by_turbine.keys() == layout.turbines.keys()
      invariant every number, outcomes in by_turbine {
        outcomes.size == at + all[..done].count(each => each.number == number)
      }

      invariant every number, outcomes in by_turbine {
        every i, each in outcomes {
          i < weather.size and layout.explains(weather[i], number, each)
        }
      }

      edit outcomes = by_turbine.get(outcome.number) else panic("that turbine was placed")
      outcomes.push(outcome)
    }
  }

  by_turbine
}

pub fn play_hour(wind: Wind, layout: Layout) -> List<Outcome> {
  claim every number, _ in layout.turbines {
    result.count(outcome => outcome.number == number) == 1
  }

  claim every outcome in result { layout.explains(wind, outcome.number, outcome) }

  outcomes = hour.play(wind, layout.placed(wind.from))
  prove every outcome in outcomes {
    outcomes.first_where(each => each.number == outcome.number) == outcome
  }

  prove every outcome in outcomes { layout.speed_at(wind, outcome.number) == outcome.speed }

  outcomes
}
