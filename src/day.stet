// Plays a day of weather through the whole plateau, and writes each owner's report.
import ./deal { Deal }
import ./flow { Placed }
import ./hour { Outcome }
import ./report { Payment, Report, Summary, TurbineDay, TurbineHour, TurbineShare, wh_under }
import ./turbine { Turbine, TurbineNumber }
import ./wind { Direction, Wind }

// All that's on the plateau. `names` has the name for each owner's id.
pub data Layout { turbines: Map<TurbineNumber, Turbine>, names: Map<Text, Text> }

pub fn Layout.placed(self, from: Direction) -> List<Placed> {
  claim every number, _ in @turbines { result.count(each => each.number == number) == 1 }
  claim every each in result {
    @turbines.get(each.number) is some(turbine)
      and each.spot == turbine.spot
      and each.wanted == turbine.setting_for(from)
  }

  @turbines.map((number, turbine) => {
    Placed { number, spot: turbine.spot, wanted: turbine.setting_for(from) }
  })
}

pub fn Layout.owner_of(self, number: TurbineNumber) -> Str {
  @turbines.get(number)?.owner else panic("that turbine is on the plateau")
}

pub fn Layout.name_of(self, owner: Str) -> Text {
  @names.get(owner) else panic("each owner has a name")
}

// The parts of one owner's report, as they're gathered.
data Gathered {
  turbines: List<TurbineDay> = [],
  shaded: Map<Text, Int> = Map(),
  to_receive: List<Payment> = [],
  to_pay: List<Payment> = [],
}

spec fn turbines_of(by_owner: Map<Text, Gathered>, owner: Str) -> [TurbineDay] {
  if by_owner.get(owner) is some(parts) { parts.turbines } else { [] }
}

spec fn loss_caused(by_owner: Map<Text, Gathered>, owner: Str, victim_name: Str) -> Int {
  if by_owner.get(owner) is some(parts) { parts.shaded.get(victim_name) else 0 } else { 0 }
}

// Returns a report for each owner who has a turbine or a running deal, by their id.
pub fn play(
  day: Int,
  weather: [Wind],
  layout: Layout,
  deals: [(Text, Deal)] = [],
) -> Map<Text, Report> {
  // Each turbine is in its owner's report, and in no other.
  claim every _, turbine in layout.turbines { result.has(turbine.owner) }
  claim every owner, each in result {
    each.turbines.map(played => played.number) == layout.numbers_of(owner)
  }

  claim every _, each in result {
    each.summary.day == day and each.weather == weather and each.summary.adds_up(each.turbines)
  }

  claim every _, each in result {
    every played in each.turbines { layout.bears_out(weather, played) }
  }

  // What one owner is told that they cost another is what the other is told that they lost to them.
  claim if layout.has_unique_names() {
    every a, a_name in layout.names {
      every b, b_name in layout.names {
        if result.get(a) is some(first) and result.get(b) is some(second) {
          wh_under(first.summary.shaded, b_name) == wh_under(second.summary.shaded_by, a_name)
        }
      }
    }
  }

  var by_owner = gather(play_turbines(weather, layout), layout)
  spec gathered = by_owner
  for (id, deal) in deals {
    invariant every owner: Text { turbines_of(by_owner, owner) == turbines_of(gathered, owner) }
    invariant every owner: Text {
      every name: Text {
        loss_caused(by_owner, owner, name) == loss_caused(gathered, owner, name)
      }
    }

    if deal.runs_on(day) { settle(edit by_owner, id, deal, weather, layout) }
  }

  write_reports(day, weather, by_owner)
}

fn play_turbines(weather: [Wind], layout: Layout) -> List<TurbineDay> {
  claim result.map(played => played.number) == layout.turbines.keys()
  claim every played in result { layout.bears_out(weather, played) }

  outcomes_by_turbine(weather, layout)
    .map((number, outcomes) => add_up(number, outcomes, weather, layout))
}

fn add_up(
  number: TurbineNumber,
  outcomes: [Outcome],
  weather: [Wind],
  layout: Layout,
) -> TurbineDay {
  proved require layout.turbines.has(number) and layout.explains_all(weather, number, outcomes)
  claim result.number == number
  claim layout.bears_out(weather, result)

  played = TurbineDay(number, outcomes, source => layout.name_of(layout.owner_of(source)))
  prove every share in played.shaded_by {
    layout.turbines.get(share.turbine) is some(source)
      and layout.names.get(source.owner) == share.owner
  }

  prove every share in played.shaded_by {
    any wind in weather { layout.is_upwind(wind.from, share.turbine, played.number) }
  }

  prove every share in played.shaded_by {
    share.wh <= layout.loss_behind(share.turbine, weather, played)
  } by {
    prove every at, outcome in outcomes {
      outcome.blamed_on(share.turbine)
        <= if layout.is_upwind(weather[at].from, share.turbine, number) {
          outcome.loss_wh
        } else {
          0
        }
    }
  }

  played
}

// Gives each turbine's day to its owner, and notes whose turbines shaded it.
fn gather(take turbines: List<TurbineDay>, layout: Layout) -> Map<Text, Gathered> {
  proved require every played in turbines {
    every share in played.shaded_by { layout.names_owner(share) }
  }

  claim if layout.has_unique_names() {
    every a, a_name in layout.names {
      every b, b_name in layout.names {
        loss_caused(result, a, b_name) == turbines_of(result, b).sum(each => each.blamed_on(a_name))
      }
    }
  }

  claim every owner: Text {
    turbines_of(result, owner) == (old turbines).filter(played => layout.owns(owner, played.number))
  }

  var by_owner = Map<Text, Gathered>()
  for done, played in take turbines {
    invariant every id: Text {
      turbines_of(by_owner, id)
        == (old turbines)[..done].filter(each => layout.owns(id, each.number))
    }

    invariant if layout.has_unique_names() {
      every a, a_name in layout.names {
        every b, b_name in layout.names {
          loss_caused(by_owner, a, b_name)
            == turbines_of(by_owner, b).sum(each => each.blamed_on(a_name))
        }
      }
    }

    owner = layout.owner_of(played.number)
    note_shade(edit by_owner, played, layout.name_of(owner), layout)
    by_owner.get_or_insert(owner, Gathered {}).turbines.push(played)
  }

  by_owner
}

// Adds a turbine's loss to what each of those who shaded it has cost its owner.
fn note_shade(
  edit by_owner: Map<Text, Gathered>,
  played: TurbineDay,
  victim_name: Str,
  layout: Layout,
) {
  proved require every share in played.shaded_by { layout.names_owner(share) }
  claim every id: Text { turbines_of(by_owner, id) == turbines_of(old by_owner, id) }
  claim if layout.has_unique_names() {
    every id, name in layout.names {
      every other: Text {
        loss_caused(by_owner, id, other) - loss_caused(old by_owner, id, other)
          == if other == victim_name { played.blamed_on(name) } else { 0 }
      }
    }
  }

  for at, share in played.shaded_by {
    invariant every id: Text { turbines_of(by_owner, id) == turbines_of(old by_owner, id) }
    invariant if layout.has_unique_names() {
      every id, name in layout.names {
        every other: Text {
          loss_caused(by_owner, id, other) - loss_caused(old by_owner, id, other)
            == if other == victim_name {
              played.shaded_by[..at].sum(each => if each.owner == name { each.wh } else { 0 })
            } else {
              0
            }
        }
      }
    }

    edit shader = by_owner.get_or_insert(layout.owner_of(share.turbine), Gathered {})
    shader.shaded.get_or_insert(victim_name, 0) += share.wh
  }
}

// Works out what a deal pays, and gives the same payment to both of its parties.
fn settle(
  edit by_owner: Map<Text, Gathered>,
  id: Str,
  deal: Deal,
  weather: [Wind],
  layout: Layout,
) {
  claim every owner: Text {
    turbines_of(by_owner, owner) == turbines_of(old by_owner, owner)
  }

  claim every owner: Text {
    every name: Text {
      loss_caused(by_owner, owner, name) == loss_caused(old by_owner, owner, name)
    }
  }

  edit payee = by_owner.get(deal.payee) else panic("a deal ends with its turbine")
  promised = payee.turbines.first_where(played => played.number == deal.terms.turbine)
    else panic("a deal ends with its turbine")
  payment = Payment(
    id,
    layout.name_of(deal.payer),
    layout.name_of(deal.payee),
    deal.terms,
    weather,
    promised,
  )
  payee.to_receive.push(payment)
  by_owner.get_or_insert(deal.payer, Gathered {}).to_pay.push(payment)
}

fn write_reports(
  day: Int,
  weather: [Wind],
  take by_owner: Map<Text, Gathered>,
) -> Map<Text, Report> {
  claim every owner, _ in old by_owner { result.has(owner) }
  claim every owner, each in result {
    (old by_owner).get(owner) is some(parts)
      and each.turbines == parts.turbines
      and every name: Text {
        wh_under(each.summary.shaded, name) == (parts.shaded.get(name) else 0)
      }
  }

  claim every _, each in result {
    each.summary.day == day and each.weather == weather and each.summary.adds_up(each.turbines)
  }

  claim every _, each in result {
    every name: Text {
      wh_under(each.summary.shaded_by, name) == each.turbines.sum(played => played.blamed_on(name))
    }
  }

  var reports = Map<Text, Report>()
  for owner, parts in take by_owner {
    summary = Summary(day, parts.turbines, parts.shaded, parts.to_receive, parts.to_pay)
    reports[owner] = Report { summary, weather, turbines: parts.turbines }
  }

  reports
}

// Returns each turbine's outcomes, in the order of the hours.
fn outcomes_by_turbine(weather: [Wind], layout: Layout) -> Map<TurbineNumber, List<Outcome>> {
  claim result.keys() == layout.turbines.keys()
  claim every number, outcomes in result { layout.explains_all(weather, number, outcomes) }

  var by_turbine = Map.of(layout.turbines.keys(), number => (number, List<Outcome>()))
  for at, wind in weather {
    invariant by_turbine.keys() == layout.turbines.keys()
    invariant every _, outcomes in by_turbine { outcomes.size == at }
    invariant every number, outcomes in by_turbine {
      every i, outcome in outcomes {
        i < weather.size and layout.explains(weather[i], number, outcome)
      }
    }

    played = play_hour(wind, layout)
    spec all = played
    for done, outcome in take played {
      invariant by_turbine.keys() == layout.turbines.keys()
      invariant every number, outcomes in by_turbine {
        outcomes.size == at + all[..done].count(each => each.number == number)
      }

      invariant every number, outcomes in by_turbine {
        every i, each in outcomes {
          i < weather.size and layout.explains(weather[i], number, each)
        }
      }

      edit outcomes = by_turbine.get(outcome.number) else panic("that turbine was placed")
      outcomes.push(outcome)
    }
  }

  by_turbine
}

fn play_hour(wind: Wind, layout: Layout) -> List<Outcome> {
  claim every number, _ in layout.turbines {
    result.count(outcome => outcome.number == number) == 1
  }

  claim every outcome in result { layout.explains(wind, outcome.number, outcome) }

  hour.play(wind, layout.placed(wind.from))
}

// The rest of this file defines the terms that the claims use.

// All that this turbine's report says agrees with the weather, its table and where it stands.
spec fn Layout.bears_out(self, weather: [Wind], played: TurbineDay) -> Bool {
  opaque
  played.hours.size == weather.size
    and played.output_wh == played.hours.sum(each => each.output_wh)
    and every at, wind in weather { @is_true_hour(wind, played.number, played.hours[at]) }
    and every share in played.shaded_by { @is_true_share(weather, played, share) }
}

// The hour follows the table's row for its wind, and the air is only slowed if a turbine is upwind.
spec fn Layout.is_true_hour(self, wind: Wind, number: TurbineNumber, shown: TurbineHour) -> Bool {
  @turbines.get(number) is some(turbine)
    and shown.follows(wind, turbine.setting_for(wind.from))
    and (shown.speed == wind.speed
      or any other, _ in @turbines { @is_upwind(wind.from, other, number) })
}

// The share names the owner of a turbine that stood upwind, for no more than was lost meanwhile.
spec fn Layout.is_true_share(
  self,
  weather: [Wind],
  played: TurbineDay,
  share: TurbineShare,
) -> Bool {
  @names_owner(share)
    and any wind in weather { @is_upwind(wind.from, share.turbine, played.number) }
    and 0 < share.wh <= @loss_behind(share.turbine, weather, played)
}

spec fn Layout.names_owner(self, share: TurbineShare) -> Bool {
  @turbines.get(share.turbine) is some(source) and @names.get(source.owner) == share.owner
}

// What a turbine lost in the hours when `source` stood upwind of it.
spec fn Layout.loss_behind(
  self,
  source: TurbineNumber,
  weather: [Wind],
  played: TurbineDay,
) -> Int {
  range_list(0, weather.size).sum(at => {
    is_behind = weather.get(at) is some(wind) and @is_upwind(wind.from, source, played.number)
    if is_behind and played.hours.get(at) is some(shown) { shown.loss_wh } else { 0 }
  })
}

spec fn Layout.owns(self, owner: Str, number: TurbineNumber) -> Bool {
  @turbines.get(number) is some(turbine) and turbine.owner == owner
}

spec fn Layout.numbers_of(self, owner: Str) -> [TurbineNumber] {
  @turbines.keys().filter(number => @owns(owner, number))
}

spec fn Layout.has_unique_names(self) -> Bool {
  every a, a_name in @names {
    every b, b_name in @names { a == b or a_name != b_name }
  }
}

// The line from turbine `b` to turbine `a` points into the wind.
spec fn Layout.is_upwind(self, from: Direction, a: TurbineNumber, b: TurbineNumber) -> Bool {
  @turbines.get(a) is some(first)
    and @turbines.get(b) is some(second)
    and (first.spot.x - second.spot.x) * from.east + (first.spot.y - second.spot.y) * from.north > 0
}

spec fn Layout.explains(self, wind: Wind, number: TurbineNumber, outcome: Outcome) -> Bool {
  @turbines.get(number) is some(turbine)
    and outcome.follows(wind, turbine.setting_for(wind.from))
    and every blame in outcome.blames { @is_upwind(wind.from, blame.source, number) }
}

spec fn Layout.explains_all(
  self,
  weather: [Wind],
  number: TurbineNumber,
  outcomes: [Outcome],
) -> Bool {
  outcomes.size == weather.size
    and every at, wind in weather { @explains(wind, number, outcomes[at]) }
}
