// Plays a day of weather through the whole plateau, and writes each owner's report.
import ./deal { Deal }
import ./flow { Placed }
import ./hour { Outcome }
import ./report { Payment, Report, Summary, TurbineDay }
import ./turbine { Turbine, TurbineNumber }
import ./wind { Direction, Wind }

// All that's on the plateau. `names` has the name for each owner's id.
pub data Layout { turbines: Map<TurbineNumber, Turbine>, names: Map<Text, Text> }

pub fn Layout.placed(self, from: Direction) -> List<Placed> {
  @turbines.map((number, turbine) => {
    Placed { number, spot: turbine.spot, wanted: turbine.setting_for(from) }
  })
}

pub fn Layout.owner_of(self, number: TurbineNumber) -> Str {
  @turbines.get(number)?.owner else panic("that turbine is on the plateau")
}

pub fn Layout.name_of(self, owner: Str) -> Text {
  @names.get(owner) else panic("each owner has a name")
}

// The parts of one owner's report, as they're gathered.
data Gathered {
  turbines: List<TurbineDay> = [],
  shaded: Map<Text, Int> = Map(),
  to_receive: List<Payment> = [],
  to_pay: List<Payment> = [],
}

// Returns a report for each owner who has a turbine or a running deal, by their id.
pub fn play(
  day: Int,
  weather: [Wind],
  layout: Layout,
  deals: [(Text, Deal)] = [],
) -> Map<Text, Report> {
  var by_owner = Map<Text, Gathered>()
  for number, outcomes in outcomes_by_turbine(weather, layout) {
    owner = layout.owner_of(number)
    played = TurbineDay(number, outcomes, source => layout.name_of(layout.owner_of(source)))
    for share in played.shaded_by {
      edit shader = by_owner.get_or_insert(layout.owner_of(share.turbine), Gathered {})
      shader.shaded.get_or_insert(layout.name_of(owner), 0) += share.wh
    }

    by_owner.get_or_insert(owner, Gathered {}).turbines.push(played)
  }

  for (id, deal) in deals {
    if not deal.runs_on(day) { continue }
    edit payee = by_owner.get(deal.payee) else panic("a deal ends with its turbine")
    promised = payee.turbines.first_where(played => played.number == deal.terms.turbine)
      else panic("a deal ends with its turbine")
    payment = Payment(
      id,
      layout.name_of(deal.payer),
      layout.name_of(deal.payee),
      deal.terms,
      weather,
      promised,
    )
    payee.to_receive.push(payment)
    by_owner.get_or_insert(deal.payer, Gathered {}).to_pay.push(payment)
  }

  var reports = Map<Text, Report>()
  for owner, parts in take by_owner {
    summary = Summary(day, parts.turbines, parts.shaded, parts.to_receive, parts.to_pay)
    reports[owner] = Report { summary, weather, turbines: parts.turbines }
  }

  reports
}

// Returns each turbine's outcomes, in the order of the hours.
fn outcomes_by_turbine(weather: [Wind], layout: Layout) -> Map<TurbineNumber, List<Outcome>> {
  var by_turbine = Map.of(layout.turbines.keys(), number => (number, List<Outcome>()))
  for wind in weather {
    for outcome in take hour.play(wind, layout.placed(wind.from)) {
      edit outcomes = by_turbine.get(outcome.number) else panic("that turbine was placed")
      outcomes.push(outcome)
    }
  }

  by_turbine
}
