// Plays a day of weather through the whole plateau, and writes each owner's report.
import ./flow { Placed }
import ./hour { Outcome }
import ./report { Report, Summary, TurbineDay }
import ./turbine { Turbine, TurbineNumber }
import ./wind { Direction, Wind }

// All that's on the plateau. `names` has the name for each owner's id.
pub data Layout { turbines: Map<TurbineNumber, Turbine>, names: Map<Text, Text> }

pub fn Layout.placed(self, from: Direction) -> List<Placed> {
  @turbines.map((number, turbine) => {
    Placed { number, spot: turbine.spot, wanted: turbine.setting_for(from) }
  })
}

pub fn Layout.owner_of(self, number: TurbineNumber) -> Str {
  @turbines.get(number)?.owner else panic("that turbine is on the plateau")
}

pub fn Layout.name_of(self, owner: Str) -> Text {
  @names.get(owner) else panic("each owner has a name")
}

// Returns a report for each owner who has a turbine, by their id.
pub fn play(day: Int, weather: [Wind], layout: Layout) -> Map<Text, Report> {
  var turbine_days = Map<Text, List<TurbineDay>>(), shaded = Map<Text, Map<Text, Int>>()
  for number, outcomes in outcomes_by_turbine(weather, layout) {
    owner = layout.owner_of(number)
    turbine_day = TurbineDay(number, outcomes, source => layout.name_of(layout.owner_of(source)))
    for share in turbine_day.shaded_by {
      edit victims = shaded.get_or_insert(layout.owner_of(share.turbine), Map())
      victims.get_or_insert(layout.name_of(owner), 0) += share.wh
    }

    turbine_days.get_or_insert(owner, []).push(turbine_day)
  }

  var reports = Map<Text, Report>()
  for owner, turbines in turbine_days {
    summary = Summary(day, turbines, shaded.get(owner) else Map())
    reports[owner] = Report { summary, weather, turbines }
  }

  reports
}

// Returns each turbine's outcomes, in the order of the hours.
fn outcomes_by_turbine(weather: [Wind], layout: Layout) -> Map<TurbineNumber, List<Outcome>> {
  var by_turbine = Map.of(layout.turbines.keys(), number => (number, List<Outcome>()))
  for wind in weather {
    for outcome in take hour.play(wind, layout.placed(wind.from)) {
      edit outcomes = by_turbine.get(outcome.number) else panic("that turbine was placed")
      outcomes.push(outcome)
    }
  }

  by_turbine
}
