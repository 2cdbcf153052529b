// The terms that the claims about a day use. None of this runs.
part of day

// All that this turbine's report says agrees with the weather, its table and where it stands.
spec fn Layout.bears_out(self, weather: [Wind], played: TurbineDay) -> Bool {
  opaque
  played.hours.size == weather.size
    and played.output_wh == played.hours.sum(each => each.output_wh)
    and every at, wind in weather { @is_true_hour(wind, played.number, played.hours[at]) }
    and every share in played.shaded_by { @is_true_share(weather, played, share) }
}

// The speed that the wake model leaves at this turbine.
spec fn Layout.speed_at(self, wind: Wind, number: TurbineNumber) -> Speed? {
  opaque
  if not (hour.play(wind, @placed(wind.from)) returns _) { return none }
  hour.play(wind, @placed(wind.from)).first_where(outcome => outcome.number == number)?.speed
}

// The hour follows the wake model and the table's row for its wind, and the air is only slowed if a
// turbine is upwind.
pub spec fn Layout.is_true_hour(
  self,
  wind: Wind,
  number: TurbineNumber,
  shown: TurbineHour,
) -> Bool {
  @turbines.get(number) is some(turbine)
    and @speed_at(wind, number) == shown.speed
    and shown.follows(wind, turbine.setting_for(wind.from))
    and (shown.speed == wind.speed
      or any other, _ in @turbines { @is_upwind(wind.from, other, number) })
}

// What the wake model says that this turbine makes in an hour of that wind.
pub spec fn Layout.output_in(self, wind: Wind, number: TurbineNumber) -> Int {
  turbine = @turbines.get(number) else return 0
  speed = @speed_at(wind, number) else return 0
  rotor.output_wh(turbine.setting_for(wind.from), wind, speed)
}

// How much more it would make alone.
pub spec fn Layout.loss_in(self, wind: Wind, number: TurbineNumber) -> Int {
  turbine = @turbines.get(number) else return 0
  rotor.output_wh(turbine.setting_for(wind.from), wind, wind.speed) - @output_in(wind, number)
}

// That's the promised wind, and the promised turbine really uses the promised setting in it.
pub spec fn Layout.keeps_promise(self, wind: Wind, terms: Terms) -> Bool {
  wind.from == terms.from
    and @turbines.get(terms.turbine) is some(turbine)
    and @speed_at(wind, terms.turbine) is some(speed)
    and rotor.setting_used(turbine.setting_for(wind.from), wind, speed) == terms.setting
}

// The share names the owner of a turbine that stood upwind, for no more than was lost meanwhile.
spec fn Layout.is_true_share(
  self,
  weather: [Wind],
  played: TurbineDay,
  share: TurbineShare,
) -> Bool {
  @names_owner(share)
    and any wind in weather { @is_upwind(wind.from, share.turbine, played.number) }
    and 0 < share.wh <= @loss_behind(share.turbine, weather, played)
}

spec fn Layout.names_owner(self, share: TurbineShare) -> Bool {
  @turbines.get(share.turbine) is some(source) and @names.get(source.owner) == share.owner
}

// What a turbine lost in the hours when `source` stood upwind of it.
spec fn Layout.loss_behind(
  self,
  source: TurbineNumber,
  weather: [Wind],
  played: TurbineDay,
) -> Int {
  range_list(0, weather.size).sum(at => {
    is_behind = weather.get(at) is some(wind) and @is_upwind(wind.from, source, played.number)
    if is_behind and played.hours.get(at) is some(shown) { shown.loss_wh } else { 0 }
  })
}

// This doesn't call `runs_on`, so that a slip there can't change the claims along with the code.
spec fn covers(deal: Deal, day: Int) -> Bool {
  deal.first_day is some(first) and 1 <= day - first + 1 <= deal.terms.days
}

spec fn ids_paid_by(owner: Str, day: Int, deals: [(Text, Deal)]) -> [Text] {
  deals.filter(((_, deal)) => covers(deal, day) and deal.payer == owner).map(((id, _)) => id)
}

spec fn ids_paid_to(owner: Str, day: Int, deals: [(Text, Deal)]) -> [Text] {
  deals.filter(((_, deal)) => covers(deal, day) and deal.payee == owner).map(((id, _)) => id)
}

// The payment is this deal's, and one of these turbines earned it.
spec fn Layout.settles(
  self,
  payment: Payment,
  id: Str,
  deal: Deal,
  weather: [Wind],
  turbines: [TurbineDay],
) -> Bool {
  payment.deal == id
    and payment.terms == deal.terms
    and @names.get(deal.payer) == payment.payer
    and @names.get(deal.payee) == payment.payee
    and any played in turbines { payment.is_earned(weather, played) }
}

pub spec fn Layout.owns(self, owner: Str, number: TurbineNumber) -> Bool {
  @turbines.get(number) is some(turbine) and turbine.owner == owner
}

pub spec fn Layout.numbers_of(self, owner: Str) -> [TurbineNumber] {
  @turbines.keys().filter(number => @owns(owner, number))
}

pub spec fn Layout.has_unique_names(self) -> Bool {
  every a, a_name in @names {
    every b, b_name in @names { a == b or a_name != b_name }
  }
}

// The line from turbine `b` to turbine `a` points into the wind.
spec fn Layout.is_upwind(self, from: Direction, a: TurbineNumber, b: TurbineNumber) -> Bool {
  @turbines.get(a) is some(first)
    and @turbines.get(b) is some(second)
    and (first.spot.x - second.spot.x) * from.east + (first.spot.y - second.spot.y) * from.north > 0
}

pub spec fn Layout.explains(self, wind: Wind, number: TurbineNumber, outcome: Outcome) -> Bool {
  @turbines.get(number) is some(turbine)
    and @speed_at(wind, number) == outcome.speed
    and outcome.follows(wind, turbine.setting_for(wind.from))
    and every blame in outcome.blames { @is_upwind(wind.from, blame.source, number) }
}

spec fn Layout.explains_all(
  self,
  weather: [Wind],
  number: TurbineNumber,
  outcomes: [Outcome],
) -> Bool {
  outcomes.size == weather.size
    and every at, wind in weather { @explains(wind, number, outcomes[at]) }
}
