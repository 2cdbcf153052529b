// An owner's report of one day. It's a document: it's stored and sent just as it was written, with
// the names that owners had on that day, so the sums that are claimed here are the ones they see.
import json { Json }
import server/store
import ./deal { Terms }
import ./hour { Outcome }
import ./rotor { HourWh, Setting }
import ./turbine { TurbineNumber }
import ./wind { Speed, Wind }

const cents_per_kwh = 6

pub fn sales_cents(output_wh: Int) -> Int { output_wh * cents_per_kwh / 1_000 }

// `speed` is that of the air that reached the turbine, and `used` is none if it was parked.
pub data TurbineHour { speed: Speed, used: Setting?, output_wh: HourWh, loss_wh: HourWh }
pub TurbineHour is Json { writes_null = true }

pub fn TurbineHour.of(outcome: Outcome) -> TurbineHour {
  TurbineHour {
    speed: outcome.speed,
    used: outcome.used,
    output_wh: outcome.output_wh,
    loss_wh: outcome.loss_wh,
  }
}

pub spec fn TurbineHour.shows(self, outcome: Outcome) -> Bool {
  @speed == outcome.speed
    and @used == outcome.used
    and @output_wh == outcome.output_wh
    and @loss_wh == outcome.loss_wh
}

// This is what a turbine whose table asks for `wanted` does in that wind, at the speed that reached
// it.
pub spec fn TurbineHour.follows(self, wind: Wind, wanted: Setting) -> Bool {
  @speed <= wind.speed
    and @used == rotor.setting_used(wanted, wind, @speed)
    and @output_wh == rotor.output_wh(wanted, wind, @speed)
    and @output_wh + @loss_wh == rotor.output_wh(wanted, wind, wind.speed)
}

pub data TurbineShare { turbine: TurbineNumber, owner: Text, wh: Int }

pub type TurbineDay {
  pub readonly number: TurbineNumber,
  pub readonly output_wh: Int,
  pub readonly loss_wh: Int,
  pub readonly shaded_by: List<TurbineShare>,
  pub readonly hours: List<TurbineHour>,
}
  claim @shaded_by.sum(share => share.wh) == @loss_wh
  claim @hours.sum(each => each.loss_wh) == @loss_wh

pub TurbineDay is Json, store.Row, Equal

// Adds up one turbine's hours. `owner_name` gives the name of any turbine's owner.
pub fn TurbineDay.new(
  number: TurbineNumber,
  outcomes: [Outcome],
  owner_name: pure fn(TurbineNumber) -> Text,
) -> TurbineDay {
  claim result.number == number and result.hours.size == outcomes.size
  claim result.loss_wh == outcomes.sum(each => each.loss_wh)
  claim result.output_wh == outcomes.sum(each => each.output_wh)
  claim every at, outcome in outcomes { result.hours[at].shows(outcome) }

  // A turbine is listed once, under its owner's name, for just what the hours blamed on it.
  claim result.shaded_by.all_distinct(share => share.turbine)
  claim every share in result.shaded_by { share.owner == owner_name(share.turbine) }
  claim every share in result.shaded_by {
    share.wh > 0 and share.wh == outcomes.sum(each => each.blamed_on(share.turbine))
  }

  var blamed = Map<TurbineNumber, Int>()
  for done, outcome in outcomes {
    invariant blamed.values().sum() == outcomes[..done].sum(each => each.loss_wh)
    invariant every _, wh in blamed { wh > 0 }
    invariant every source: TurbineNumber {
      (blamed.get(source) else 0) == outcomes[..done].sum(each => each.blamed_on(source))
    }

    for at, blame in outcome.blames {
      invariant blamed.values().sum()
        == outcomes[..done].sum(each => each.loss_wh) + outcome.blames[..at].sum(each => each.wh)
      invariant every _, wh in blamed { wh > 0 }
      invariant every source: TurbineNumber {
        (blamed.get(source) else 0)
          == outcomes[..done].sum(each => each.blamed_on(source))
            + outcome.blames[..at].sum(each => if each.source == source { each.wh } else { 0 })
      }

      if blame.wh != 0 { blamed.get_or_insert(blame.source, 0) += blame.wh }
    }
  }

  shares =
    blamed.map((source, wh) => TurbineShare { turbine: source, owner: owner_name(source), wh })
  TurbineDay {
    number,
    output_wh: outcomes.sum(each => each.output_wh),
    loss_wh: outcomes.sum(each => each.loss_wh),
    shaded_by: shares.sorted_by(share => (-share.wh, share.turbine)),
    hours: outcomes.map(TurbineHour.of),
  }
}

spec fn TurbineDay.blames(self, name: Str) -> Bool {
  any share in @shaded_by { share.owner == name }
}

// How much of this turbine's loss is blamed on the turbines of the owner with that name.
pub spec fn TurbineDay.blamed_on(self, name: Str) -> Int {
  @shaded_by.sum(share => if share.owner == name { share.wh } else { 0 })
}

// What's due under one deal for one day. `hours` lists the hours that earned it.
pub type Payment {
  pub readonly deal: Text,
  pub readonly payer: Text,
  pub readonly payee: Text,
  pub readonly terms: Terms,
  pub readonly hours: List<Int>,
  pub readonly cents: Int,
}

pub Payment is Json, store.Row, Equal

// This goes by the hours in the turbine's own report, and never by its table.
pub fn Payment.new(
  deal: Str,
  payer: Str,
  payee: Str,
  terms: Terms,
  weather: [Wind],
  turbine: TurbineDay,
) -> Payment {
  require turbine.number == terms.turbine and turbine.hours.size == weather.size

  claim result.deal == deal and result.payer == payer and result.payee == payee
  claim result.terms == terms and result.is_earned(weather, turbine)

  // Money never flows backward, and nobody pays for longer than the deal's wind blew.
  claim 0 <= result.cents <= weather.count(wind => wind.from == terms.from) * terms.cents_per_hour

  var hours = List<Int>()
  for at, wind in weather {
    if wind.from == terms.from and turbine.hours[at].used == terms.setting { hours.push(at) }
  }

  Payment { deal, payer, payee, terms, cents: hours.size * terms.cents_per_hour, hours }
}

// Every hour in which the promise was kept is paid once, and no other is.
pub spec fn Payment.is_earned(self, weather: [Wind], turbine: TurbineDay) -> Bool {
  opaque
  turbine.number == @terms.turbine
    and turbine.hours.size == weather.size
    and every at: Int {
      @hours.has(at) == (0 <= at < weather.size and is_kept(@terms, weather[at], turbine.hours[at]))
    }
    and every i in 1..@hours.size { @hours[i - 1] < @hours[i] }
    and @cents == @hours.size * @terms.cents_per_hour
}

spec fn is_kept(terms: Terms, wind: Wind, played: TurbineHour) -> Bool {
  wind.from == terms.from
    and played.used is some(used)
    and used.yaw == terms.setting.yaw
    and used.power == terms.setting.power
}

pub data OwnerShare { owner: Text, wh: Int }

pub spec fn wh_under(shares: [OwnerShare], name: Str) -> Int {
  shares.sum(share => if share.owner == name { share.wh } else { 0 })
}

// `shaded_by` is who caused this owner's loss, and `shaded` is the losses that they caused. Both
// include the owner, if their turbines shade each other. `net_cents` is the change in their
// balance.
pub type Summary {
  pub readonly day: Int,
  pub readonly output_wh: Int,
  pub readonly loss_wh: Int,
  pub readonly shaded_by: List<OwnerShare>,
  pub readonly shaded: List<OwnerShare>,
  pub readonly sales_cents: Int,
  pub readonly to_receive: List<Payment>,
  pub readonly to_pay: List<Payment>,
  pub readonly net_cents: Int,
}
  claim @shaded_by.sum(share => share.wh) == @loss_wh

pub Summary is Json, store.Row, Equal

// The totals are those of these turbines. An owner is blamed once, for just what the turbines' own
// reports blame on them.
pub spec fn Summary.adds_up(self, turbines: [TurbineDay]) -> Bool {
  opaque
  @output_wh == turbines.sum(each => each.output_wh)
    and @loss_wh == turbines.sum(each => each.loss_wh)
    and @shaded_by.all_distinct(share => share.owner)
    and every share in @shaded_by { turbines.any(each => each.blames(share.owner)) }
    and every name: Text {
      wh_under(@shaded_by, name) == turbines.sum(each => each.blamed_on(name))
    }
}

// Output sells for 6 cents a kWh, and nothing but sales and payments goes into `net_cents`.
pub spec fn Summary.is_balanced(self) -> Bool {
  @sales_cents == @output_wh * 6 / 1_000
    and @net_cents
      == @sales_cents + @to_receive.sum(each => each.cents) - @to_pay.sum(each => each.cents)
}

// `shaded` has the loss that this owner caused each owner, by name.
pub fn Summary.new(
  day: Int,
  turbines: [TurbineDay],
  shaded: Map<Text, Int>,
  to_receive: [Payment],
  to_pay: [Payment],
) -> Summary {
  claim result.day == day and result.adds_up(turbines)
  claim result.to_receive == to_receive and result.to_pay == to_pay and result.is_balanced()
  claim every name: Text { wh_under(result.shaded, name) == (shaded.get(name) else 0) }

  var blamed = Map<Text, Int>()
  for done, turbine in turbines {
    invariant blamed.values().sum() == turbines[..done].sum(each => each.loss_wh)
    invariant every name, _ in blamed { turbines.any(each => each.blames(name)) }
    invariant every name: Text {
      (blamed.get(name) else 0) == turbines[..done].sum(each => each.blamed_on(name))
    }

    for at, share in turbine.shaded_by {
      invariant blamed.values().sum()
        == turbines[..done].sum(each => each.loss_wh) + turbine.shaded_by[..at].sum(each => each.wh)
      invariant every name, _ in blamed { turbines.any(each => each.blames(name)) }
      invariant every name: Text {
        (blamed.get(name) else 0)
          == turbines[..done].sum(each => each.blamed_on(name))
            + turbine.shaded_by[..at].sum(each => if each.owner == name { each.wh } else { 0 })
      }

      blamed.get_or_insert(share.owner, 0) += share.wh
    }
  }

  output_wh = turbines.sum(each => each.output_wh)
  Summary {
    day,
    output_wh,
    loss_wh: turbines.sum(each => each.loss_wh),
    shaded_by: largest_first(blamed),
    shaded: largest_first(shaded),
    sales_cents: sales_cents(output_wh),
    to_receive,
    to_pay,
    net_cents: sales_cents(output_wh)
      + to_receive.sum(each => each.cents)
      - to_pay.sum(each => each.cents),
  }
}

fn largest_first(wh_by_owner: Map<Text, Int>) -> List<OwnerShare> {
  claim result.sum(share => share.wh) == wh_by_owner.values().sum()
  claim result.all_distinct(share => share.owner)
  claim every share in result { wh_by_owner.has(share.owner) }
  claim every name: Text { wh_under(result, name) == (wh_by_owner.get(name) else 0) }

  shares = wh_by_owner.map((owner, wh) => OwnerShare { owner, wh })
  shares.sorted_by(share => (-share.wh, share.owner[..]))
}

// `weather`, and each turbine's `hours`, have an item for each hour from midnight on.
pub data Report { summary: Summary, weather: List<Wind>, turbines: List<TurbineDay> }
pub Report is Json
