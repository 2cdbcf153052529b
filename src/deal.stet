// A deal: one owner promises a setting for one turbine in one wind, and a neighbor pays by the
// hour.
import json { Json }
import ./rotor { Setting }
import ./turbine { TurbineNumber }
import ./wind { Direction }

// The top price is several times what a turbine can earn in an hour.
pub type HourlyCents = Int where 1 <= it <= 100_000
pub type Days = Int where 1 <= it <= 365

pub data Terms {
  turbine: TurbineNumber,
  from: Direction,
  setting: Setting,
  cents_per_hour: HourlyCents,
  days: Days,
}

pub Terms is Json

// A promise is a setting for one turbine in one wind, whoever pays for it and at any price.
pub fn Terms.is_same_promise(self, other: Terms) -> Bool {
  @turbine == other.turbine and @from == other.from and @setting == other.setting
}

// The payee owns the turbine. `first_day` is none while the deal is only an offer.
pub data Deal {
  terms: Terms,
  payer: Text,
  payee: Text,
  offered_by_payer: Bool,
  first_day: Int? = none,
}

pub fn Deal.is_offer(self) -> Bool { @first_day is none }

pub fn Deal.has_party(self, owner: Str) -> Bool { owner == @payer or owner == @payee }

pub fn Deal.offered_by(self) -> Str {
  if @offered_by_payer { @payer } else { @payee }
}

pub fn Deal.offered_to(self) -> Str {
  if @offered_by_payer { @payee } else { @payer }
}

pub fn Deal.last_day(self) -> Int? {
  // A deal is removed after this day, so it has to be the last that's paid for.
  claim if result is some(last) {
    @runs_on(last) and not @runs_on(last + 1)
  } else {
    @first_day is none
  }

  @first_day.map(first => first + @terms.days - 1)
}

pub fn Deal.runs_on(self, day: Int) -> Bool {
  @first_day is some(first) and first <= day < first + @terms.days
}

// An index's key: who pays whom, and then the promise's turbine, wind, yaw and power. The claim on
// `remove_offers_like` checks this against `is_same_promise`, so neither should call the other.
pub type PairAndPromise = (Text, Text, TurbineNumber, Text, Int, Int)

pub fn Deal.pair_and_promise(self) -> PairAndPromise {
  (@payer, @payee, @terms.turbine, @terms.from.name, @terms.setting.yaw, @terms.setting.power)
}
