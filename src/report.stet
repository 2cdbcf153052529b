// An owner's report of one day. It's a document: it's stored and sent just as it was written, with
// the names that owners had on that day, so the sums that are claimed here are the ones they see.
import json { Json }
import server/store
import ./hour { Outcome }
import ./rotor { HourWh, Setting }
import ./turbine { TurbineNumber }
import ./wind { Speed, Wind }

const cents_per_kwh = 6

pub fn sales_cents(output_wh: Int) -> Int { output_wh * cents_per_kwh / 1_000 }

// `speed` is that of the air that reached the turbine, and `used` is none if it was parked.
pub data TurbineHour { speed: Speed, used: Setting?, output_wh: HourWh, loss_wh: HourWh }
pub TurbineHour is Json { writes_null = true }

pub data TurbineShare { turbine: TurbineNumber, owner: Text, wh: Int }

pub type TurbineDay {
  pub readonly number: TurbineNumber,
  pub readonly output_wh: Int,
  pub readonly loss_wh: Int,
  pub readonly shaded_by: List<TurbineShare>,
  pub readonly hours: List<TurbineHour>,
}
  claim @shaded_by.sum(share => share.wh) == @loss_wh
  claim @hours.sum(each => each.loss_wh) == @loss_wh

pub TurbineDay is Json, store.Row, Equal

// Adds up one turbine's hours. `owner_name` gives the name of any turbine's owner.
pub fn TurbineDay.new(
  number: TurbineNumber,
  outcomes: [Outcome],
  owner_name: pure fn(TurbineNumber) -> Text,
) -> TurbineDay {
  var blamed = Map<TurbineNumber, Int>()
  for done, outcome in outcomes {
    invariant blamed.values().sum() == outcomes[..done].sum(each => each.loss_wh)

    for at, blame in outcome.blames {
      invariant blamed.values().sum()
        == outcomes[..done].sum(each => each.loss_wh) + outcome.blames[..at].sum(each => each.wh)

      if blame.wh != 0 { blamed.get_or_insert(blame.source, 0) += blame.wh }
    }
  }

  shares =
    blamed.map((source, wh) => TurbineShare { turbine: source, owner: owner_name(source), wh })
  TurbineDay {
    number,
    output_wh: outcomes.sum(each => each.output_wh),
    loss_wh: outcomes.sum(each => each.loss_wh),
    shaded_by: shares.sorted_by(share => (-share.wh, share.turbine)),
    hours: outcomes.map(each => {
      TurbineHour {
        speed: each.speed,
        used: each.used,
        output_wh: each.output_wh,
        loss_wh: each.loss_wh,
      }
    }),
  }
}

pub data OwnerShare { owner: Text, wh: Int }

// `shaded_by` is who caused this owner's loss, and `shaded` is the losses that they caused. Both
// include the owner, if their turbines shade each other.
pub type Summary {
  pub readonly day: Int,
  pub readonly output_wh: Int,
  pub readonly loss_wh: Int,
  pub readonly shaded_by: List<OwnerShare>,
  pub readonly shaded: List<OwnerShare>,
  pub readonly sales_cents: Int,
}
  claim @shaded_by.sum(share => share.wh) == @loss_wh

pub Summary is Json, store.Row, Equal

// `shaded` has the loss that this owner caused each owner, by name.
pub fn Summary.new(day: Int, turbines: [TurbineDay], shaded: Map<Text, Int>) -> Summary {
  claim result.loss_wh == turbines.sum(each => each.loss_wh)

  var blamed = Map<Text, Int>()
  for done, turbine in turbines {
    invariant blamed.values().sum() == turbines[..done].sum(each => each.loss_wh)

    for at, share in turbine.shaded_by {
      invariant blamed.values().sum()
        == turbines[..done].sum(each => each.loss_wh) + turbine.shaded_by[..at].sum(each => each.wh)

      blamed.get_or_insert(share.owner, 0) += share.wh
    }
  }

  output_wh = turbines.sum(each => each.output_wh)
  Summary {
    day,
    output_wh,
    loss_wh: turbines.sum(each => each.loss_wh),
    shaded_by: largest_first(blamed),
    shaded: largest_first(shaded),
    sales_cents: sales_cents(output_wh),
  }
}

fn largest_first(wh_by_owner: Map<Text, Int>) -> List<OwnerShare> {
  claim result.sum(share => share.wh) == wh_by_owner.values().sum()

  shares = wh_by_owner.map((owner, wh) => OwnerShare { owner, wh })
  shares.sorted_by(share => (-share.wh, share.owner[..]))
}

// `weather`, and each turbine's `hours`, have an item for each hour from midnight on.
pub data Report { summary: Summary, weather: List<Wind>, turbines: List<TurbineDay> }
pub Report is Json
