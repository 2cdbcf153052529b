// The stored data: its tables and their indexes.
part state_queries, state_removals, state_rules

import unicode
import server/private_rows { Private }
import server/saved_state { Tx }
import server/store
import ./day { Layout }
import ./deal { Deal, PairAndPromise }
import ./invitations { CodeHash }
import ./land { Plot }
import ./report { Report }
import ./turbine { Turbine, TurbineNumber }
import ./wind { Wind }

pub const max_plots_per_owner = 3

// Running deals and open offers together. This also limits the work of playing a day.
pub const max_deals_per_owner = 100

// About two days' output, so that moving a turbine for each day's forecast doesn't pay.
pub const building_cost_cents = 300_000

// A member becomes an owner with their first plot. The balance is their score, and may be negative.
pub data Owner { name: Text, balance_cents: Int = 0 }

pub data OwnerIndexes { name: store.Index<Text>, name_key: store.Index<Text> }

// `name` isn't a unique index, or data in which an older version let two owners share one wouldn't
// open. A rule keeps them apart instead.
pub OwnerIndexes is store.Indexes<Text, Owner> {
  fn add_keys(edit self, _id: Text, owner: Owner) {
    @name.add(owner.name)
    @name_key.add(name_key(owner.name))
  }
}

// Every spelling of one account's name has the same key. They may differ in case, in how an accent
// is typed, and in invisible joiners.
fn name_key(name: Str) -> Text {
  unicode.name_key(name.replace("\u{200C}", "").replace("\u{200D}", ""))
}

pub data PlotIndexes { owner: store.Index<Text> }

pub PlotIndexes is store.Indexes<Plot, Text> {
  fn add_keys(edit self, _plot: Plot, owner: Text) { @owner.add(owner) }
}

// Each claimed plot's owner.
pub type Plots = store.Table<Plot, Text, store.InMemory, PlotIndexes>

pub data TurbineIndexes { plot: store.Index<Plot>, owner: store.Index<Text> }

pub TurbineIndexes is store.Indexes<TurbineNumber, Turbine> {
  fn add_keys(edit self, _number: TurbineNumber, turbine: Turbine) {
    @plot.add(turbine.spot.plot())
    @owner.add(turbine.owner)
  }
}

pub data DealIndexes {
  party: store.Index<Text>,
  turbine: store.Index<TurbineNumber>,

  // An offer counts toward its maker's limit, and a running deal toward both parties'.
  counts_for: store.Index<Text>,

  // These have only the open offers.
  offered_by: store.Index<Text>,
  offered_for: store.Index<PairAndPromise>,

  // These have only the deals that are running.
  last_day: store.Index<Int>,
  running_for: store.Index<PairAndPromise>,
}

pub DealIndexes is store.Indexes<Text, Deal> {
  fn add_keys(edit self, _id: Text, deal: Deal) {
    @party.add(deal.payer)
    @party.add(deal.payee)
    @turbine.add(deal.terms.turbine)
    @counts_for.add(deal.offered_by())
    if deal.is_offer() {
      @offered_by.add(deal.offered_by())
      @offered_for.add(deal.pair_and_promise())
    }

    if deal.last_day() is some(last_day) {
      @counts_for.add(deal.offered_to())
      @last_day.add(last_day)

      // So that nobody pays twice for the same hour.
      @running_for.add_unique(deal.pair_and_promise())
    }
  }
}

// Throughout, an owner is identified by their member id.
pub type State {
  pub owners: store.Table<Text, Owner, store.InMemory, OwnerIndexes> = store.Table(),
  pub plots: Plots = store.Table(),
  pub turbines: store.Table<TurbineNumber, Turbine, store.InMemory, TurbineIndexes> = store.Table(),
  pub turbines_built: Int = 0,
  pub deals: store.Table<Text, Deal, store.InMemory, DealIndexes> = store.Table(),
  pub day: Int = 1,  // The next to be played.
  pub forecast: Wind = Wind { from: :nw, speed: 8 },
  // By owner and day.
  pub reports: store.Table<(Text, Int), Private<Report>, store.OnDisk> = store.Table(),
  pub used_invitations: store.Table<CodeHash, ()> = store.Table(),
}

pub State is store.Tables

pub const database = saved_state.Database<State>.new()

pub fn State.add_to_balance(edit self, id: Str, cents: Int) {
  claim @owners.differs_only_at(old @owners, id)
  claim (old @owners).row(id) is some(was)
    and @owners.row(id) is some(now)
    and now.name == was.name
    and now.balance_cents == was.balance_cents + cents

  var owner = @owner(id)
  owner.balance_cents += cents
  @owners.put(id, owner)
}
