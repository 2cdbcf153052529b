// The stored data, and the rules that every change to it follows.
import server/private_rows { Private }
import server/saved_state { Tx }
import server/store
import ./day { Layout }
import ./land { Plot }
import ./report { Report }
import ./turbine { Turbine, TurbineNumber }
import ./wind { Wind }

pub const max_plots_per_owner = 3
const reports_per_batch = 100

// A member becomes an owner with their first plot. The balance is their score, and may be negative.
pub data Owner { name: Text, balance_cents: Int = 0 }

pub data PlotIndexes { owner: store.Index<Text> }

pub PlotIndexes is store.Indexes<Plot, Text> {
  fn add_keys(edit self, _plot: Plot, owner: Text) { @owner.add(owner) }
}

pub data TurbineIndexes { plot: store.Index<Plot>, owner: store.Index<Text> }

pub TurbineIndexes is store.Indexes<TurbineNumber, Turbine> {
  fn add_keys(edit self, _number: TurbineNumber, turbine: Turbine) {
    @plot.add(turbine.spot.plot())
    @owner.add(turbine.owner)
  }
}

// Throughout, an owner is identified by their member id.
pub type State {
  pub owners: store.Table<Text, Owner> = store.Table(),
  pub plots: store.Table<Plot, Text, store.InMemory, PlotIndexes> = store.Table(),  // Their owners.
  pub turbines: store.Table<TurbineNumber, Turbine, store.InMemory, TurbineIndexes> = store.Table(),
  pub turbines_built: Int = 0,
  pub day: Int = 1,  // The next to be played.
  pub forecast: Wind = Wind { from: :nw, speed: 8 },
  // By owner and day.
  pub reports: store.Table<(Text, Int), Private<Report>, store.OnDisk> = store.Table(),
}

pub State is store.Tables

pub const database = saved_state.Database<State>.new()

pub fn State.plot_count(self, owner: Str) -> Int { @plots.count_by(it => it.owner, owner) }

pub fn State.owner(self, id: Str) -> Owner {
  @owners.get(id) else panic("an owner is only removed along with all that they own")
}

pub fn State.turbines_on(self, plot: Plot) -> List<Turbine> {
  @turbines.all_with_key(it => it.plot, plot).values()
}

pub fn State.add_to_balance(edit self, id: Str, cents: Int) {
  var owner = @owner(id)
  owner.balance_cents += cents
  @owners.put(id, owner)
}

pub fn State.layout(self) -> Layout {
  turbines = @turbines.all().to_map()
  names = Map.of(turbines.values(), turbine => (turbine.owner, @owner(turbine.owner).name))
  Layout { turbines, names }
}

// Deletes a removed member's rows, and returns true if it may have left some of their reports for
// another call. The library calls it as that member.
pub fn State.remove_member(edit self, edit tx: Tx, _member_id: Str) -> Bool {
  // A new table won't compile until it's listed here.
  State { owners: _, plots: _, turbines: _, turbines_built: _, day: _, forecast: _, reports: _ } =
    self
  for number in @turbines.all_with_key(it => it.owner, tx.user_id).keys() {
    @turbines.remove(number)
  }

  for plot in @plots.all_with_key(it => it.owner, tx.user_id).keys() { @plots.remove(plot) }
  @owners.remove(tx.user_id)
  @reports.remove_range(:under(tx.user_id), limit: reports_per_batch).size == reports_per_batch
}

pub State is saved_state.Stored {
  keeps_members = true
  keeps_jobs = true

  // This runs after every change, whichever route or job made it. If a rule is broken, nothing is
  // saved.
  fn rules(before: State, after: State, edit tx: Tx) {
    // A new table won't compile until it's listed here.
    State { owners, plots, turbines, turbines_built: _, day, forecast: _, reports } = after

    own_plots = plots.all_old_rows(before.plots, owner => owner == tx.user_id)
      and plots.all_new_values(before.plots, owner => owner, owner => owner == tx.user_id)
    tx.guard_rule("a member can only claim a free plot, or give up their own", own_plots)

    own_turbines = turbines.all_old_rows(before.turbines, turbine => turbine.owner == tx.user_id)
      and turbines.all_new_values(before.turbines, turbine => turbine.owner, id => id == tx.user_id)
    tx.guard_rule("a member can only change their own turbines", own_turbines)

    on_own_land = turbines.all_changes(before.turbines, (_, _, saved) => {
      if saved is some(turbine) { plots.get(turbine.spot.plot()) == turbine.owner } else { true }
    })
      and plots.all_changes(before.plots, (plot, _, _) => {
        plots.has(plot) or turbines.count_by(it => it.plot, plot) == 0
      })

    tx.guard_rule("a turbine stands on its owner's land", on_own_land)

    plays_a_day = day == before.day + 1 and tx.user_id == ""
    tx.guard_rule("only the service plays days, one at a time", day == before.day or plays_a_day)

    own_balance = owners.all_changes(before.owners, (id, _, _) => id == tx.user_id)
    tx.guard_rule("only a day's play changes someone else's balance", own_balance or plays_a_day)

    reports_are_final = reports.all_changes(before.reports, ((owner, reported_day), was, now) => {
      match (was, now) {
        (none, some(report)) => plays_a_day and reported_day == before.day and report.owner == owner
        (some(_), some(_)) => was == now
        (_, none) => owner == tx.user_id
      }
    })

    tx.guard_rule("a report is written as its day is played, and never changes", reports_are_final)
  }
}
