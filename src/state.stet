// The stored data, and the rules that every change to it follows.
import server/saved_state { Tx }
import server/store
import ./land { Plot }

pub const max_plots_per_owner = 3

// A member becomes an owner with their first plot. The balance is their score, and may be negative.
pub data Owner { name: Text, balance_cents: Int = 0 }

pub data PlotIndexes { owner: store.Index<Text> }

pub PlotIndexes is store.Indexes<Plot, Text> {
  fn add_keys(edit self, _plot: Plot, owner: Text) { @owner.add(owner) }
}

// Throughout, an owner is identified by their member id.
pub type State {
  pub owners: store.Table<Text, Owner> = store.Table(),
  pub plots: store.Table<Plot, Text, store.InMemory, PlotIndexes> = store.Table(),  // Their owners.
}

pub State is store.Tables

pub const database = saved_state.Database<State>.new()

pub fn State.plot_count(self, owner: Str) -> Int { @plots.count_by(it => it.owner, owner) }

pub fn State.owner(self, id: Str) -> Owner {
  @owners.get(id) else panic("an owner is only removed along with all that they own")
}

// Deletes a removed member's rows. The library calls it as that member.
pub fn State.remove_member(edit self, edit tx: Tx, _member_id: Str) {
  State { owners: _, plots: _ } = self  // A new table won't compile until it's listed here.
  for plot in @plots.all_with_key(it => it.owner, tx.user_id).keys() { @plots.remove(plot) }
  @owners.remove(tx.user_id)
}

pub State is saved_state.Stored {
  keeps_members = true

  // This runs after every change, whichever route or job made it. If a rule is broken, nothing is
  // saved.
  fn rules(before: State, after: State, edit tx: Tx) {
    State { owners, plots } = after  // A new table won't compile until it's listed here.

    own_plots = plots.all_old_rows(before.plots, owner => owner == tx.user_id)
      and plots.all_new_values(before.plots, owner => owner, owner => owner == tx.user_id)
    tx.guard_rule("a member can only claim a free plot, or give up their own", own_plots)

    own_balance = owners.all_changes(before.owners, (id, _, _) => id == tx.user_id)
    tx.guard_rule("a member can only change their own balance", own_balance)
  }
}
