// The stored data, and the rules that every change to it follows.
import server/saved_state { Tx }
import server/store
import ./land { Plot }

pub const max_plots_per_owner = 3

pub data PlotIndexes { owner: store.Index<Text> }

pub PlotIndexes is store.Indexes<Plot, Text> {
  fn add_keys(edit self, _plot: Plot, owner: Text) { @owner.add(owner) }
}

// Throughout, an owner is identified by their member id.
pub type State {
  pub plots: store.Table<Plot, Text, store.InMemory, PlotIndexes> = store.Table(),  // Their owners.
}

pub State is store.Tables

pub const database = saved_state.Database<State>.new()

pub fn State.plot_count(self, owner: Str) -> Int { @plots.count_by(it => it.owner, owner) }

// Deletes a removed member's rows. The library calls it as that member.
pub fn State.remove_member(edit self, edit tx: Tx, _member_id: Str) {
  State { plots: _ } = self  // A new table won't compile until it's listed here.
  for plot in @plots.all_with_key(it => it.owner, tx.user_id).keys() { @plots.remove(plot) }
}

pub State is saved_state.Stored {
  keeps_members = true

  // This runs after every change, whichever route or job made it. If a rule is broken, nothing is
  // saved.
  fn rules(before: State, after: State, edit tx: Tx) {
    State { plots } = after  // A new table won't compile until it's listed here.

    own_plots = plots.all_old_rows(before.plots, owner => owner == tx.user_id)
      and plots.all_new_values(before.plots, owner => owner, owner => owner == tx.user_id)
    tx.guard_rule("a member can only claim a free plot, or give up their own", own_plots)
  }
}
