import ./state { Owner }

type Holder = ann | bo | cy | dee
type SmallBalance = Int where -2 <= it <= 2
type PlotIndex = Int where 0 <= it < 144

test "the standings show all the land and all the money, richest first" (
  balances: [SmallBalance; 4],
  claimed: [(PlotIndex, Holder)],
) {
  // An owner's name is their id in capitals, so that this notices if one is used for the other.
  var state = State {}
  for at, holder in Holder.all {
    state.owners.put(holder.name, Owner {
      name: holder.name.upper_ascii(),
      balance_cents: balances[at],
    })
  }

  for (at, holder) in claimed { state.plots.put(land.all_plots()[at], holder.name) }

  shown = standings(state)
  for at, holder in Holder.all {
    plots = state.plots.all().keys().filter(plot => state.plots.get(plot) == holder.name)
    own = Standing { owner: holder.name.upper_ascii(), balance_cents: balances[at], plots }
    has_nothing = plots.is_empty() and balances[at] == 0
    expect shown.filter(standing => standing.owner == own.owner)
      == if has_nothing { [] } else { [own] }
  }

  expect shown.map(standing => (-standing.balance_cents, standing.owner)).is_sorted()
}
