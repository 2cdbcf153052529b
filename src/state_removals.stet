// Removing rows, along with those that depend on them.
part of state

const reports_per_batch = 100

pub fn State.remove_deals(edit self, ids: [Text]) {
  claim identical(self, State { ..old self, deals: @deals })
  claim every id: Text {
    @deals.row(id) == if ids.has(id) { none } else { (old @deals).row(id) }
  }

  for id in ids { @deals.remove(id) }
}

// Ends the pair's open offers for this deal's promise, whichever of them made those, and at any
// price.
pub fn State.remove_offers_like(edit self, deal: Deal) {
  claim identical(self, State { ..old self, deals: @deals })
  claim no_count_grew(old self, self)
  claim @deals.rows_with(it => it.offered_for, deal.pair_and_promise()).size() == 0
  claim every id: Text {
    is_gone = (old @deals).row(id) is some(other)
      and other.first_day is none
      and other.payer == deal.payer
      and other.payee == deal.payee
      and other.terms.is_same_promise(deal.terms)
    @deals.row(id) == if is_gone { none } else { (old @deals).row(id) }
  }

  @remove_deals(@deals.all_with_key(it => it.offered_for, deal.pair_and_promise()).keys())
}

// Nobody has more deals and offers toward their limit than they had.
spec fn no_count_grew(before: State, after: State) -> Bool {
  every member: Text {
    after.deals.rows_with(it => it.counts_for, member).size()
      <= before.deals.rows_with(it => it.counts_for, member).size()
  }
}

// The turbine's deals and offers end with it.
pub fn State.remove_turbine(edit self, number: TurbineNumber) {
  claim identical(self, State { ..old self, turbines: @turbines, deals: @deals })
  claim @turbines.differs_only_at(old @turbines, number) and @turbines.row(number) is none
  claim every id: Text {
    @deals.row(id)
      == if (old @deals).row(id)?.terms.turbine == number { none } else { (old @deals).row(id) }
  }

  @remove_deals(@deals.all_with_key(it => it.turbine, number).keys())
  @turbines.remove(number)
}

fn State.remove_turbines_of(edit self, owner: Str) {
  claim identical(self, State { ..old self, turbines: @turbines, deals: @deals })
  claim every number: TurbineNumber {
    if (old @turbines).row(number)?.owner == owner {
      @turbines.row(number) is none
    } else {
      identical(@turbines.row(number), (old @turbines).row(number))
    }
  }

  claim every id: Text {
    is_gone =
      (old @deals).row(id) is some(deal) and (old @turbines).row(deal.terms.turbine)?.owner == owner
    @deals.row(id) == if is_gone { none } else { (old @deals).row(id) }
  }

  numbers = @turbines.all_with_key(it => it.owner, owner).keys()
  for done, number in numbers {
    invariant every each: TurbineNumber {
      if numbers[..done].has(each) {
        @turbines.row(each) is none
      } else {
        identical(@turbines.row(each), (old @turbines).row(each))
      }
    }

    invariant every id: Text {
      is_gone = (old @deals).row(id) is some(deal) and numbers[..done].has(deal.terms.turbine)
      @deals.row(id) == if is_gone { none } else { (old @deals).row(id) }
    }

    @remove_turbine(number)
  }
}

fn State.remove_plots_of(edit self, owner: Str) {
  claim identical(self, State { ..old self, plots: @plots })
  claim every plot: Plot {
    @plots.row(plot) == if (old @plots).row(plot) == owner { none } else { (old @plots).row(plot) }
  }

  owned = @plots.all_with_key(it => it.owner, owner).keys()
  for done, plot in owned {
    invariant every each: Plot {
      @plots.row(each) == if owned[..done].has(each) { none } else { (old @plots).row(each) }
    }

    @plots.remove(plot)
  }
}

// Deletes a removed member's rows, and returns true if it may have left some of their reports for
// another call. The library calls it as that member.
pub fn State.remove_member(edit self, edit tx: Tx, _member_id: Str) -> Bool {
  require tx.members.get(tx.user_id) is none

  // A new table won't compile until it's listed here.
  State {
    owners: _,
    plots: _,
    turbines: _,
    turbines_built: _,
    deals: _,
    day: _,
    forecast: _,
    reports: _,
    used_invitations: _,
  } = self

  @remove_turbines_of(tx.user_id)
  @remove_deals(@deals.all_with_key(it => it.party, tx.user_id).keys())
  @remove_plots_of(tx.user_id)

  // The rules count by the indexes, and these steps say why those counts are now 0.
  prove every number: Int { @turbines.row(number)?.owner != tx.user_id }
  prove every id: Text {
    if @deals.row(id) is some(deal) { not deal.has_party(tx.user_id) }
  }

  prove @turbines.rows_with(it => it.owner, tx.user_id).size() == 0
  prove @deals.rows_with(it => it.party, tx.user_id).size() == 0
  prove @deals.rows_with(it => it.offered_by, tx.user_id).size() == 0
  prove every number: TurbineNumber {
    if (old @turbines).row(number)?.owner == tx.user_id {
      @deals.rows_with(it => it.turbine, number).size() == 0
    }
  }

  @owners.remove(tx.user_id)
  @reports.remove_range(:under(tx.user_id), limit: reports_per_batch).size == reports_per_batch
}
