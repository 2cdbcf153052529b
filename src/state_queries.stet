// Looking things up in the tables.
part of state

pub fn State.owner(self, id: Str) -> Owner {
  @owners.get(id) else panic("an owner is only removed along with all that they own")
}

// A member who isn't an owner yet has nothing.
pub fn State.balance(self, id: Str) -> Int { @owners.get(id)?.balance_cents else 0 }

// Whether an owner's name stands in a newcomer's way. The library compares the spellings of those
// who still have accounts, and tells a few apart that have the same key.
pub fn State.is_name_taken(self, tx: Tx, name: Str) -> Bool {
  @owners.count_by(it => it.name, name) > 0
    or @owners
      .all_with_key(it => it.name_key, name_key(name))
      .keys()
      .any(id => tx.members.get(id) is none)
}

pub fn State.plot_count(self, owner: Str) -> Int { @plots.count_by(it => it.owner, owner) }

pub fn State.turbines_on(self, plot: Plot) -> List<Turbine> {
  @turbines.all_with_key(it => it.plot, plot).values()
}

pub fn State.layout(self) -> Layout {
  claim every number: TurbineNumber {
    identical(result.turbines.get(number), @turbines.row(number))
  }

  claim every id: Text { result.names.get(id) == @owners.row(id)?.name }

  // Every owner is named, since one who has no turbine may still pay for a deal.
  names = Map.of(@owners.all().to_list(), ((id, owner)) => (id, owner.name))
  Layout { turbines: @turbines.all().to_map(), names }
}

pub fn State.deal_count(self, owner: Str) -> Int { @deals.count_by(it => it.counts_for, owner) }

pub fn State.offer_count(self, maker: Str) -> Int { @deals.count_by(it => it.offered_by, maker) }

// Those that end soonest come first.
pub fn State.running_deals(self) -> List<(Text, Deal)> {
  claim every (id, deal) in result { @deals.row(id) == deal }
  claim every id: Text {
    if @deals.row(id) is some(deal) and deal.first_day is not none { result.has((id, deal)) }
  }

  claim result.all_distinct(((id, _)) => id)

  var running = @deals.all().to_list()
  running.retain(((_, deal)) => not deal.is_offer())
  running.sort_by(((_, deal)) => deal.last_day() else panic("a running deal has a last day"))
  running
}

// The ids of the deals and offers that this member is a party to, in order.
pub fn State.deal_ids_of(self, member: Str) -> List<Text> {
  claim result.strictly_sorted((a, b) => a < b)
  claim every id: Text {
    result.has(id)
      == (@deals.row(id) is some(deal) and (deal.payer == member or deal.payee == member))
  }

  @deals.all_with_key(it => it.party, member).keys().sorted()
}

// Each running deal that this member pays or is paid for, with its id.
pub fn State.running_deals_of(self, member: Str) -> List<(Text, Deal)> {
  own = @deal_ids_of(member).map(id => (id, @deals.get(id) else panic("that deal was just found")))
  own.filter(((_, deal)) => not deal.is_offer())
}
