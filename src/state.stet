// The stored data, and the rules that every change to it follows.
import unicode
import server/private_rows { Private }
import server/saved_state { Tx }
import server/store
import ./day { Layout }
import ./deal { Deal, Promise }
import ./invitations { CodeHash }
import ./land { Plot }
import ./report { Report }
import ./turbine { Turbine, TurbineNumber }
import ./wind { Wind }

pub const max_plots_per_owner = 3
const reports_per_batch = 100

// Running deals and open offers together. This also limits the work of playing a day.
pub const max_deals_per_owner = 100

// About two days' output, so that moving a turbine for each day's forecast doesn't pay.
pub const building_cost_cents = 300_000

// A member becomes an owner with their first plot. The balance is their score, and may be negative.
pub data Owner { name: Text, balance_cents: Int = 0 }

pub data OwnerIndexes { name: store.Index<Text>, name_key: store.Index<Text> }

// `name` isn't a unique index, or data in which an older version let two owners share one wouldn't
// open. A rule keeps them apart instead.
pub OwnerIndexes is store.Indexes<Text, Owner> {
  fn add_keys(edit self, _id: Text, owner: Owner) {
    @name.add(owner.name)
    @name_key.add(name_key(owner.name))
  }
}

// Every spelling of one account's name has the same key. They may differ in case, in how an accent
// is typed, and in invisible joiners.
fn name_key(name: Str) -> Text {
  unicode.name_key(name.replace("\u{200C}", "").replace("\u{200D}", ""))
}

pub data PlotIndexes { owner: store.Index<Text> }

pub PlotIndexes is store.Indexes<Plot, Text> {
  fn add_keys(edit self, _plot: Plot, owner: Text) { @owner.add(owner) }
}

// The type of `State.plots`.
pub type Plots = store.Table<Plot, Text, store.InMemory, PlotIndexes>

pub data TurbineIndexes { plot: store.Index<Plot>, owner: store.Index<Text> }

pub TurbineIndexes is store.Indexes<TurbineNumber, Turbine> {
  fn add_keys(edit self, _number: TurbineNumber, turbine: Turbine) {
    @plot.add(turbine.spot.plot())
    @owner.add(turbine.owner)
  }
}

pub data DealIndexes {
  party: store.Index<Text>,
  turbine: store.Index<TurbineNumber>,

  // An offer counts toward its maker's limit, and a running deal toward both parties'.
  counts_for: store.Index<Text>,

  // These have only the open offers.
  offered_by: store.Index<Text>,
  offered_for: store.Index<Promise>,

  // These have only the deals that are running.
  last_day: store.Index<Int>,
  promise: store.Index<Promise>,
}

pub DealIndexes is store.Indexes<Text, Deal> {
  fn add_keys(edit self, _id: Text, deal: Deal) {
    @party.add(deal.payer)
    @party.add(deal.payee)
    @turbine.add(deal.terms.turbine)
    @counts_for.add(deal.offered_by())
    if deal.is_offer() {
      @offered_by.add(deal.offered_by())
      @offered_for.add(deal.promise())
    }

    if deal.last_day() is some(last_day) {
      @counts_for.add(deal.offered_to())
      @last_day.add(last_day)

      // So that nobody pays twice for the same hour.
      @promise.add_unique(deal.promise())
    }
  }
}

// Throughout, an owner is identified by their member id.
pub type State {
  pub owners: store.Table<Text, Owner, store.InMemory, OwnerIndexes> = store.Table(),
  pub plots: store.Table<Plot, Text, store.InMemory, PlotIndexes> = store.Table(),  // Their owners.
  pub turbines: store.Table<TurbineNumber, Turbine, store.InMemory, TurbineIndexes> = store.Table(),
  pub turbines_built: Int = 0,
  pub deals: store.Table<Text, Deal, store.InMemory, DealIndexes> = store.Table(),
  pub day: Int = 1,  // The next to be played.
  pub forecast: Wind = Wind { from: :nw, speed: 8 },
  // By owner and day.
  pub reports: store.Table<(Text, Int), Private<Report>, store.OnDisk> = store.Table(),
  pub used_invitations: store.Table<CodeHash, ()> = store.Table(),
}

pub State is store.Tables

pub const database = saved_state.Database<State>.new()

pub fn State.plot_count(self, owner: Str) -> Int { @plots.count_by(it => it.owner, owner) }

pub fn State.deal_count(self, owner: Str) -> Int { @deals.count_by(it => it.counts_for, owner) }

pub fn State.offer_count(self, maker: Str) -> Int { @deals.count_by(it => it.offered_by, maker) }

pub fn State.owner(self, id: Str) -> Owner {
  @owners.get(id) else panic("an owner is only removed along with all that they own")
}

// Whether an owner's name stands in a newcomer's way. The library compares the spellings of those
// who still have accounts, and tells a few apart that have the same key.
pub fn State.is_name_taken(self, tx: Tx, name: Str) -> Bool {
  @owners.count_by(it => it.name, name) > 0
    or @owners
      .all_with_key(it => it.name_key, name_key(name))
      .keys()
      .any(id => tx.members.get(id) is none)
}

// A member who isn't an owner yet has nothing.
pub fn State.balance(self, id: Str) -> Int { @owners.get(id)?.balance_cents else 0 }

pub fn State.turbines_on(self, plot: Plot) -> List<Turbine> {
  @turbines.all_with_key(it => it.plot, plot).values()
}

pub fn State.add_to_balance(edit self, id: Str, cents: Int) {
  claim @owners.differs_only_at(old @owners, id)
  claim (old @owners).row(id) is some(was)
    and @owners.row(id) is some(now)
    and now.name == was.name
    and now.balance_cents == was.balance_cents + cents

  var owner = @owner(id)
  owner.balance_cents += cents
  @owners.put(id, owner)
}

// The turbine's deals and offers end with it.
pub fn State.remove_turbine(edit self, number: TurbineNumber) {
  claim identical(self, State { ..old self, turbines: @turbines, deals: @deals })
  claim @turbines.differs_only_at(old @turbines, number) and @turbines.row(number) is none
  claim every id: Text {
    @deals.row(id)
      == if (old @deals).row(id)?.terms.turbine == number { none } else { (old @deals).row(id) }
  }

  @remove_deals(@deals.all_with_key(it => it.turbine, number).keys())
  @turbines.remove(number)
}

fn State.remove_turbines_of(edit self, owner: Str) {
  claim identical(self, State { ..old self, turbines: @turbines, deals: @deals })
  claim every number: TurbineNumber {
    if (old @turbines).row(number)?.owner == owner {
      @turbines.row(number) is none
    } else {
      identical(@turbines.row(number), (old @turbines).row(number))
    }
  }

  claim every id: Text {
    is_gone =
      (old @deals).row(id) is some(deal) and (old @turbines).row(deal.terms.turbine)?.owner == owner
    @deals.row(id) == if is_gone { none } else { (old @deals).row(id) }
  }

  numbers = @turbines.all_with_key(it => it.owner, owner).keys()
  for done, number in numbers {
    invariant every each: TurbineNumber {
      if numbers[..done].has(each) {
        @turbines.row(each) is none
      } else {
        identical(@turbines.row(each), (old @turbines).row(each))
      }
    }

    invariant every id: Text {
      is_gone = (old @deals).row(id) is some(deal) and numbers[..done].has(deal.terms.turbine)
      @deals.row(id) == if is_gone { none } else { (old @deals).row(id) }
    }

    @remove_turbine(number)
  }
}

fn State.remove_plots_of(edit self, owner: Str) {
  claim identical(self, State { ..old self, plots: @plots })
  claim every plot: Plot {
    @plots.row(plot) == if (old @plots).row(plot) == owner { none } else { (old @plots).row(plot) }
  }

  owned = @plots.all_with_key(it => it.owner, owner).keys()
  for done, plot in owned {
    invariant every each: Plot {
      @plots.row(each) == if owned[..done].has(each) { none } else { (old @plots).row(each) }
    }

    @plots.remove(plot)
  }
}

pub fn State.remove_deals(edit self, ids: [Text]) {
  claim identical(self, State { ..old self, deals: @deals })
  claim every id: Text {
    @deals.row(id) == if ids.has(id) { none } else { (old @deals).row(id) }
  }

  for id in ids { @deals.remove(id) }
}

// Ends the pair's open offers for this deal's promise, whichever of them made those, and at any
// price.
pub fn State.remove_offers_like(edit self, deal: Deal) {
  claim identical(self, State { ..old self, deals: @deals })
  claim no_count_grew(old self, self)
  claim @deals.rows_with(it => it.offered_for, deal.promise()).size() == 0
  claim every id: Text {
    is_gone = (old @deals).row(id) is some(other)
      and other.first_day is none
      and other.payer == deal.payer
      and other.payee == deal.payee
      and other.terms.is_same_promise(deal.terms)
    @deals.row(id) == if is_gone { none } else { (old @deals).row(id) }
  }

  ids = @deals.all_with_key(it => it.offered_for, deal.promise()).keys()
  for done, id in ids {
    invariant no_count_grew(old self, self)
    invariant every each: Text {
      @deals.row(each) == if ids[..done].has(each) { none } else { (old @deals).row(each) }
    }

    @deals.remove(id)
  }
}

// Nobody has more deals and offers toward their limit than they had.
spec fn no_count_grew(before: State, after: State) -> Bool {
  every member: Text {
    after.deals.rows_with(it => it.counts_for, member).size()
      <= before.deals.rows_with(it => it.counts_for, member).size()
  }
}

// Those that end soonest come first.
pub fn State.running_deals(self) -> List<(Text, Deal)> {
  claim every (id, deal) in result { @deals.row(id) == deal }
  claim every id: Text {
    if @deals.row(id) is some(deal) and deal.first_day is not none { result.has((id, deal)) }
  }

  claim result.all_distinct(((id, _)) => id)

  var running = @deals.all().to_list()
  running.retain(((_, deal)) => not deal.is_offer())
  running.sort_by(((_, deal)) => deal.last_day() else panic("a running deal has a last day"))
  running
}

// The ids of the deals and offers that this member is a party to, in order.
pub fn State.deal_ids_of(self, member: Str) -> List<Text> {
  claim result.strictly_sorted((a, b) => a < b)
  claim every id: Text {
    result.has(id)
      == (@deals.row(id) is some(deal) and (deal.payer == member or deal.payee == member))
  }

  @deals.all_with_key(it => it.party, member).keys().sorted()
}

// Each running deal that this member pays or is paid for, with its id.
pub fn State.running_deals_of(self, member: Str) -> List<(Text, Deal)> {
  own = @deal_ids_of(member).map(id => (id, @deals.get(id) else panic("that deal was just found")))
  own.filter(((_, deal)) => not deal.is_offer())
}

pub fn State.layout(self) -> Layout {
  claim every number: TurbineNumber {
    identical(result.turbines.get(number), @turbines.row(number))
  }

  claim every id: Text { result.names.get(id) == @owners.row(id)?.name }

  // Every owner is named, since one who has no turbine may still pay for a deal.
  names = Map.of(@owners.all().to_list(), ((id, owner)) => (id, owner.name))
  Layout { turbines: @turbines.all().to_map(), names }
}

// Deletes a removed member's rows, and returns true if it may have left some of their reports for
// another call. The library calls it as that member.
pub fn State.remove_member(edit self, edit tx: Tx, _member_id: Str) -> Bool {
  require tx.members.get(tx.user_id) is none

  // A new table won't compile until it's listed here.
  State {
    owners: _,
    plots: _,
    turbines: _,
    turbines_built: _,
    deals: _,
    day: _,
    forecast: _,
    reports: _,
    used_invitations: _,
  } = self

  @remove_turbines_of(tx.user_id)
  @remove_deals(@deals.all_with_key(it => it.party, tx.user_id).keys())
  @remove_plots_of(tx.user_id)

  // The rules count by the indexes, and these steps say why those counts are now 0.
  prove every number: Int { @turbines.row(number)?.owner != tx.user_id }
  prove every id: Text {
    if @deals.row(id) is some(deal) { not deal.has_party(tx.user_id) }
  }

  prove @turbines.rows_with(it => it.owner, tx.user_id).size() == 0
  prove @deals.rows_with(it => it.party, tx.user_id).size() == 0
  prove @deals.rows_with(it => it.offered_by, tx.user_id).size() == 0
  prove every number: TurbineNumber {
    if (old @turbines).row(number)?.owner == tx.user_id {
      @deals.rows_with(it => it.turbine, number).size() == 0
    }
  }

  @owners.remove(tx.user_id)
  @reports.remove_range(:under(tx.user_id), limit: reports_per_batch).size == reports_per_batch
}

pub State is saved_state.Stored {
  keeps_members = true
  keeps_jobs = true

  // This runs after every change, whichever route or job made it. If a rule is broken, nothing is
  // saved.
  fn rules(before: State, after: State, edit tx: Tx) {
    // A new table won't compile until it's listed here.
    State {
      owners,
      plots,
      turbines,
      turbines_built,
      deals,
      day,
      forecast: _,
      reports,
      used_invitations,
    } = after

    codes_stay_used =
      used_invitations.all_changes(before.used_invitations, (_, _, now) => now is not none)
    kept_codes_stay_used = tx.keeps_rule("a used invitation stays used", codes_stay_used)
    proved require kept_codes_stay_used

    own_plots = plots.all_old_rows(before.plots, owner => owner == tx.user_id)
      and plots.all_new_values(before.plots, owner => owner, owner => owner == tx.user_id)
    kept_own_plots =
      tx.keeps_rule("a member can only claim a free plot, or give up their own", own_plots)
    proved require kept_own_plots

    own_turbines = turbines.all_old_rows(before.turbines, turbine => turbine.owner == tx.user_id)
      and turbines.all_new_values(before.turbines, turbine => turbine.owner, id => id == tx.user_id)
    kept_own_turbines = tx.keeps_rule("a member can only change their own turbines", own_turbines)
    proved require kept_own_turbines

    on_own_land = turbines.all_changes(before.turbines, (_, _, saved) => {
      if saved is some(turbine) { plots.get(turbine.spot.plot()) == turbine.owner } else { true }
    })
      and plots.all_changes(before.plots, (plot, _, _) => {
        plots.has(plot) or turbines.count_by(it => it.plot, plot) == 0
      })

    tx.guard_rule("a turbine stands on its owner's land", on_own_land)

    deals_are_agreed = deals.all_changes(before.deals, (_, was, now) => {
      is_fair_step(was, now, after, tx.user_id)
    })

    kept_deals_are_agreed =
      tx.keeps_rule("a deal is agreed by both parties, and then binds them", deals_are_agreed)
    proved require kept_deals_are_agreed

    // Otherwise a price that the two had passed over could bind them once their deal has ended.
    no_offers_left = deals.all_changes(before.deals, (_, was, now) => {
      (some(offer), some(deal)) = (was, now) else return true
      is_accepted = offer.is_offer() and not deal.is_offer()
      not is_accepted or deals.count_by(it => it.offered_for, deal.promise()) == 0
    })

    kept_no_offers_left =
      tx.keeps_rule("agreeing a deal ends the pair's other offers for that promise", no_offers_left)
    proved require kept_no_offers_left

    // An owner who is over the limit from before it counted offers keeps what they have.
    within_limit = deals.all_changes(before.deals, (_, _, now) => {
      deal = now else return true
      [deal.payer, deal.payee].all(
        id => after.deal_count(id) <= max(before.deal_count(id), max_deals_per_owner)
      )
    })

    kept_within_limit =
      tx.keeps_rule("nobody gets more deals and offers than they may", within_limit)
    proved require kept_within_limit

    // Accounts are free but land is scarce, so this is what limits the number of offers in all. A
    // payee who makes an offer has a turbine, and so has land.
    offers_need_land = deals.all_changes(before.deals, (_, was, now) => {
      (none, some(offer)) = (was, now) else return true
      after.plot_count(offer.payer) > 0
    })
      and plots.all_old_rows(before.plots, owner => {
        after.plot_count(owner) > 0 or after.offer_count(owner) == 0
      })

    kept_offers_need_land =
      tx.keeps_rule("an offer's payer has land, and its maker keeps some", offers_need_land)
    proved require kept_offers_need_land

    no_deals_left = turbines.all_changes(before.turbines, (number, _, _) => {
      turbines.has(number) or deals.count_by(it => it.turbine, number) == 0
    })

    kept_no_deals_left = tx.keeps_rule("a deal ends with its turbine", no_deals_left)
    proved require kept_no_deals_left

    plays_a_day = day == before.day + 1 and tx.user_id == ""
    kept_days_in_order =
      tx.keeps_rule("only the service plays days, one at a time", day == before.day or plays_a_day)
    proved require kept_days_in_order

    ends_on_time = not plays_a_day or deals.count_by(it => it.last_day, before.day) == 0
    kept_ends_on_time = tx.keeps_rule("a deal ends with its last day", ends_on_time)
    proved require kept_ends_on_time

    own_balance = owners.all_changes(before.owners, (id, _, _) => id == tx.user_id)
    kept_own_balance =
      tx.keeps_rule("only a day's play changes someone else's balance", own_balance or plays_a_day)
    proved require kept_own_balance

    // Otherwise a turbine could be added or moved without being paid for.
    builds = turbines_built == before.turbines_built + 1 and turbines.has(turbines_built)
    is_counted = (builds or turbines_built == before.turbines_built)
      and turbines.all_changes(before.turbines, (number, was, now) => {
        match (was, now) {
          (none, some(_)) => builds and number == turbines_built
          (some(stood), some(stands)) => stands.spot == stood.spot
          (_, none) => true
        }
      })

    kept_is_counted =
      tx.keeps_rule("a new turbine takes the next number, and never moves", is_counted)
    proved require kept_is_counted

    // Otherwise an owner could drop a debt, and start again from nothing.
    has_left = tx.members.get(tx.user_id) is none and not owners.has(tx.user_id)
    owners_stay = owners.all_changes(before.owners, (id, was, now) => {
      match (was, now) {
        (none, _) => id == tx.user_id
        (some(earlier), some(later)) => later.name == earlier.name
        (some(_), none) => id == tx.user_id and has_left
      }
    })

    kept_owners_stay = tx.keeps_rule("an owner stays until their account is deleted", owners_stay)
    proved require kept_owners_stay

    // Reports assign blame by name.
    names_differ = owners.all_new_values(
      before.owners,
      owner => owner.name,
      name => { owners.count_by(it => it.name, name) == 1 },
    )

    kept_names_differ = tx.keeps_rule("no two owners have the same name", names_differ)
    proved require kept_names_differ

    // A day can't be played while a turbine or a deal names an owner who is gone.
    nothing_left = owners.all_changes(before.owners, (id, _, now) => {
      now is not none
        or (turbines.count_by(it => it.owner, id) == 0 and deals.count_by(it => it.party, id) == 0)
    })

    kept_nothing_left = tx.keeps_rule("an owner's turbines and deals go with them", nothing_left)
    proved require kept_nothing_left

    cost_cents = if builds { building_cost_cents } else { 0 }
    pays_to_build = after.balance(tx.user_id) == before.balance(tx.user_id) - cost_cents
      or ((has_left or plays_a_day) and not builds)
    kept_pays_to_build =
      tx.keeps_rule("a member only changes their balance by building", pays_to_build)
    proved require kept_pays_to_build

    reports_are_final = reports.all_changes(before.reports, ((owner, reported_day), was, now) => {
      match (was, now) {
        (none, some(report)) => plays_a_day
          and reported_day == before.day
          and report.owner == owner
          and before.owners.has(owner)
        (some(_), some(_)) => was == now
        (_, none) => owner == tx.user_id and has_left
      }
    })

    kept_reports_are_final = tx.keeps_rule(
      "a report is written as its day is played, and never changes",
      reports_are_final,
    )
    proved require kept_reports_are_final

    // This reads every turbine and deal, but only once a day.
    all_reported = not plays_a_day or is_fully_reported(before, after)
    kept_all_reported =
      tx.keeps_rule("everyone with a turbine or a running deal gets the day's report", all_reported)
    proved require kept_all_reported

    paid_as_reported = reports.all_changes(before.reports, ((id, _), was, now) => {
      (none, some(added)) = (was, now) else return true
      added.read(private_rows.read_as(id)) is some(report)
        and after.balance(id) == before.balance(id) + report.summary.net_cents
    })
      and owners.all_changes(before.owners, (id, _, _) => {
        not plays_a_day
          or (reports.has((id, before.day)) and not before.reports.has((id, before.day)))
      })

    kept_paid_as_reported =
      tx.keeps_rule("a day changes each balance by its report's net_cents", paid_as_reported)
    proved require kept_paid_as_reported
  }
}

fn is_fully_reported(before: State, after: State) -> Bool {
  day = before.day
  before.turbines.all().values().all(turbine => after.reports.has((turbine.owner, day)))
    and before.deals.all().values().all(deal => {
      not deal.runs_on(day)
        or (after.reports.has((deal.payer, day)) and after.reports.has((deal.payee, day)))
    })
}

// Whether a change that's made for `member`, and leaves `after`, may take a deal from `was` to
// `now`.
fn is_fair_step(was: Deal?, now: Deal?, after: State, member: Str) -> Bool {
  match (was, now) {
    (none, none) => true
    (none, some(offer)) => offer.is_offer()
      and offer.offered_by() == member
      and offer.payer != offer.payee
      and after.turbines.get(offer.terms.turbine)?.owner == offer.payee
    (some(offer), some(deal)) => deal == offer
      or (offer.is_offer()
        and offer.offered_to() == member
        and deal == Deal { ..offer, first_day: after.day })
    (some(deal), none) => (deal.last_day() is some(last) and last < after.day)
      or not after.turbines.has(deal.terms.turbine)
      or (deal.has_party(member) and (deal.is_offer() or not after.owners.has(member)))
  }
}
