// The rules that every change to the tables follows, with a function for each subject.
part of state

pub State is saved_state.Stored {
  keeps_members = true
  keeps_jobs = true

  // This runs after every change, whichever route or job made it. If a rule is broken, nothing is
  // saved.
  fn rules(before: State, after: State, edit tx: Tx) {
    // A new table won't compile until it's listed here.
    State {
      owners: _,
      plots: _,
      turbines: _,
      turbines_built: _,
      deals: _,
      day: _,
      forecast: _,
      reports: _,
      used_invitations: _,
    } = after

    owner_rules(before, after, edit tx)
    land_rules(before, after, edit tx)
    turbine_rules(before, after, edit tx)
    offer_rules(before, after, edit tx)
    deal_rules(before, after, edit tx)
    day_rules(before, after, edit tx)
    balance_rules(before, after, edit tx)

    // Keep this rule here. Unless this function has a `proved require` of its own, the prover asks
    // for the other rules to hold of any two states, and not just of each route's and job's change.
    codes_stay_used =
      after.used_invitations.all_changes(before.used_invitations, (_, _, now) => now is not none)
    kept_codes_stay_used = tx.keeps_rule("a used invitation stays used", codes_stay_used)
    proved require kept_codes_stay_used
  }
}

// The change is the service playing one day. Only the service has no user.
fn plays_a_day(before: State, after: State, tx: Tx) -> Bool {
  after.day == before.day + 1 and tx.user_id == ""
}

// The change adds a turbine under the next number.
fn builds_a_turbine(before: State, after: State) -> Bool {
  after.turbines_built == before.turbines_built + 1 and after.turbines.has(after.turbines_built)
}

// The member that the change is for has deleted their account, and is no longer an owner.
fn has_left(after: State, tx: Tx) -> Bool {
  tx.members.get(tx.user_id) is none and not after.owners.has(tx.user_id)
}

fn owner_rules(before: State, after: State, edit tx: Tx) {
  // Otherwise an owner could drop a debt, and start again from nothing.
  owners_stay = after.owners.all_changes(before.owners, (id, was, now) => {
    match (was, now) {
      (none, _) => id == tx.user_id
      (some(earlier), some(later)) => later.name == earlier.name
      (some(_), none) => id == tx.user_id and has_left(after, tx)
    }
  })

  kept_owners_stay = tx.keeps_rule("an owner stays until their account is deleted", owners_stay)
  proved require kept_owners_stay

  // Reports assign blame by name.
  names_differ = after.owners.all_new_values(
    before.owners,
    owner => owner.name,
    name => { after.owners.count_by(it => it.name, name) == 1 },
  )

  kept_names_differ = tx.keeps_rule("no two owners have the same name", names_differ)
  proved require kept_names_differ

  // A day can't be played while a turbine or a deal names an owner who is gone.
  nothing_left = after.owners.all_changes(before.owners, (id, _, now) => {
    now is not none
      or (after.turbines.count_by(it => it.owner, id) == 0
        and after.deals.count_by(it => it.party, id) == 0)
  })

  kept_nothing_left = tx.keeps_rule("an owner's turbines and deals go with them", nothing_left)
  proved require kept_nothing_left
}

fn land_rules(before: State, after: State, edit tx: Tx) {
  own_plots = after.plots.all_old_rows(before.plots, owner => owner == tx.user_id)
    and after.plots.all_new_values(before.plots, owner => owner, owner => owner == tx.user_id)
  kept_own_plots =
    tx.keeps_rule("a member can only claim a free plot, or give up their own", own_plots)
  proved require kept_own_plots

  is_on_own_land = after.turbines.all_changes(before.turbines, (_, _, now) => {
    turbine = now else return true
    after.plots.get(turbine.spot.plot()) == turbine.owner
  })

  is_left_empty = after.plots.all_changes(before.plots, (plot, _, _) => {
    after.plots.has(plot) or after.turbines.count_by(it => it.plot, plot) == 0
  })

  tx.guard_rule("a turbine stands on its owner's land", is_on_own_land and is_left_empty)
}

fn turbine_rules(before: State, after: State, edit tx: Tx) {
  turbines = after.turbines
  own_turbines = turbines.all_old_rows(before.turbines, turbine => turbine.owner == tx.user_id)
    and turbines.all_new_values(before.turbines, turbine => turbine.owner, id => id == tx.user_id)
  kept_own_turbines = tx.keeps_rule("a member can only change their own turbines", own_turbines)
  proved require kept_own_turbines

  // Otherwise a turbine could be added or moved without being paid for.
  builds = builds_a_turbine(before, after)
  is_counted = (builds or after.turbines_built == before.turbines_built)
    and turbines.all_changes(before.turbines, (number, was, now) => {
      match (was, now) {
        (none, some(_)) => builds and number == after.turbines_built
        (some(stood), some(stands)) => stands.spot == stood.spot
        (_, none) => true
      }
    })

  kept_is_counted =
    tx.keeps_rule("a new turbine takes the next number, and never moves", is_counted)
  proved require kept_is_counted
}

fn offer_rules(before: State, after: State, edit tx: Tx) {
  // Accounts are free but land is scarce, so this is what limits the number of offers in all. A
  // payee who makes an offer has a turbine, and so has land.
  offers_need_land = after.deals.all_changes(before.deals, (_, was, now) => {
    (none, some(offer)) = (was, now) else return true
    after.plot_count(offer.payer) > 0
  })
    and after.plots.all_old_rows(before.plots, owner => {
      after.plot_count(owner) > 0 or after.offer_count(owner) == 0
    })

  kept_offers_need_land =
    tx.keeps_rule("an offer's payer has land, and its maker keeps some", offers_need_land)
  proved require kept_offers_need_land

  // An owner who is over the limit from before it counted offers keeps what they have.
  within_limit = after.deals.all_changes(before.deals, (_, _, now) => {
    deal = now else return true
    [deal.payer, deal.payee].all(
      id => after.deal_count(id) <= max(before.deal_count(id), max_deals_per_owner)
    )
  })

  kept_within_limit = tx.keeps_rule("nobody gets more deals and offers than they may", within_limit)
  proved require kept_within_limit

  // Otherwise a price that the two had passed over could bind them once their deal has ended.
  no_offers_left = after.deals.all_changes(before.deals, (_, was, now) => {
    (some(offer), some(deal)) = (was, now) else return true
    is_accepted = offer.is_offer() and not deal.is_offer()
    not is_accepted or after.deals.count_by(it => it.offered_for, deal.pair_and_promise()) == 0
  })

  kept_no_offers_left =
    tx.keeps_rule("agreeing a deal ends the pair's other offers for that promise", no_offers_left)
  proved require kept_no_offers_left
}

fn deal_rules(before: State, after: State, edit tx: Tx) {
  deals_are_agreed = after.deals.all_changes(before.deals, (_, was, now) => {
    is_fair_step(was, now, after, tx.user_id)
  })

  kept_deals_are_agreed =
    tx.keeps_rule("a deal is agreed by both parties, and then binds them", deals_are_agreed)
  proved require kept_deals_are_agreed

  no_deals_left = after.turbines.all_changes(before.turbines, (number, _, _) => {
    after.turbines.has(number) or after.deals.count_by(it => it.turbine, number) == 0
  })

  kept_no_deals_left = tx.keeps_rule("a deal ends with its turbine", no_deals_left)
  proved require kept_no_deals_left

  ends_on_time =
    not plays_a_day(before, after, tx) or after.deals.count_by(it => it.last_day, before.day) == 0
  kept_ends_on_time = tx.keeps_rule("a deal ends with its last day", ends_on_time)
  proved require kept_ends_on_time
}

// Whether a change that's made for `member`, and leaves `after`, may take a deal from `was` to
// `now`.
fn is_fair_step(was: Deal?, now: Deal?, after: State, member: Str) -> Bool {
  match (was, now) {
    (none, none) => true
    (none, some(offer)) => offer.is_offer()
      and offer.offered_by() == member
      and offer.payer != offer.payee
      and after.turbines.get(offer.terms.turbine)?.owner == offer.payee
    (some(offer), some(deal)) => deal == offer
      or (offer.is_offer()
        and offer.offered_to() == member
        and deal == Deal { ..offer, first_day: after.day })
    (some(deal), none) => (deal.last_day() is some(last) and last < after.day)
      or not after.turbines.has(deal.terms.turbine)
      or (deal.has_party(member) and (deal.is_offer() or not after.owners.has(member)))
  }
}

fn day_rules(before: State, after: State, edit tx: Tx) {
  is_playing = plays_a_day(before, after, tx)
  days_in_order = after.day == before.day or is_playing
  kept_days_in_order = tx.keeps_rule("only the service plays days, one at a time", days_in_order)
  proved require kept_days_in_order

  reports_are_final = after.reports.all_changes(before.reports, ((owner, day), was, now) => {
    match (was, now) {
      (none, some(report)) =>
        is_playing and day == before.day and report.owner == owner and before.owners.has(owner)
      (some(_), some(_)) => was == now
      (_, none) => owner == tx.user_id and has_left(after, tx)
    }
  })

  kept_reports_are_final =
    tx.keeps_rule("a report is written as its day is played, and never changes", reports_are_final)
  proved require kept_reports_are_final

  // This reads every turbine and deal, but only once a day.
  all_reported = not is_playing or is_fully_reported(before, after)
  kept_all_reported =
    tx.keeps_rule("everyone with a turbine or a running deal gets the day's report", all_reported)
  proved require kept_all_reported
}

fn is_fully_reported(before: State, after: State) -> Bool {
  day = before.day
  before.turbines.all().values().all(turbine => after.reports.has((turbine.owner, day)))
    and before.deals.all().values().all(deal => {
      not deal.runs_on(day)
        or (after.reports.has((deal.payer, day)) and after.reports.has((deal.payee, day)))
    })
}

fn balance_rules(before: State, after: State, edit tx: Tx) {
  is_playing = plays_a_day(before, after, tx)
  own_balance = after.owners.all_changes(before.owners, (id, _, _) => id == tx.user_id)
  kept_own_balance =
    tx.keeps_rule("only a day's play changes someone else's balance", own_balance or is_playing)
  proved require kept_own_balance

  builds = builds_a_turbine(before, after)
  cost_cents = if builds { building_cost_cents } else { 0 }
  pays_to_build = after.balance(tx.user_id) == before.balance(tx.user_id) - cost_cents
    or ((has_left(after, tx) or is_playing) and not builds)
  kept_pays_to_build =
    tx.keeps_rule("a member only changes their balance by building", pays_to_build)
  proved require kept_pays_to_build

  paid_as_reported = after.reports.all_changes(before.reports, ((id, _), was, now) => {
    (none, some(added)) = (was, now) else return true
    added.read(private_rows.read_as(id)) is some(report)
      and after.balance(id) == before.balance(id) + report.summary.net_cents
  })
    and after.owners.all_changes(before.owners, (id, _, _) => {
      not is_playing
        or (after.reports.has((id, before.day)) and not before.reports.has((id, before.day)))
    })

  kept_paid_as_reported =
    tx.keeps_rule("a day changes each balance by its report's net_cents", paid_as_reported)
  proved require kept_paid_as_reported
}
