// These tests break each rule in `State.rules` on purpose. The routes never do, so nothing else
// would notice if a rule were weakened or removed.
import server/members
import ./deal { Terms }
import ./land { Spot }
import ./rotor

const anns_plot = Plot { column: 5, row: 5 }
const empty_plot = Plot { column: 5, row: 6 }
const bos_plot = Plot { column: 6, row: 6 }
const free_plot = Plot { column: 6, row: 5 }
const anns_turbine = Turbine { owner: "ann", spot: Spot { x: 4_400, y: 4_400 } }

fn empty_report(day: Int) -> Report {
  Report { summary: report.Summary(day, [], Map(), [], []), weather: [], turbines: [] }
}

fn add_report(edit state: State, owner: Str, day: Int) {
  state.reports.put((owner, day), Private(owner, empty_report(day)))
}

// Ends day 2, in which Ann's turbine made nothing.
fn play_calm_day(edit state: State) {
  add_report(edit state, "ann", 2)
  state.day += 1
}

fn example_state() -> State {
  var state = State { day: 2, turbines_built: 1 }
  add_report(edit state, "ann", 1)
  for name in ["ann", "bo"] { state.owners.put(name, Owner { name }) }
  for plot in [anns_plot, empty_plot] { state.plots.put(plot, "ann") }
  state.plots.put(bos_plot, "bo")
  state.turbines.put(1, anns_turbine)
  state
}

// Returns whether the rules let `user_id` make this edit to the example state.
fn is_allowed(user_id: Str, make_edit: fn(edit State)) -> Bool {
  is_allowed_from(example_state(), user_id, make_edit)
}

fn is_allowed_from(before: State, user_id: Str, make_edit: fn(edit State)) -> Bool {
  var after = copy before, tx = saved_state.fake_tx(user_id, Moment.epoch())
  make_edit(edit after)
  saved_state.run_rules(before, after, edit tx)
  tx.broken_rule is none
}

test "a used invitation stays used" {
  var before = example_state()
  before.used_invitations.put([1; 32], ())
  expect is_allowed_from(before, "cy", state => state.used_invitations.put([2; 32], ()))
  expect not is_allowed_from(
    before,
    each("ann", ""),
    state => state.used_invitations.remove([1; 32]),
  )
}

test "a member can only claim a free plot, or give up their own" {
  expect is_allowed("bo", state => state.plots.put(free_plot, "bo"))
  expect is_allowed("ann", state => state.plots.remove(empty_plot))
  expect not is_allowed("bo", state => state.plots.put(free_plot, "ann"))
  expect not is_allowed("bo", state => state.plots.put(anns_plot, "bo"))
  expect not is_allowed("bo", state => state.plots.remove(empty_plot))
}

// Builds the second turbine, and charges its owner.
fn build(edit state: State, turbine: Turbine, cents: Int = 300_000) {
  state.turbines_built = 2
  state.turbines.put(2, turbine)
  state.add_to_balance(turbine.owner, -cents)
}

test "a member can only change their own turbines" {
  expect is_allowed("ann", state => state.turbines.remove(1))
  expect is_allowed("ann", state => build(edit state, anns_turbine))
  expect not is_allowed("bo", state => state.turbines.remove(1))
  expect not is_allowed("bo", state => {
    build(edit state, anns_turbine, cents: 0)
    state.add_to_balance("bo", -300_000)
  })
}

test "a turbine stands on its owner's land" {
  expect not is_allowed("bo", state => build(edit state, Turbine { ..anns_turbine, owner: "bo" }))
  expect not is_allowed("ann", state => state.plots.remove(anns_plot))
}

const bos_offer = Deal {
  terms: Terms {
    turbine: 1,
    from: :w,
    setting: rotor.Setting { yaw: 20 },
    cents_per_hour: 500,
    days: 1,
  },
  payer: "bo",
  payee: "ann",
  offered_by_payer: true,
}

const accepted = Deal { ..bos_offer, first_day: 2 }

fn with_deal(deal: Deal) -> State {
  var state = example_state()
  state.deals.put("d", deal)
  state
}

test "a deal starts only when one party offers it and the other accepts it as it is" {
  expect is_allowed("bo", state => state.deals.put("d", bos_offer))
  expect not is_allowed("ann", state => state.deals.put("d", bos_offer))
  expect not is_allowed("bo", state => state.deals.put("d", accepted))
  expect not is_allowed("bo", state => state.deals.put("d", Deal { ..bos_offer, payee: "cy" }))

  offered = with_deal(bos_offer)
  dearer = Deal { ..accepted, terms: Terms { ..accepted.terms, cents_per_hour: 501 } }
  backdated = Deal { ..accepted, first_day: 1 }
  expect is_allowed_from(offered, "ann", state => state.deals.put("d", accepted))
  expect not is_allowed_from(offered, each("bo", "cy"), state => state.deals.put("d", accepted))
  for changed in [dearer, backdated] {
    expect not is_allowed_from(offered, "ann", state => state.deals.put("d", changed))
  }
}

test "either party may drop an offer, but a deal lasts until its days or its turbine are gone" {
  (offered, running) = (with_deal(bos_offer), with_deal(accepted))
  expect is_allowed_from(offered, each("ann", "bo"), state => state.deals.remove("d"))
  expect not is_allowed_from(offered, "cy", state => state.deals.remove("d"))
  expect not is_allowed_from(running, each("ann", "bo", ""), state => state.deals.remove("d"))
  expect is_allowed_from(running, "", state => {
    state.deals.remove("d")
    add_report(edit state, "bo", 2)
    play_calm_day(edit state)
  })

  expect is_allowed_from(running, "ann", state => state.remove_turbine(1))
  expect not is_allowed_from(running, "ann", state => state.turbines.remove(1))
}

test "agreeing a deal ends the pair's other offers for that promise" {
  dearer = Terms { ..bos_offer.terms, cents_per_hour: 900, days: 365 }
  var before = with_deal(bos_offer)
  before.deals.put("rival", Deal {
    ..bos_offer,
    terms: dearer,
    offered_by_payer: each(true, false),
  })

  before.deals.put("other", Deal { ..bos_offer, terms: Terms { ..dearer, from: :e } })
  expect not is_allowed_from(before, "ann", state => state.deals.put("d", accepted))
  expect is_allowed_from(before, "ann", state => {
    state.deals.put("d", accepted)
    state.deals.remove("rival")
  })

  expect is_allowed_from(with_deal(accepted), "bo", state => state.deals.put("renewal", bos_offer))
}

test "nobody gets more deals and offers than they may" {
  count = each(99, 100, 101)
  var before = example_state()
  before.deals.put("0", bos_offer)
  other = Deal { ..bos_offer, terms: Terms { ..bos_offer.terms, from: :e } }
  for i in 1..count { before.deals.put("{i}", other) }
  expect is_allowed_from(before, "bo", state => state.deals.put("new", bos_offer)) == (count == 99)
  expect is_allowed_from(before, "ann", state => state.deals.put("0", accepted))
}

test "an offer's payer has land, and its maker keeps some" {
  var landless = example_state()
  landless.plots.remove(bos_plot)
  asking = Deal { ..bos_offer, offered_by_payer: false }
  expect not is_allowed_from(landless, "bo", state => state.deals.put("d", bos_offer))
  expect not is_allowed_from(landless, "ann", state => state.deals.put("d", asking))

  expect not is_allowed_from(with_deal(bos_offer), "bo", state => state.plots.remove(bos_plot))
  expect is_allowed_from(with_deal(asking), "ann", state => state.plots.remove(empty_plot))
  for deal in [asking, accepted] {
    expect is_allowed_from(with_deal(deal), "bo", state => state.plots.remove(bos_plot))
  }
}

test "a deal ends with its last day" {
  days = each(1, 2)
  deal = Deal { ..accepted, terms: Terms { ..accepted.terms, days } }
  expect (days == 2) == is_allowed_from(with_deal(deal), "", state => {
    add_report(edit state, "bo", 2)
    play_calm_day(edit state)
  })
}

test "an owner's turbines and deals go with them" {
  expect not is_allowed("ann", state => state.owners.remove("ann"))
  expect not is_allowed_from(with_deal(accepted), "bo", state => state.owners.remove("bo"))
  expect is_allowed_from(with_deal(accepted), "bo", state => {
    state.owners.remove("bo")
    state.deals.remove("d")
  })
}

test "only the service plays days, one at a time" {
  expect is_allowed("", play_calm_day)
  expect not is_allowed("ann", play_calm_day)
  expect not is_allowed("ann", state => state.day += 1)
  expect not is_allowed("", state => state.day += each(-1, 2))
}

test "a report is written as its day is played, and never changes" {
  expect is_allowed("", state => {
    add_report(edit state, "ann", 2)
    state.day += 1
  })

  expect not is_allowed("", state => add_report(edit state, "ann", 2))
  expect not is_allowed("", state => {
    add_report(edit state, "ann", 3)
    play_calm_day(edit state)
  })

  expect not is_allowed("", state => {
    state.reports.put(("ann", 1), Private("ann", empty_report(9)))
    play_calm_day(edit state)
  })

  expect is_allowed("ann", state => {
    var tx = saved_state.fake_tx("ann", Moment.epoch())
    _ = state.remove_member(edit tx, "ann")
  })

  expect not is_allowed("bo", state => state.reports.remove(("ann", 1)))
  expect not is_allowed_with_account((state, id) => state.reports.remove((id, 1)))
}

test "everyone with a turbine or a running deal gets the day's report" {
  expect not is_allowed("", state => state.day += 1)
  expect is_allowed_from(with_deal(bos_offer), "", play_calm_day)

  longer = Deal { ..accepted, terms: Terms { ..accepted.terms, days: 2 } }
  expect not is_allowed_from(with_deal(longer), "", play_calm_day)
}

// Ends day 2 with a report for Ann whose `net_cents` is 6,924.
fn play_windy_day(edit state: State) {
  played = day.play(2, [Wind { from: :w, speed: 8 }], state.layout())
  play_calm_day(edit state)
  state.reports.put(("ann", 2), Private("ann", played["ann"]))
}

test "a day changes each balance by its report's net_cents" {
  (to_ann, to_bo) = (each(6_924, 0, 6_923, -6_924, 2 * 6_924), each(0, 1, 6_924))
  expect (to_ann == 6_924 and to_bo == 0) == is_allowed("", state => {
    play_windy_day(edit state)
    state.add_to_balance("ann", to_ann)
    state.add_to_balance("bo", to_bo)
  })
}

test "a report is for an owner, and is saved under their id" {
  (key, reader) = each(("cy", "cy"), ("bo", "ann"))
  expect not is_allowed("", state => {
    state.reports.put((key, 2), Private(reader, empty_report(2)))
    play_calm_day(edit state)
  })
}

test "a member only changes their balance by building" {
  expect not is_allowed("ann", state => state.add_to_balance("ann", each(1, -1, -300_000)))
  for cents in [0, 299_999, 300_001, -300_000] {
    expect not is_allowed("ann", state => build(edit state, anns_turbine, cents))
  }

  expect is_allowed("cy", state => state.owners.put("cy", Owner { name: "cy" }))
  expect not is_allowed("cy", state => state.owners.put("cy", Owner {
    name: "cy",
    balance_cents: 1,
  }))
}

test "a new turbine takes the next number, and never moves" {
  moved = Turbine { ..anns_turbine, spot: Spot { x: 4_401, y: 4_400 } }
  expect not is_allowed("ann", state => state.turbines.put(each(0, 1, 2), moved))
  expect not is_allowed("ann", state => state.turbines_built = 0)
  expect not is_allowed("ann", state => {
    build(edit state, anns_turbine)
    state.turbines.put(3, moved)
  })

  expect not is_allowed("ann", state => {
    build(edit state, anns_turbine)
    state.turbines.remove(2)
  })
}

// Like `is_allowed`, but for an owner who still has their account, as the example's owners don't.
fn is_allowed_with_account(make_edit: fn(edit State, Str)) -> Bool {
  var joining = saved_state.fake_tx("", Moment.epoch())
  id = members.add_account(edit joining, "dee", members.no_password(), database).id
  var before = example_state(), tx = saved_state.fake_tx(id, Moment.epoch())
  tx.members = joining.members
  before.owners.put(id, Owner { name: "dee" })
  add_report(edit before, id, 1)

  var after = copy before
  make_edit(edit after, id)
  saved_state.run_rules(before, after, edit tx)
  tx.broken_rule is none
}

test "an owner stays until their account is deleted" {
  expect is_allowed("bo", state => state.owners.remove("bo"))
  expect not is_allowed("bo", state => state.owners.put("bo", Owner { name: "ann" }))
  expect is_allowed_with_account((state, id) => state.plots.put(free_plot, id))
  expect not is_allowed_with_account((state, id) => state.owners.remove(id))
}

test "no two owners have the same name" {
  expect is_allowed("cy", state => state.owners.put("cy", Owner { name: "anna" }))
  expect not is_allowed("cy", state => state.owners.put("cy", Owner { name: "ann" }))
}

test "only a day's play changes someone else's balance" {
  in_debt = Owner { name: "ann", balance_cents: -1 }
  expect not is_allowed(each("bo", ""), state => state.owners.put("ann", in_debt))
}

test "a removed member's rows are deleted, and nobody else's are" {
  var state = example_state(), tx = saved_state.fake_tx("ann", Moment.epoch())
  for day in 2..=150 { add_report(edit state, "ann", day) }
  add_report(edit state, "bo", 1)
  expect state.remove_member(edit tx, "ann")
  expect not state.remove_member(edit tx, "ann")
  expect state.reports.all().keys() == [("bo", 1)]
  expect state.plots.all().keys() == [bos_plot] and state.owners.all().keys() == ["bo"]
  expect state.turbines.size() == 0
}
