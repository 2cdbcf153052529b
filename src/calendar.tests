import ./state { Owner }

test "a day waits while two owners from an older version share a name" {
  var state = State {}, tx = saved_state.fake_tx("", Moment.epoch())
  for id in ["departed", "newcomer"] { state.owners.put(id, Owner { name: "ana" }) }
  expect play_day(edit state, edit tx) fails error.Error { status: 409, .. }

  state.owners.remove("departed")
  play_day(edit state, edit tx)
  expect state.day == 2
}
