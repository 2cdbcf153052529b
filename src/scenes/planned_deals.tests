// How an appraisal counts running and proposed deals, and each owner's net gain.
import server/scenarios
import ./helpers {
  Change, Plan, Setting, Terms, accept, agree_to_turn, ana_and_bo, appraise, both_sides, gains,
  give_up_plot, mix, offer, owner_of_plot, refusal, set_yaw, sign_up, third_neighbor, turn,
  turn_back, with_server, yawed,
}

const paid_turn = Plan { winds: mix, changes: [turn], deals: [Terms {}] }

// The caller's own totals

test "a proposed deal pays for the hours when the plan keeps its promise" with scenarios {
  with_server(() => {
    (ana, bo) = ana_and_bo()
    (anas, bos) = (appraise(ana, paid_turn), appraise(bo, paid_turn))
    expect bos.json_at("deals") == `[{"hours":12,"cents":16800}]`
    expect both_sides(bos, "pay_cents") == (0, 16_800)
      and both_sides(bos, "receive_cents") == (0, 0)
    expect both_sides(bos, "net_cents") == (115_252, 126_242)
    expect both_sides(anas, "net_cents") == (159_241, 167_953)
    expect appraise(bo, Plan { winds: mix, deals: [Terms {}] }).json_at("deals")
      == `[{"hours":0,"cents":0}]`
    expect bo.get("/deals").int_at("deals.size") == 0
  })
}

test "a running deal counts on both sides of an appraisal, and an offer on neither" with scenarios {
  with_server(() => {
    (ana, bo) = ana_and_bo()
    set_yaw(ana, 20)
    offered = offer(bo)
    expect both_sides(appraise(ana, Plan { winds: mix }), "receive_cents") == (0, 0)
    expect both_sides(appraise(bo, Plan { winds: mix, deals: [Terms {}] }), "pay_cents")
      == (0, 16_800)

    _ = accept(ana, offered)
    expect both_sides(appraise(ana, Plan { winds: mix }), "receive_cents") == (16_800, 16_800)
    expect both_sides(appraise(bo, Plan { winds: mix }), "pay_cents") == (16_800, 16_800)
    expect both_sides(appraise(ana, Plan { winds: mix, changes: [turn_back] }), "receive_cents")
      == (16_800, 0)
  })
}

test "a plan may be paid twice for one promise, but can't pay twice" with scenarios {
  with_server(() => {
    (ana, bo) = ana_and_bo()
    twice = Plan { winds: mix, deals: [Terms {}, Terms { cents_per_hour: 5, days: 1 }] }
    expect refusal(appraise(bo, twice)) == (409, "already_paid_for")

    _ = agree_to_turn(ana, bo)
    expect refusal(appraise(bo, Plan { winds: mix, deals: [Terms { cents_per_hour: 5 }] }))
      == (409, "already_paid_for")
    expect appraise(ana, twice).int_at("after.receive_cents") == 2 * 16_800 + 12 * 5

    _ = third_neighbor()
    for other_promise in [
      Terms { turbine: 3 },
      Terms { from: "W" },
      Terms { setting: yawed(21) },
      Terms { setting: Setting { yaw: 20, power: 99 } },
    ] {
      expect appraise(bo, Plan { winds: mix, deals: [other_promise] }).status() == 200
    }
  })
}

test "a plan may propose 100 deals, for turbines that stand" with scenarios {
  with_server(() => {
    (ana, _) = ana_and_bo()
    most = appraise(ana, Plan { winds: mix, deals: List.filled(100, Terms {}) })
    expect most.int_at("deals.size") == 100
    expect appraise(ana, Plan { winds: mix, deals: List.filled(101, Terms {}) }).status() == 400
    expect refusal(appraise(ana, Plan { deals: [Terms { turbine: 9 }] }))
      == (409, "no_such_turbine")
  })
}

// Each owner's net gain

test "a proposed deal moves its price from the caller's net gain to the neighbor's" with scenarios {
  with_server(() => {
    (_, bo) = ana_and_bo()
    expect gains(appraise(bo, paid_turn)) == [("bo", 27_790, 10_990), ("ana", -8_088, 8_712)]
    expect gains(appraise(bo, Plan { ..paid_turn, deals: [Terms { cents_per_hour: 674 }] }))
      == [("bo", 27_790, 19_702), ("ana", -8_088, 0)]
    expect gains(appraise(bo, Plan { winds: mix, changes: [turn] }))
      == [("bo", 27_790, 27_790), ("ana", -8_088, -8_088)]
    expect gains(appraise(bo, Plan { winds: mix, deals: [Terms {}] })) == []
  })
}

test "a proposed deal for the caller's own turbine is taken from nobody" with scenarios {
  with_server(() => {
    (ana, _) = ana_and_bo()
    expect gains(appraise(ana, paid_turn)) == [("bo", 27_790, 27_790), ("ana", -8_088, 8_712)]
  })
}

test "a caller with no land is listed for what they'd pay" with scenarios {
  with_server(() => {
    _ = ana_and_bo()
    cys = appraise(sign_up("cy"), paid_turn)
    expect gains(cys) == [("bo", 27_790, 27_790), ("cy", 0, -16_800), ("ana", -8_088, 8_712)]
    expect cys.int_at("effects.1.before_wh") == 0 and cys.int_at("effects.1.after_wh") == 0
  })
}

test "a deal lists both its parties, even if no output changes" with scenarios {
  with_server(() => {
    (ana, bo) = ana_and_bo()
    set_yaw(ana, 20)
    bos = appraise(bo, Plan { winds: mix, deals: [Terms {}] })
    expect gains(bos) == [("ana", 0, 16_800), ("bo", 0, -16_800)]
    for at, wh in [25_192_290, 23_840_490] {
      expect bos.int_at("effects.{at}.before_wh") == wh
        and bos.int_at("effects.{at}.after_wh") == wh
    }
  })
}

test "net gains count a running deal on both sides, and an offer on neither" with scenarios {
  with_server(() => {
    (ana, bo) = ana_and_bo()
    set_yaw(ana, 20)
    offered = offer(bo)
    expect gains(appraise(bo, Plan { winds: mix, changes: [turn_back] }))
      == [("ana", 8_088, 8_088), ("bo", -27_790, -27_790)]

    expect accept(ana, offered).status() == 200
    expect gains(appraise(bo, Plan { winds: mix, changes: [turn_back] }))
      == [("ana", 8_088, -8_712), ("bo", -27_790, -10_990)]
    expect gains(appraise(bo, Plan { winds: mix })) == []
  })
}

test "a new promise is weighed against the one that's already paid for" with scenarios {
  with_server(() => {
    (ana, bo) = ana_and_bo()
    _ = agree_to_turn(ana, bo)
    further = Plan {
      winds: mix,
      changes: [Change { setting: yawed(25) }],
      deals: [Terms { setting: yawed(25), cents_per_hour: 1_700 }],
    }

    expect gains(appraise(bo, further)) == [("bo", 4_010, 410), ("ana", -4_251, -651)]
  })
}

test "removing a turbine saves its deal's payer what they paid" with scenarios {
  with_server(() => {
    (ana, bo) = ana_and_bo()
    _ = agree_to_turn(ana, bo)
    expect gains(appraise(ana, Plan { winds: mix, remove: [1] }))
      == [("bo", 16_199, 32_999), ("ana", -151_153, -167_953)]
  })
}

test "a payer who has given up their land is listed, but only for a party" with scenarios {
  with_server(() => {
    (ana, bo) = ana_and_bo()
    cy = owner_of_plot("cy", "E5")
    _ = agree_to_turn(ana, cy)
    expect give_up_plot(cy, "E5").status() == 204
    expect gains(appraise(ana, Plan { winds: mix, changes: [turn_back] }))
      == [("ana", 8_088, -8_712), ("cy", 0, 16_800), ("bo", -27_790, -27_790)]

    // Bo mustn't learn that Cy pays Ana.
    expect gains(appraise(bo, Plan { winds: mix, changes: [turn_back] }))
      == [("ana", 8_088, 8_088), ("bo", -27_790, -27_790)]
  })
}
