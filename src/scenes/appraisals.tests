// Appraising a plan over some winds, or over the climate.
import json
import tasks
import server/scenarios { anonymous, kill, start, wait }
import ./helpers {
  Change, Plan, Spell, Terms, agree_to_turn, ana_and_bo, appraise, balance, mix, next_day, refusal,
  stopped, take_down, time_left_today, turn, with_server, with_short_days,
}

test "anyone may see the climate, which stays the same" with scenarios {
  with_short_days(() => {
    year = anonymous().get("/climate")
    expect year.status() == 200 and year.body.starts_with(`{"winds":[{"from":"N",`)
    expect year.body.contains(`{"from":"NW","speed":8.45,"hours":244}`)
    hours = json.parse(year.body).at("winds").items().map(row => row.at("hours").int())
    expect hours.sum() == 8_760

    wait(2m)
    kill()
    start([])
    expect anonymous().get("/climate").body == year.body
  })
}

test "an appraisal shows who would gain and lose over some winds" with scenarios {
  with_server(() => {
    (_, bo) = ana_and_bo()
    bos = appraise(bo, Plan { winds: mix, changes: [turn] })
    expect bos.status() == 200 and bos.int_at("hours") == 20 and bos.int_at("effects.size") == 2
    expect bos.json_at("effects.0")
      == `{"owner":"bo","before_wh":19208732,"after_wh":23840490,"gain_cents":27790,"net_gain_cents":27790}`
    expect bos.json_at("effects.1")
      == `{"owner":"ana","before_wh":26540190,"after_wh":25192290,"gain_cents":-8088,"net_gain_cents":-8088}`
    expect bos.int_at("before.loss_wh") == 7_331_458 and bos.int_at("after.loss_wh") == 2_699_700
    expect bos.int_at("before.sales_cents") == 115_252
      and bos.int_at("after.sales_cents") == 143_042
    expect appraise(bo, Plan { winds: mix }).json_at("effects") == "[]"
    expect bo.get("/turbines/1").json_at("settings") == `{}`
  })
}

test "repeated winds add up, and the last change to a setting wins" with scenarios {
  with_server(() => {
    (_, bo) = ana_and_bo()
    changes = [Change { setting: stopped }, turn, Change { from: "W", setting: stopped }]
    repeated = appraise(bo, Plan { winds: List.filled(3, Spell { speed: 8 }), changes })
    expect repeated.int_at("hours") == 3 and repeated.int_at("effects.size") == 2
    expect repeated.body
      == appraise(bo, Plan { winds: [Spell { speed: 8, hours: 3 }], changes: [turn] }).body
  })
}

test "an empty plan is appraised over the climate, and has no effects" with scenarios {
  with_server(() => {
    (_, bo) = ana_and_bo()
    year = appraise(bo, Plan {})
    expect year.int_at("hours") == 8_760 and year.json_at("effects") == "[]"
    expect year.json_at("before") == year.json_at("after") and year.int_at("before.loss_wh") > 0
    expect bo.post("/appraisals", bo.get("/climate").body).body == year.body
  })
}

test "over a year, turning aside costs Ana a third of what it gains Bo" with scenarios {
  with_server(() => {
    (_, bo) = ana_and_bo()
    year = appraise(bo, Plan { changes: [turn], deals: [Terms {}] })
    for (path, about) in [
      ("deals.0.hours", 1_410),
      ("effects.0.gain_cents", 3_140_000),
      ("effects.1.gain_cents", -1_055_000),
    ] {
      expect (year.int_at(path) - about).abs() <= about.abs() / 20
    }
  })
}

test "a plan needs a caller, winds within the limits, and turbines that stand" with scenarios {
  with_server(() => {
    (_, bo) = ana_and_bo()
    expect appraise(anonymous(), Plan {}).status() == 401
    expect refusal(appraise(bo, Plan { changes: [Change { ..turn, turbine: 9 }] }))
      == (409, "no_such_turbine")

    longest = Spell { speed: 40, hours: 8_760 }
    expect appraise(bo, Plan { winds: List.filled(500, longest) }).int_at("hours") == 4_380_000
    for plan in [
      Plan { winds: [] },
      Plan { winds: List.filled(501, longest) },
      Plan { winds: [Spell { ..longest, hours: 0 }] },
      Plan { winds: [Spell { ..longest, hours: 8_761 }] },
      Plan { winds: [Spell { ..longest, speed: 40.01 }] },
    ] {
      expect appraise(bo, plan).status() == 400
    }
  })
}

test "an appraisal of a day's weather agrees with that day's report" with scenarios {
  with_short_days(() => {
    (ana, bo) = ana_and_bo()
    _ = agree_to_turn(ana, bo)
    wait(1m)
    expect bo.get("/reports/1").int_at("summary.to_pay.0.cents") > 0
    for (owner, payments) in [(ana, "to_receive"), (bo, "to_pay")] {
      report = owner.get("/reports/1")
      appraised = owner.post("/appraisals", "\{\"winds\":{report.json_at("weather")}}")
      expect appraised.json_at("before") == appraised.json_at("after")
      for name in ["output_wh", "loss_wh", "sales_cents", "net_cents"] {
        expect appraised.int_at("before.{name}") == report.int_at("summary.{name}")
      }

      cents = report.int_at("summary.{payments}.0.cents")
      expect (appraised.int_at("before.receive_cents"), appraised.int_at("before.pay_cents"))
        == if payments == "to_pay" { (0, cents) } else { (cents, 0) }
    }
  })
}

test "an appraisal that races a removal and a day sees the plateau before or after" with scenarios {
  with_short_days(() => {
    (ana, bo) = ana_and_bo()
    _ = agree_to_turn(ana, bo)
    with_her = appraise(bo, Plan { winds: mix }).body
    wait(time_left_today() - 5ms)
    (during, removal) = simulate(only: [], () => {
      tasks.all(() => appraise(bo, Plan { winds: mix }).body, () => take_down(ana, 1).status())
    })

    without_her = appraise(bo, Plan { winds: mix }).body
    expect removal == 204 and with_her != without_her
    expect during == with_her or during == without_her

    wait(10s)
    expect next_day() == 2
    expect balance("bo") == bo.get("/reports/1").int_at("summary.net_cents") - 300_000
  })
}
