// Trying out settings for an hour.
import json { Json }
import server/scenarios { Reply, TestClient }
import ./helpers {
  Change, Plan, Setting, Spell, agree_to_turn, ana_and_bo, appraise, build, claim_plot, gains,
  refusal, sign_up, stopped, turn, with_server, yawed,
}

data TrialChange is Json { turbine: Int = 1, setting: Setting }

const stop = TrialChange { setting: stopped }

// The wind blows at 8 m/s.
fn try_out(by: TestClient, changes: [TrialChange], from: Str = "NW") -> Reply {
  wind = json.object().put("from", from).put("speed", 8)
  by.post("/trials", json.object().object("wind", wind).put("changes", changes).finish())
}

test "a trial shows who would gain and lose, and changes nothing" with scenarios {
  with_server(() => {
    (_, bo) = ana_and_bo()
    trial = try_out(bo, [stop])
    expect trial.text_at("effects.0.owner") == "bo"
      and trial.int_at("effects.0.after_wh") == 1_154_019
    expect trial.json_at("effects.1")
      == `{"owner":"ana","before_wh":1154019,"after_wh":0,"gain_cents":-6924}`
    expect trial.int_at("gain_cents") == trial.int_at("effects.0.gain_cents") - 6_924

    expect try_out(bo, [stop], from: "SW").int_at("effects.size") == 1
    expect refusal(try_out(bo, [TrialChange { ..stop, turbine: 9 }])) == (409, "no_such_turbine")
    expect bo.get("/turbines/1").json_at("settings") == `{}`
  })
}

test "a trial needs a list of changes, in which the last for a turbine wins" with scenarios {
  with_server(() => {
    (_, bo) = ana_and_bo()
    expect try_out(bo, []).body == `{"gain_cents":0,"effects":[]}`
    expect bo.post("/trials", `{"wind":{"from":"NW","speed":8}}`).status() == 400

    bos = `{"owner":"bo","before_wh":526848,"after_wh":884049,"gain_cents":2143}`
    anas = `{"owner":"ana","before_wh":1154019,"after_wh":1019229,"gain_cents":-809}`
    trial = try_out(bo, [stop, TrialChange { setting: yawed(20) }])
    expect trial.int_at("gain_cents") == 1_334 and trial.json_at("effects") == "[{bos},{anas}]"
  })
}

test "a trial lists equal gains by turbine, and an appraisal by name" with scenarios {
  with_server(() => {
    (abe, max, zoe) = (sign_up("abe"), sign_up("max"), sign_up("zoe"))
    for (owner, plot, y) in [(zoe, "F5", 3_600), (abe, "F6", 4_400), (max, "F7", 5_200)] {
      expect claim_plot(owner, plot).status() == 201 and build(owner, 4_400, y).status() == 201
    }

    trial = try_out(abe, [1, 2, 3].map(turbine => TrialChange { ..stop, turbine }), from: "W")
    expect trial.int_at("gain_cents") == -20_772 and trial.int_at("effects.size") == 3
    for at, name in ["zoe", "abe", "max"] {
      expect trial.text_at("effects.{at}.owner") == name
        and trial.int_at("effects.{at}.gain_cents") == -6_924
    }

    plan = Plan {
      winds: [Spell { from: "W", speed: 8 }],
      changes: [1, 2, 3].map(turbine => Change { turbine, from: "W", setting: stopped }),
    }

    expect gains(appraise(abe, plan))
      == [("abe", -6_924, -6_924), ("max", -6_924, -6_924), ("zoe", -6_924, -6_924)]
  })
}

test "a trial's effects are of sales alone, even while a deal is running" with scenarios {
  with_server(() => {
    (ana, bo) = ana_and_bo()
    _ = agree_to_turn(ana, bo)
    expect try_out(bo, [stop]).json_at("effects.1")
      == `{"owner":"ana","before_wh":1019229,"after_wh":0,"gain_cents":-6115}`
  })
}

test "a trial's change can't name a direction, and a plan's has to" with scenarios {
  with_server(() => {
    (_, bo) = ana_and_bo()
    wind = json.object().put("from", "NW").put("speed", 8)
    trial = json.object().object("wind", wind).put("changes", [turn])
    expect refusal(bo.post("/trials", trial.finish())) == (400, "unknown_name")

    plan = json.object().put("changes", [TrialChange { setting: yawed(20) }])
    expect refusal(bo.post("/appraisals", plan.finish())) == (400, "bad_request")
  })
}
