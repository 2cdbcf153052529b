// Trying out settings for an hour.
import json { Json }
import server/scenarios { Reply, TestClient }
import ./helpers { Setting, agree_to_turn, ana_and_bo, refusal, stopped, with_server }

data TrialChange is Json { turbine: Int = 1, setting: Setting }

const stop = TrialChange { setting: stopped }

// The wind blows at 8 m/s.
fn try_out(by: TestClient, changes: [TrialChange], from: Str = "NW") -> Reply {
  wind = json.object().put("from", from).put("speed", 8)
  by.post("/trials", json.object().object("wind", wind).put("changes", changes).finish())
}

test "a trial shows who would gain and lose, and changes nothing" with scenarios {
  with_server(() => {
    (_, bo) = ana_and_bo()
    trial = try_out(bo, [stop])
    expect trial.text_at("effects.0.owner") == "bo"
      and trial.int_at("effects.0.after_wh") == 1_154_019
    expect trial.json_at("effects.1")
      == `{"owner":"ana","before_wh":1154019,"after_wh":0,"gain_cents":-6924}`
    expect trial.int_at("gain_cents") == trial.int_at("effects.0.gain_cents") - 6_924

    expect try_out(bo, [stop], from: "SW").int_at("effects.size") == 1
    expect refusal(try_out(bo, [TrialChange { ..stop, turbine: 9 }])) == (409, "no_such_turbine")
    expect bo.get("/turbines/1").json_at("settings") == `{}`
  })
}

test "a trial's effects are of sales alone, even while a deal is running" with scenarios {
  with_server(() => {
    (ana, bo) = ana_and_bo()
    _ = agree_to_turn(ana, bo)
    expect try_out(bo, [stop]).json_at("effects.1")
      == `{"owner":"ana","before_wh":1019229,"after_wh":0,"gain_cents":-6115}`
  })
}
