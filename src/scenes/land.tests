// Claiming and giving up land, building and setting turbines, and the standings.
import tasks
import server/scenarios { anonymous, kill, start, wait }
import ./helpers {
  ana_and_bo, balance, build, claim_plot, delete_account, give_up_everything, give_up_plot,
  owner_of_plot, refusal, sign_up, standings, take_down, with_server,
}

test "an owner claims up to three free, open plots, and keeps them through a crash" with scenarios {
  with_server(() => {
    (ana, bo) = (sign_up("ana"), sign_up("bo"))
    expect refusal(claim_plot(ana, "A1")) == (409, "not_open")
    expect claim_plot(ana, "Z9").status() == 400
    for plot in ["E5", "F6", "H8"] { expect claim_plot(ana, plot).status() == 201 }
    expect refusal(claim_plot(ana, "G6")) == (409, "too_many_plots")

    kill()
    start([])
    expect refusal(claim_plot(bo, "F6")) == (409, "plot_taken")
  })
}

test "when two owners claim one plot at once, only one gets it" with scenarios {
  with_server(() => {
    owners = [sign_up("ana"), sign_up("bo")]
    statuses =
      simulate(only: [], () => tasks.map_index(2, i => claim_plot(owners[i], "F6").status()))
    expect statuses.has(201) and statuses.has(409)
  })
}

test "a plot is free again once its owner gives it up or leaves" with scenarios {
  with_server(() => {
    (ana, bo) = (sign_up("ana"), sign_up("bo"))
    for plot in ["F6", "G6"] { _ = claim_plot(ana, plot) }
    plateau = anonymous().get("/plateau")
    expect plateau.json_at("standings") == `[{"owner":"ana","balance_cents":0,"plots":["F6","G6"]}]`
    expect plateau.int_at("open_plots.size") == 14

    expect refusal(give_up_plot(bo, "F6")) == (403, "not_your_plot")
    expect give_up_plot(ana, "F6").status() == 204
    expect claim_plot(bo, "F6").status() == 201

    expect delete_account(ana).status() == 204
    wait(1m)
    expect claim_plot(bo, "G6").status() == 201
    expect anonymous().get("/plateau").int_at("standings.size") == 1
  })
}

test "an owner pays to build on their own land, and may take a turbine down" with scenarios {
  with_server(() => {
    (ana, bo) = (sign_up("ana"), sign_up("bo"))
    _ = claim_plot(ana, "F6")
    expect refusal(build(bo, 4_400, 4_400)) == (403, "not_your_plot")
    expect refusal(build(ana, 4_010, 4_400)) == (409, "too_near_edge")
    expect build(ana, 9_600, 4_400).status() == 400
    expect build(ana, 4_400, 4_400).int_at("number") == 1
    expect refusal(build(ana, 4_500, 4_400)) == (409, "too_near_turbine")
    expect balance("ana") == -300_000
    expect anonymous().get("/turbines").json_at("turbines")
      == `[{"number":1,"owner":"ana","plot":"F6","x":4400,"y":4400,"settings":{}}]`

    expect refusal(give_up_plot(ana, "F6")) == (409, "plot_in_use")
    expect refusal(take_down(bo, 1)) == (403, "not_your_turbine")
    expect take_down(ana, 1).status() == 204
    expect ana.get("/turbines/1").status() == 404
    expect build(ana, 4_400, 4_400).int_at("number") == 2
  })
}

test "a turbine can't be built with a table, as a planned one can" with scenarios {
  with_server(() => {
    (_, bo) = ana_and_bo()
    expect refusal(bo.post("/turbines", `{"x":5400,"y":4200,"settings":{}}`))
      == (400, "unknown_name")
    expect bo.get("/turbines").int_at("turbines.size") == 2 and balance("bo") == -300_000
  })
}

test "an owner sets a turbine's whole table, or one direction of it" with scenarios {
  with_server(() => {
    (ana, bo) = (sign_up("ana"), sign_up("bo"))
    _ = claim_plot(ana, "F6")
    _ = build(ana, 4_400, 4_400)
    expect ana.put("/turbines/1/settings", `{"settings":{"W":{"yaw":20}}}`).status() == 200
    expect ana.put("/turbines/1/settings/NNE", `{"power":0}`).status() == 200
    expect bo.get("/turbines/1").json_at("settings")
      == `{"W":{"yaw":20,"power":100},"NNE":{"yaw":0,"power":0}}`

    expect bo.put("/turbines/1/settings/W", `{"yaw":5}`).status() == 403
    expect bo.put("/turbines/1/settings", `{"settings":{}}`).status() == 403
    expect ana.put("/turbines/1/settings/W", `{"yaw":31}`).status() == 400
    expect ana.put("/turbines/1/settings", `{"settings":{"UP":{}}}`).status() == 400
    expect ana.put("/turbines/1/settings", `{"settings":{}}`).json_at("settings") == `{}`
  })
}

test "an owner with no land stays in the standings unless their balance is 0" with scenarios {
  with_server(() => {
    (_, bo) = ana_and_bo()
    give_up_everything(bo)
    expect give_up_plot(owner_of_plot("cy", "E5"), "E5").status() == 204
    anas = `{"owner":"ana","balance_cents":-300000,"plots":["F7"]}`
    bos = `{"owner":"bo","balance_cents":-300000,"plots":[]}`
    expect standings() == "[{anas},{bos}]"

    expect delete_account(bo).status() == 204
    wait(1m)
    expect standings() == "[{anas}]"
  })
}
