// These tests run the real server on a simulated network, disk and clock.
import tasks
import server/access_test { Customer }
import server/request_search
import server/scenarios { Reply, TestClient, anonymous, as_user, day, kill, start, wait }

fn with_server(scenario: fn()) { scenarios.run(main, scenario) }

fn sign_up(name: Str) -> TestClient {
  as_user(name).with_login(anonymous().post("/join", "name={name}&password={name}+password", :form))
}

fn claim_plot(owner: TestClient, plot: Str) -> Reply {
  owner.post("/plots", "\{\"plot\":\"{plot}\"}")
}

fn refusal(reply: Reply) -> (Int, Text) { (reply.status(), reply.text_at("error")) }

// Creates one owner, who uses every route that the generated requests couldn't find a way into.
fn set_up_customer(name: Str) -> Customer {
  owner = sign_up(name)
  (home, spare) = if name == access_test.names[0] { ("F6", "F7") } else { ("G6", "G7") }
  for plot in [spare, home] { _ = claim_plot(owner, plot) }
  _ = owner.delete("/plots/{spare}")
  Customer { people: [owner] }
}

test "each route keeps owners apart" with scenarios {
  set_time_limit(5m)
  access_test.run(with_server, set_up_customer, [:shared_reply("GET /plateau")])
}

// This sends thousands of generated requests, and fails if one breaks a rule in state.stet, causes
// a panic or gets a 500.
test "no sequence of requests breaks a rule" (seed: request_search.Seed) with scenarios {
  request_search.run(with_server, seed, set_up_customer)
}

test "an old session needs the password to delete the account" with scenarios {
  with_server(() => {
    ann = sign_up("ann")
    wait(day)
    expect ann.delete("/me").status() == 403
    expect ann.call("DELETE", "/me", `{"password":"ann password"}`).status() == 204
  })
}

test "an owner claims up to three free, open plots, and keeps them through a crash" with scenarios {
  with_server(() => {
    (ann, bo) = (sign_up("ann"), sign_up("bo"))
    expect refusal(claim_plot(ann, "A1")) == (409, "not_open")
    expect claim_plot(ann, "Z9").status() == 400
    for plot in ["E5", "F6", "H8"] { expect claim_plot(ann, plot).status() == 201 }
    expect refusal(claim_plot(ann, "G6")) == (409, "too_many_plots")

    kill()
    start([])
    expect refusal(claim_plot(bo, "F6")) == (409, "plot_taken")
  })
}

test "when two owners claim one plot at once, only one gets it" with scenarios {
  with_server(() => {
    owners = [sign_up("ann"), sign_up("bo")]
    statuses =
      simulate(only: [], () => tasks.map_index(2, i => claim_plot(owners[i], "F6").status()))
    expect statuses.has(201) and statuses.has(409)
  })
}

test "a plot is free again once its owner gives it up or leaves" with scenarios {
  with_server(() => {
    (ann, bo) = (sign_up("ann"), sign_up("bo"))
    for plot in ["F6", "G6"] { _ = claim_plot(ann, plot) }
    plateau = anonymous().get("/plateau")
    expect plateau.json_at("standings") == `[{"owner":"ann","balance_cents":0,"plots":["F6","G6"]}]`
    expect plateau.int_at("open_plots.size") == 14

    expect refusal(bo.delete("/plots/F6")) == (403, "not_your_plot")
    expect ann.delete("/plots/F6").status() == 204
    expect claim_plot(bo, "F6").status() == 201

    expect ann.delete("/me").status() == 204
    wait(1m)
    expect claim_plot(bo, "G6").status() == 201
    expect anonymous().get("/plateau").int_at("standings.size") == 1
  })
}
