// The tests that try every route, and find a new one by themselves. Those about one subject are in
// scenes/.
import server/access_test { Customer }
import server/request_search
import server/scenarios { anonymous, as_user, wait }
import server/two_worlds
import ./scenes/helpers {
  Terms, accept, ana_and_bo, build, claim_plot, drop_offer, give_up_plot, log_in, offer,
  owner_of_plot, show_deal, sign_up, take_down, third_neighbor, with_short_days, yawed,
}

// Creates one owner, who uses every route that the generated requests couldn't find a way into.
fn set_up_customer(name: Str) -> Customer {
  (owner, leaver) = (sign_up(name), as_user(name).with_login(log_in(name)))
  (home, spare, x) = if name == access_test.names[0] {
    ("F6", "F7", 4_400)
  } else {
    ("G6", "G7", 5_200)
  }

  for plot in [spare, home] { _ = claim_plot(owner, plot) }
  _ = give_up_plot(owner, spare)
  number = build(owner, x, 4_400).int_at("number")
  _ = owner.put("/turbines/{number}/settings", `{"settings":{"W":{"yaw":20},"E":{"power":50}}}`)
  _ = owner.put("/turbines/{number}/settings/NW", `{"yaw":-10}`)
  _ = take_down(owner, build(owner, x, 4_660).int_at("number"))

  partner = owner_of_plot("{name}-partner", if home == "F6" { "E6" } else { "H6" })
  _ = accept(owner, offer(partner, Terms { turbine: number }))
  _ = drop_offer(partner, offer(owner, Terms { turbine: number }, payer: "{name}-partner"))
  _ = offer(partner, Terms { turbine: number, setting: yawed(10), days: 1 })
  wait(1m)
  Customer {
    people: [owner, partner],
    leavers: [(leaver, leaver.new_request("POST", "/logout", ""))],
  }
}

const shared_routes: List<access_test.Exception> = [
  // Anyone can see the land, the turbines and the way that they're set.
  :shared("GET /plateau"),
  :shared("GET /map.svg"),
  :shared("GET /turbines"),
  :shared("POST /trials"),
  :shared("POST /appraisals"),
  :shared("GET /turbines/:number"),

  // A plot that one owner gave up is anyone's to claim.
  :shared_input("POST /plots", "plot"),

  // Anyone may make an offer for a neighbor's turbine, or ask a neighbor to pay.
  :shared_input("POST /deals", "turbine"),
  :shared_input("POST /deals", "payer"),

  // A report's numbers depend on the neighbors, and it names them.
  :shared_reply("GET /reports"),
  :shared_reply("GET /reports/:day"),
]

test "each route keeps owners apart" with scenarios {
  set_time_limit(5m)
  access_test.run(with_short_days, set_up_customer, shared_routes)
}

// This sends thousands of generated requests, and fails if one breaks a rule in `State.rules`,
// causes a panic or gets a 500.
test "no sequence of requests breaks a rule" (seed: request_search.Seed) with scenarios {
  request_search.run(with_short_days, seed, set_up_customer)
}

// The server without appraisals and the climate. `two_worlds` tries each value that it has seen in
// each input, and runs out of room on the climate's values or on a plan's inputs. The climate is a
// constant, and plans have tests of their own in scenes/privacy.tests.
fn serve_game_routes() {
  with saved_state.Store = saved_state_disk.open(database),
      settings.Given = settings.give(Calendar.from_settings()),
      settings.Given = settings.give(Admission.from_settings()) {
    serve("127.0.0.1", 8090, add_game_routes)
  }
}

fn with_game_routes(scene: fn()) {
  scenarios.run(() => {
    serve_game_routes() catch _ { return 1 }
    0
  }, scene)
}

// The promise isn't kept, since a payment would show in the balances, which are public.
test "an outsider can't tell that two owners have an offer or a deal" with scenarios {
  set_time_limit(120s)
  is_accepted = each(false, true)
  two_worlds.run(with_game_routes, worlds => {
    (ana, bo) = ana_and_bo()
    cy = third_neighbor()
    secret = worlds.secretly(owner: ana, outsiders: [cy, anonymous()], () => {
      offered = offer(bo)
      if is_accepted { accept(ana, offered) } else { offered }
    })

    for reply in [show_deal(cy, secret), drop_offer(cy, secret), accept(cy, secret)] {
      expect reply.status() == 404
    }

    // He bargains with both of them, even over the same promise.
    expect accept(cy, offer(ana, payer: "cy")).status() == 200
    expect accept(bo, offer(cy, Terms { turbine: 2, days: 1 })).status() == 200
    expect offer(bo, Terms { turbine: 3, days: 1 }).status() == 201
    worlds.also_get(["/deals?limit=1"])
  })
}
