// These tests run the real server on a simulated network, disk and clock.
import json
import tasks
import server/access_test { Customer }
import server/request_search
import server/scenarios {
  Reply, TestClient, anonymous, as_user, day, kill, power_loss, start, wait,
}
import server/two_worlds

fn with_server(scenario: fn()) { scenarios.run(main, scenario) }

fn with_short_days(scenario: fn()) { scenarios.run(main, settings: ["DAY_LENGTH=1m"], scenario) }

fn sign_up(name: Str) -> TestClient {
  as_user(name).with_login(anonymous().post("/join", "name={name}&password={name}+password", :form))
}

fn log_in(name: Str) -> TestClient {
  as_user(name)
    .with_login(anonymous().post("/login", "name={name}&password={name}+password", :form))
}

fn claim_plot(owner: TestClient, plot: Str) -> Reply {
  owner.post("/plots", "\{\"plot\":\"{plot}\"}")
}

fn build(owner: TestClient, x: Int, y: Int) -> Reply {
  owner.post("/turbines", json.object().put("x", x).put("y", y).finish())
}

// Offers to have that turbine turn aside, by default in a northwest wind and for 5 euros an hour.
fn offer(
  by: TestClient,
  turbine: Int,
  days: Int = 1,
  payer: Str? = none,
  yaw: Int = 20,
  from: Str = "NW",
  cents_per_hour: Int = 500,
) -> Reply {
  terms = json.object()
    .put("turbine", turbine)
    .put("from", from)
    .object("setting", json.object().put("yaw", yaw))
    .put("cents_per_hour", cents_per_hour)
    .put("days", days)
  var body = json.object().object("terms", terms)
  if payer is some(name) { body = body.put("payer", name) }
  by.post("/deals", body.finish())
}

fn accept(by: TestClient, offered: Reply) -> Reply {
  by.post("/deals/{offered.text_at("id")}/accept", "")
}

fn balance(name: Str) -> Int {
  standings = json.parse(anonymous().get("/plateau").body)
  for standing in standings.at("standings").items() {
    if standing.at("owner").text() == name { return standing.at("balance_cents").int() }
  }

  panic("that owner isn't in the standings")
}

fn refusal(reply: Reply) -> (Int, Text) { (reply.status(), reply.text_at("error")) }

// Creates one owner, who uses every route that the generated requests couldn't find a way into.
fn set_up_customer(name: Str) -> Customer {
  (owner, leaver) = (sign_up(name), log_in(name))
  (home, spare, x) = if name == access_test.names[0] {
    ("F6", "F7", 4_400)
  } else {
    ("G6", "G7", 5_200)
  }

  for plot in [spare, home] { _ = claim_plot(owner, plot) }
  _ = owner.delete("/plots/{spare}")
  number = build(owner, x, 4_400).int_at("number")
  _ = owner.put("/turbines/{number}/settings", `{"settings":{"W":{"yaw":20},"E":{"power":50}}}`)
  _ = owner.put("/turbines/{number}/settings/NW", `{"yaw":-10}`)
  _ = owner.delete("/turbines/{build(owner, x, 4_660).int_at("number")}")

  partner = sign_up("{name}-partner")
  _ = claim_plot(partner, if home == "F6" { "E6" } else { "H6" })
  _ = accept(owner, offer(partner, number, days: 9))
  _ = partner.delete("/deals/{offer(owner, number, payer: "{name}-partner").text_at("id")}")
  _ = offer(partner, number, yaw: 10)
  wait(1m)
  Customer {
    people: [owner, partner],
    leavers: [(leaver, leaver.new_request("POST", "/logout", ""))],
  }
}

const shared_routes: List<access_test.Exception> = [
  // Anyone can see the land, the turbines and the way that they're set.
  :shared("GET /plateau"),
  :shared("GET /map.svg"),
  :shared("GET /turbines"),
  :shared("POST /trials"),
  :shared("POST /appraisals"),
  :shared("GET /turbines/:number"),

  // A plot that one owner gave up is anyone's to claim.
  :shared_input("POST /plots", "plot"),

  // Anyone may make an offer for a neighbor's turbine, or ask a neighbor to pay.
  :shared_input("POST /deals", "turbine"),
  :shared_input("POST /deals", "payer"),

  // A report's numbers depend on the neighbors, and it names them.
  :shared_reply("GET /reports"),
  :shared_reply("GET /reports/:day"),
]

test "each route keeps owners apart" with scenarios {
  set_time_limit(5m)
  access_test.run(with_short_days, set_up_customer, shared_routes)
}

// This sends thousands of generated requests, and fails if one breaks a rule in state.stet, causes
// a panic or gets a 500.
test "no sequence of requests breaks a rule" (seed: request_search.Seed) with scenarios {
  request_search.run(with_short_days, seed, set_up_customer)
}

// Ann's turbine 1 is 560 m northwest of Bo's turbine 2, and the first day's forecast is northwest.
fn neighbors() -> (TestClient, TestClient) {
  (ann, bo) = (sign_up("ann"), sign_up("bo"))
  expect claim_plot(ann, "F7").status() == 201 and claim_plot(bo, "G6").status() == 201
  expect build(ann, 4_600, 5_000).status() == 201 and build(bo, 5_000, 4_600).status() == 201
  (ann, bo)
}

// Cy is Ann's neighbor too, and his turbine is number 3.
fn third_neighbor() -> TestClient {
  cy = sign_up("cy")
  expect claim_plot(cy, "F6").status() == 201 and build(cy, 4_400, 4_400).status() == 201
  cy
}

// `two_worlds` tries each value that it has seen in each input, and runs out of room on the
// climate's values or on a plan's inputs. The climate is a constant, and plans have a test of their
// own below.
fn without_appraisals(scenario: fn()) {
  scenarios.run(() => {
    serve(has_appraisals: false) catch _ { return 1 }
    0
  }, scenario)
}

// The promise isn't kept, since a payment would show in the balances, which are public.
test "an outsider can't tell that two owners have an offer or a deal" with scenarios {
  set_time_limit(120s)
  is_accepted = each(false, true)
  two_worlds.run(without_appraisals, worlds => {
    (ann, bo) = neighbors()
    cy = third_neighbor()
    secret = worlds.secretly(owner: ann, outsiders: [cy, anonymous()], () => {
      offered = offer(bo, 1, days: 9)
      if is_accepted { accept(ann, offered) } else { offered }
    })

    path = "/deals/{secret.text_at("id")}"
    expect [cy.get(path), cy.delete(path), accept(cy, secret)].all(reply => reply.status() == 404)

    // He bargains with both of them, even over the same promise.
    expect accept(cy, offer(ann, 1, days: 9, payer: "cy")).status() == 200
    expect accept(bo, offer(cy, 2)).status() == 200
    expect offer(bo, 3).status() == 201
    worlds.also_get(["/deals?limit=1"])
  })
}

// This is too long a scene for `two_worlds`.
test "an outsider can't count an owner's deals by running into their limit" with scenarios {
  with_server(() => {
    (ann, bo) = neighbors()
    cy = third_neighbor()
    to_cy = offer(ann, 3)
    seen = cy.get("/deals").body
    for i in 0..100 { _ = accept(ann, nth_offer(bo, 1, i)) }
    expect cy.get("/deals").body == seen
    expect accept(cy, to_cy).status() == 200

    // Only she learns that she has no room for another.
    from_cy = offer(cy, 1)
    expect from_cy.status() == 201 and refusal(accept(ann, from_cy)) == (409, "too_many_deals")
  })
}

// Up to 120 offers, each for a different promise.
fn nth_offer(by: TestClient, turbine: Int, n: Int) -> Reply {
  offer(by, turbine, yaw: n % 60 - 30, from: if n < 60 { "NW" } else { "SE" })
}

// Ana's turbine 1 is northwest of Bo's turbine 2, and a little to one side.
fn ana_and_bo() -> (TestClient, TestClient) {
  (ana, bo) = (sign_up("ana"), sign_up("bo"))
  expect claim_plot(ana, "F7").status() == 201 and claim_plot(bo, "G6").status() == 201
  expect build(ana, 4_600, 5_000).status() == 201 and build(bo, 5_040, 4_620).status() == 201
  (ana, bo)
}

// Each part is one field of the plan, as JSON.
fn appraise(by: TestClient, parts: [Str]) -> Reply {
  by.post("/appraisals", "\{{parts.join(",")}}")
}

// A plan's field whose value is a list of these items.
fn field(name: Str, items: [Str]) -> Text { "\"{name}\":[{items.join(",")}]" }

const turn = `"changes":[{"turbine":1,"from":"NW","setting":{"yaw":20}}]`

const mix = field("winds", [
  `{"from":"NW","speed":8,"hours":10}`,
  `{"from":"NW","speed":12,"hours":2}`,
  `{"from":"NW","speed":16,"hours":3}`,
  `{"from":"NW","speed":2,"hours":5}`,
])

const turn_terms = `{"turbine":1,"from":"NW","setting":{"yaw":20},"cents_per_hour":1400,"days":30}`
const proposal = field("deals", [turn_terms])

// Bo offers those terms for real, and Ana sets her table to keep them.
fn offer_to_turn(ana: TestClient, bo: TestClient) -> Reply {
  expect ana.put("/turbines/1/settings/NW", `{"yaw":20}`).status() == 200
  bo.post("/deals", "\{\"terms\":{turn_terms}}")
}

fn both_sides(appraisal: Reply, name: Str) -> (Int, Int) {
  (appraisal.int_at("before.{name}"), appraisal.int_at("after.{name}"))
}

test "an outsider's appraisal is the same whether or not others have that deal" with scenarios {
  with_server(() => {
    (ana, bo) = ana_and_bo()
    (offered, cy) = (offer_to_turn(ana, bo), sign_up("cy"))
    first = appraise(cy, [mix, proposal])
    expect first.status() == 200 and both_sides(first, "pay_cents") == (0, 16_800)
    leaving_it_out = [mix, without([offered.text_at("id")])]
    refused = appraise(cy, leaving_it_out)
    expect accept(ana, offered).status() == 200
    expect appraise(cy, [mix, proposal]).body == first.body
    expect appraise(cy, leaving_it_out).body == refused.body
  })
}

// A deal for one of the three neighbors' turbines, or for one that isn't there.
type SomeTurbine = Int where 1 <= it <= 4
data SomeTerms { turbine: SomeTurbine, is_northwest: Bool, is_turned: Bool }
type FewTerms = List<SomeTerms> where it.size <= 4

fn SomeTerms.from(self) -> Str {
  if @is_northwest { "NW" } else { "SE" }
}

fn SomeTerms.offer(self, by: TestClient, days: Int) -> Reply {
  offer(by, @turbine, days, yaw: if @is_turned { 20 } else { 0 }, from: @from())
}

fn SomeTerms.json(self) -> Text {
  turn_terms
    .replace("20", if @is_turned { "20" } else { "0" })
    .replace("NW", @from())
    .replace(`:1,`, ":{@turbine},")
}

// `turbines` are these two owners'. Each offers to pay for the terms that name the other's, who
// accepts unless it's a repeat.
fn bargain(
  first: TestClient,
  second: TestClient,
  wanted: [SomeTerms],
  turbines: (Int, Int),
  days: Int = 1,
) {
  for terms in wanted {
    if terms.turbine == turbines.0 { _ = accept(first, terms.offer(second, days)) }
    if terms.turbine == turbines.1 { _ = accept(second, terms.offer(first, days)) }
  }
}

test "other people's deals make no difference to any appraisal or refusal" (
  own: FewTerms,
  hidden: FewTerms,
  proposed: FewTerms,
) with scenarios {
  with_server(() => {
    (ana, bo) = ana_and_bo()
    cy = third_neighbor()
    bargain(ana, cy, own, (1, 3))
    winds = field("winds", [`{"from":"NW","speed":8}`, `{"from":"SE","speed":9}`])
    plans = [proposed, hidden, own].map(wanted => {
      items = wanted.map(SomeTerms.json)
      field("deals", items)
    })

    seen = plans.map(deals => appraise(cy, [winds, turn, deals]).body)

    _ = offer(bo, 1)
    bargain(ana, bo, hidden, (1, 2))
    expect plans.map(deals => appraise(cy, [winds, turn, deals]).body) == seen
  })
}

// Each effect's owner, `gain_cents` and `net_gain_cents`, in order.
fn gains(appraisal: Reply) -> List<(Text, Int, Int)> {
  json.parse(appraisal.body).at("effects").items().map(each => {
    (each.at("owner").text(), each.at("gain_cents").int(), each.at("net_gain_cents").int())
  })
}

const turn_back = turn.replace("20", "0")

// Offers that price for turbine 1 to turn aside in a northwest wind.
fn bid(by: TestClient, cents: Int, days: Int = 30, yaw: Int = 20, payer: Str? = none) -> Reply {
  offered = offer(by, 1, days, payer, yaw, cents_per_hour: cents)
  expect offered.status() == 201
  offered
}

fn show(by: TestClient, offered: Reply) -> Reply { by.get("/deals/{offered.text_at("id")}") }

fn without(ids: [Text]) -> Text { "\"without_deals\":{json.encode(ids)}" }

const renewal = proposal.replace("1400", "1000")

test "a plan can leave out a running deal, to weigh what follows it" with scenarios {
  with_short_days(() => {
    (ana, bo) = ana_and_bo()
    expect ana.put("/turbines/1/settings/NW", `{"yaw":20}`).status() == 200
    deal = accept(ana, bid(bo, 1_400, days: 1))
    id = deal.text_at("id")
    expect gains(appraise(ana, [turn_back]))
      == [("ana", 1_053_465, -923_335), ("bo", -3_138_801, -1_162_001)]

    anas = appraise(ana, [turn_back, without([id])])
    expect anas.status() == 200 and both_sides(anas, "receive_cents") == (0, 0)
    expect gains(anas) == [("ana", 1_053_465, 1_053_465), ("bo", -3_138_801, -3_138_801)]
    expect appraise(ana, [turn_back, without([id, id])]).body == anas.body

    bos = appraise(bo, [renewal, without([id])])
    expect gains(bos) == [("ana", 0, 1_412_000), ("bo", 0, -1_412_000)]
    expect both_sides(bos, "pay_cents") == (0, 1_412_000)
    expect show(bo, deal).text_at("status") == "running"

    wait(1m)
    expect appraise(ana, [turn_back]).body == anas.body and appraise(bo, [renewal]).body == bos.body
  })
}

test "a plan can leave out up to 100 ids, each of the caller's own running deal" with scenarios {
  with_server(() => {
    (ana, bo) = ana_and_bo()
    running = accept(ana, offer_to_turn(ana, bo)).text_at("id")
    offered = bid(bo, 1_700, yaw: 25).text_at("id")
    unknown = appraise(bo, [without(["nonsense"])])
    expect refusal(unknown) == (409, "no_such_deal")
    for refused in [
      appraise(bo, [without([offered])]),
      appraise(bo, [without([running, ""])]),
      appraise(sign_up("cy"), [without([running])]),
    ] {
      expect refused.status() == 409 and refused.body == unknown.body
    }

    expect appraise(bo, [mix, without(List.filled(100, running))]).status() == 200
    expect appraise(bo, [mix, without(List.filled(101, running))]).status() == 400
    expect appraise(bo, [without([])]).body == appraise(bo, []).body
  })
}

fn running_ids(party: TestClient) -> List<Text> {
  page = json.parse(party.get("/deals").body)
  page.at("deals").items().filter_map(deal => {
    if deal.at("status").text() == "running" { deal.at("id").text() } else { none }
  })
}

test "leaving deals out gives the reply or refusal that comes once they've ended" (
  ending: FewTerms,
  lasting: FewTerms,
  proposed: FewTerms,
  is_removing: Bool,
) with scenarios {
  set_time_limit(120s)
  with_short_days(() => {
    (ana, bo) = ana_and_bo()
    cy = third_neighbor()
    bargain(ana, bo, ending, (1, 2))
    bargain(ana, cy, ending, (1, 3))
    left_out = without(running_ids(ana))
    bargain(ana, bo, lasting, (1, 2), days: 9)

    winds = field("winds", [`{"from":"NW","speed":8}`, `{"from":"SE","speed":9}`])
    change = if is_removing { `"remove":[1]` } else { turn }
    plans = [proposed, ending, lasting, []].map(wanted => {
      items = wanted.map(SomeTerms.json)
      field("deals", items)
    })

    foreseen = plans.map(deals => appraise(ana, [winds, change, deals, left_out]).body)
    wait(1m)
    expect plans.map(deals => appraise(ana, [winds, change, deals]).body) == foreseen
  })
}
