// What the scenes share. A scene runs the real server on a simulated network, disk and clock.
//
// A helper that's named for one request, such as `offer`, leaves the test to check its reply. The
// records here aren't the server's own, so they check its field names and can hold bad values.
import json { Json }
import time
import server/scenarios { Reply, TestClient, anonymous, as_user }
import ../main

pub fn with_server(scene: fn()) { scenarios.run(main.main, scene) }

pub fn with_short_days(scene: fn()) { scenarios.run(main.main, settings: ["DAY_LENGTH=1m"], scene) }

pub const code_a = "cierzo-0000-0000-aaaa"
pub const code_b = "cierzo-0000-0000-bbbb"

pub fn with_invitations(scene: fn()) {
  scenarios.run(main.main, settings: ["INVITATIONS={code_a},{code_b}"], scene)
}

pub fn refusal(reply: Reply) -> (Int, Text) { (reply.status(), reply.text_at("error")) }

// Accounts

pub fn password_of(name: Str) -> Text { "{name} password" }

pub fn join(name: Str, invitation: Str? = none, password: Str? = none) -> Reply {
  var body = json.object().put("name", name).put("password", password else password_of(name))
  if invitation is some(code) { body = body.put("invitation", code) }
  anonymous().post("/join", body.finish())
}

pub fn sign_up(name: Str, invitation: Str? = none) -> TestClient {
  reply = join(name, invitation)
  expect reply.status() == 200
  as_user(name).with_login(reply)
}

pub fn log_in(name: Str, spelled_as: Str? = none) -> Reply {
  body = json.object().put("name", spelled_as else name).put("password", password_of(name))
  anonymous().post("/login", body.finish())
}

pub fn can_log_in(name: Str) -> Bool {
  status = log_in(name).status()
  expect status is 200 | 401
  status == 200
}

pub fn delete_account(owner: TestClient, password: Str? = none) -> Reply {
  sent = password else return owner.delete("/me")
  owner.call("DELETE", "/me", json.object().put("password", sent).finish())
}

// Land and turbines

pub fn claim_plot(owner: TestClient, plot: Str) -> Reply {
  owner.post("/plots", json.object().put("plot", plot).finish())
}

pub fn give_up_plot(owner: TestClient, plot: Str) -> Reply { owner.delete("/plots/{plot}") }

pub fn build(owner: TestClient, x: Int, y: Int) -> Reply {
  owner.post("/turbines", json.object().put("x", x).put("y", y).finish())
}

pub fn take_down(owner: TestClient, turbine: Int) -> Reply { owner.delete("/turbines/{turbine}") }

pub data Setting is Json { yaw: Int? = none, power: Int? = none }

pub const stopped = Setting { power: 0 }

pub fn yawed(degrees: Int) -> Setting { Setting { yaw: degrees } }

// Sets one row of turbine 1, which is Ana's.
pub fn set_yaw(ana: TestClient, degrees: Int, from: Str = "NW") {
  expect ana.put("/turbines/1/settings/{from}", json.encode(yawed(degrees))).status() == 200
}

// Days and money

pub fn next_day() -> Int { anonymous().get("/plateau").int_at("day") }

pub fn time_left_today() -> Duration {
  ends_at = time.parse(anonymous().get("/plateau").text_at("ends_at")) else panic("that's a time")
  ends_at - Clock.now()
}

pub fn standings() -> Text { anonymous().get("/plateau").json_at("standings") }

pub fn balance(name: Str) -> Int {
  plateau = json.parse(anonymous().get("/plateau").body)
  for standing in plateau.at("standings").items() {
    if standing.at("owner").text() == name { return standing.at("balance_cents").int() }
  }

  panic("that owner isn't in the standings")
}

// Offers and deals

// By default, Ana's turbine is to turn aside in a northwest wind.
pub data Terms is Json {
  turbine: Int = 1,
  from: Text = "NW",
  setting: Setting = Setting { yaw: 20 },
  cents_per_hour: Int = 1_400,
  days: Int = 30,
}

// There are 120 of these for each turbine, and each is a different promise.
pub fn nth_terms(n: Int, turbine: Int = 1) -> Terms {
  Terms { turbine, from: if n < 60 { "NW" } else { "SE" }, setting: yawed(n % 60 - 30) }
}

data Offer is Json { terms: Terms, payer: Text? }

pub fn offer(by: TestClient, terms: Terms = Terms {}, payer: Str? = none) -> Reply {
  by.post("/deals", json.encode(Offer { terms, payer }))
}

fn deal_path(offered: Reply) -> Text { "/deals/{offered.text_at("id")}" }

pub fn show_deal(by: TestClient, offered: Reply) -> Reply { by.get(deal_path(offered)) }

pub fn accept(by: TestClient, offered: Reply) -> Reply {
  by.post("{deal_path(offered)}/accept", "")
}

pub fn drop_offer(by: TestClient, offered: Reply) -> Reply { by.delete(deal_path(offered)) }

// Ana agrees to the default terms, and sets her table to keep the promise. Returns the deal.
pub fn agree_to_turn(ana: TestClient, payer: TestClient, days: Int = 30) -> Reply {
  set_yaw(ana, 20)
  deal = accept(ana, offer(payer, Terms { days }))
  expect deal.status() == 200
  deal
}

// Appraisals

pub data Spell is Json { from: Text = "NW", speed: F64, hours: Int? = none }
pub data Site is Json { x: Int, y: Int, settings: Map<Text, Setting>? = none }
pub data Change is Json { turbine: Int = 1, from: Text = "NW", setting: Setting }

// A field that's none isn't sent.
pub data Plan is Json {
  winds: List<Spell>? = none,
  without_deals: List<Text>? = none,
  remove: List<Int>? = none,
  build: List<Site>? = none,
  changes: List<Change>? = none,
  deals: List<Terms>? = none,
}

pub fn appraise(by: TestClient, plan: Plan) -> Reply { by.post("/appraisals", json.encode(plan)) }

// Ana can turn aside for 12 of these 20 hours. The rest are a gale and a calm.
pub const mix: List<Spell> = [
  Spell { speed: 8, hours: 10 },
  Spell { speed: 12, hours: 2 },
  Spell { speed: 16, hours: 3 },
  Spell { speed: 2, hours: 5 },
]

// These keep and break the promise in the default terms.
pub const turn = Change { setting: yawed(20) }
pub const turn_back = Change { setting: yawed(0) }

// One of the caller's totals, without the plan and with it.
pub fn both_sides(appraisal: Reply, name: Str) -> (Int, Int) {
  (appraisal.int_at("before.{name}"), appraisal.int_at("after.{name}"))
}

// Each effect's owner, `gain_cents` and `net_gain_cents`, in order.
pub fn gains(appraisal: Reply) -> List<(Text, Int, Int)> {
  json.parse(appraisal.body).at("effects").items().map(each => {
    (each.at("owner").text(), each.at("gain_cents").int(), each.at("net_gain_cents").int())
  })
}

// The players

pub fn owner_of_plot(name: Str, plot: Str) -> TestClient {
  owner = sign_up(name)
  expect claim_plot(owner, plot).status() == 201
  owner
}

pub fn owner_of_turbine(name: Str, plot: Str, x: Int, y: Int) -> TestClient {
  owner = owner_of_plot(name, plot)
  expect build(owner, x, y).status() == 201
  owner
}

pub fn ana_alone() -> TestClient { owner_of_turbine("ana", "F7", 4_600, 5_000) }

// Ana's turbine 1 is northwest of Bo's turbine 2, and a little to one side. The first day's
// forecast is northwest.
pub fn ana_and_bo() -> (TestClient, TestClient) {
  (ana_alone(), owner_of_turbine("bo", "G6", 5_040, 4_620))
}

// Cy's turbine is number 3.
pub fn third_neighbor() -> TestClient { owner_of_turbine("cy", "F6", 4_400, 4_400) }

pub fn give_up_everything(bo: TestClient) {
  expect take_down(bo, 2).status() == 204 and give_up_plot(bo, "G6").status() == 204
}

// Generated deals

// A deal for one of the three neighbors' turbines, or for one that isn't there.
pub type SomeTurbine = Int where 1 <= it <= 4
pub data SomeTerms { turbine: SomeTurbine, is_northwest: Bool, is_turned: Bool }
pub type FewTerms = List<SomeTerms> where it.size <= 4

fn SomeTerms.terms(self) -> Terms {
  Terms {
    turbine: @turbine,
    from: if @is_northwest { "NW" } else { "SE" },
    setting: yawed(if @is_turned { 20 } else { 0 }),
  }
}

// A plan that proposes those deals, over an hour of each wind that they may name.
pub fn proposing(wanted: [SomeTerms]) -> Plan {
  Plan {
    winds: [Spell { speed: 8 }, Spell { from: "SE", speed: 9 }],
    deals: wanted.map(SomeTerms.terms),
  }
}

// `turbines` are these two owners'. Each offers to pay for the terms that name the other's, who
// accepts unless it's a repeat. The price isn't the one that `proposing` gives.
pub fn bargain(
  first: TestClient,
  second: TestClient,
  wanted: [SomeTerms],
  turbines: (Int, Int),
  days: Int = 1,
) {
  for drawn in wanted {
    terms = Terms { ..drawn.terms(), cents_per_hour: 500, days }
    if terms.turbine == turbines.0 { _ = accept(first, offer(second, terms)) }
    if terms.turbine == turbines.1 { _ = accept(second, offer(first, terms)) }
  }
}
