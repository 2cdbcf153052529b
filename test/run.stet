// Runs the built server on a full plateau: 48 owners, 432 turbines with full tables, and as many
// deals as they may have. It kills the server, has it play some days, and checks that they add up.
// Then everyone leaves, and new owners, who need invitations, give one turbine as many offers as
// the land allows.
//
// It runs in an empty folder, with the program's path in PROGRAM, a free port in PORT, and its
// address in URL.
import exec
import json { Json }
import settings
import system
import tasks
import unix
import web

const owner_count = 48
const plot_count = 144
const deals_paid_by_each = 50
const invitation_count = 7_700  // About as many as Linux lets one setting hold.
const compass = "N NNE NE ENE E ESE SE SSE S SSW SW WSW W WNW NW NNW"

data Login is Json { name: Text, password: Text, invitation: Text? }
data Joined is Json { token: Text }
data Standing is Json { owner: Text }
data Plateau is Json { day: Int, standings: List<Standing>, open_plots: List<Text> }
data Built is Json { number: Int }
data Offered is Json { id: Text }
data DealPage is Json { deals: List<Offered> }
data Yawed is Json { yaw: Int }
data Change is Json { turbine: Int, setting: Yawed }
data Share is Json { wh: Int }
data Payment is Json { cents: Int }

data Summary is Json {
  loss_wh: Int,
  shaded_by: List<Share>,
  shaded: List<Share>,
  sales_cents: Int,
  to_pay: List<Payment>,
  net_cents: Int,
}

data Report is Json { summary: Summary }

// Starts the server, and waits until it says that it's ready.
fn start(day_length: Setting, invitations: Setting) -> exec.Child {
  program = settings.program("PROGRAM") else panic("PROGRAM isn't set")
  options = exec.Start {
    output: :pipe,
    error: :discard,
    settings: [
      exec.EnvVar { name: "DAY_LENGTH", value: day_length },
      exec.EnvVar { name: "INVITATIONS", value: invitations },
    ],
    overrides: exec.any_environment(),
  }

  :started(server) = exec.start(program, options) else panic("the server didn't start")
  if Exec.stream(server, :output)?.next() is none { panic("the server didn't start") }
  server
}

fn nth_code(n: Int) -> Text { "valdecierzo-{n.zero_pad(4)}" }

fn sign_up(url: Url, name: Str, invitation: Text? = none) -> web.Client {
  var api = web.Client { site: web.site(url) }
  login = Login { name, password: "a long password", invitation }
  api.auth = web.bearer_from_secret(api.post_json<Joined>("/join", json.encode(login)).token, url)
  api
}

fn claim_a_plot(api: web.Client) -> Text {
  plot = api.get_json<Plateau>("/plateau").open_plots[0]
  _ = api.post("/plots", :json(json.object().put("plot", plot).finish()))
  plot
}

// Claims an open plot, and builds three turbines on it that turn aside in every wind.
fn develop_a_plot(api: web.Client) {
  plot = claim_a_plot(api)
  column = Int(plot[0]) - Int('A')
  row = (plot[1..].to_int() else panic("a plot ends in its row")) - 1

  var table = json.object()
  for point in compass.words() { table = table.object(point, json.object().put("yaw", 10)) }
  body = json.object().object("settings", table).finish()
  for (east, north) in [(150, 150), (650, 300), (300, 650)] {
    site = json.object().put("x", column * 800 + east).put("y", row * 800 + north).finish()
    number = api.post_json<Built>("/turbines", site).number
    _ = api.request("/turbines/{number}/settings", web.Request { method: "PUT", body: :json(body) })
  }
}

// Returns the offer's id.
fn offer(payer: web.Client, turbine: Int, from: Str, cents_per_hour: Int) -> Text {
  terms = json.object()
    .put("turbine", turbine)
    .put("from", from)
    .object("setting", json.object().put("yaw", 10))
    .put("cents_per_hour", cents_per_hour)
    .put("days", 365)
  payer.post_json<Offered>("/deals", json.object().object("terms", terms).finish()).id
}

// The payee's nine turbines are numbered from `first_turbine`.
fn make_deals(payer: web.Client, payee: web.Client, first_turbine: Int) {
  points = compass.words().list()
  for i in 0..deals_paid_by_each {
    id = offer(payer, first_turbine + i % 9, points[i % 16], 100 + i)
    _ = payee.post("/deals/{id}/accept", :json(json.object().finish()))
  }
}

fn check_day(owners: [web.Client], day: Int) {
  summaries = owners.map(api => api.get_json<Report>("/reports/{day}").summary)
  for summary in summaries {
    if summary.shaded_by.sum(share => share.wh) != summary.loss_wh { panic("blame doesn't add up") }
    if summary.to_pay.size != deals_paid_by_each { panic("a deal is lost") }
  }

  caused_wh = summaries.sum(summary => summary.shaded.sum(share => share.wh))
  if caused_wh != summaries.sum(summary => summary.loss_wh) { panic("the two sides disagree") }
  if summaries.sum(each => each.net_cents - each.sales_cents) != 0 {
    panic("deals made or lost money")
  }
}

// The other large replies, and a trial that changes every turbine.
fn read_everything(api: web.Client) {
  paths: List<Url> = ["/map.svg", "/turbines", "/reports?limit=100", "/deals?limit=100"]
  for path in paths { _ = api.request(path, web.Request {}).full_body() }

  changes =
    List.filled_by(owner_count * 9, i => Change { turbine: i + 1, setting: Yawed { yaw: -30 } })
  trial = json.object().object("wind", json.object().put("from", "NW").put("speed", 8))
  _ = api.post("/trials", :json(trial.put("changes", changes).finish()))
}

// Returns once their land is free.
fn leave(url: Url, owners: [web.Client]) {
  password = json.object().put("password", "a long password").finish()
  for api in owners {
    _ = api.request("/me", web.Request { method: "DELETE", body: :json(password) })
  }

  visitor = web.Client { site: web.site(url) }
  deadline = Clock.monotonic() + 60s
  while not visitor.get_json<Plateau>("/plateau").standings.is_empty() {
    if Clock.monotonic() > deadline { panic("their land isn't freed") }
    _ = tasks.sleep(200ms)
  }
}

// Every other plot's owner makes 100 offers for the next turbine, which can still be taken down.
fn bury_a_turbine_in_offers(url: Url) {
  (payee, turbine) = (sign_up(url, "payee", nth_code(0)), owner_count * 9 + 1)
  develop_a_plot(payee)
  for i in 1..plot_count {
    payer = sign_up(url, "payer{i}", nth_code(invitation_count - i))
    _ = claim_a_plot(payer)
    for cents in 1..=100 { _ = offer(payer, turbine, "NW", cents) }
  }

  _ = payee.request("/turbines/{turbine}", web.Request { method: "DELETE" })
  if not payee.get_json<DealPage>("/deals").deals.is_empty() { panic("an offer is left") }
}

fn main() {
  url = settings.url("URL") else panic("URL isn't set")
  var server = start("24h", "")
  owners = List.filled_by(owner_count, i => sign_up(url, "owner{i}"))
  for api in owners {
    for _ in 0..3 { develop_a_plot(api) }
  }

  for i, payee in owners { make_deals(owners[(i + 1) % owner_count], payee, i * 9 + 1) }

  _ = exec.stop(server, :kill, 0s)
  server = start("1s", system.any_setting(List.filled_by(invitation_count, nth_code).join(",")))
  day = owners[0].get_json<Plateau>("/plateau").day
  deadline = Clock.monotonic() + 60s
  while owners[0].get_json<Plateau>("/plateau").day < day + 2 {
    if Clock.monotonic() > deadline { panic("no days are played") }
    _ = tasks.sleep(200ms)
  }

  check_day(owners, day)
  check_day(owners, day + 1)
  read_everything(owners[owner_count - 1])
  leave(url, owners)
  bury_a_turbine_in_offers(url)

  // On Windows, :term is a kill.
  stopped = exec.stop(server, :term, 10s)
  if stopped is not :exited(0) and Process.system() is not :windows {
    panic("the server didn't stop cleanly")
  }
}
