// What the scripts share: starting the built server, and playing on it.
import exec
import json { Json }
import settings
import web

pub const owner_count = 48
pub const deals_paid_by_each = 50
pub const compass = "N NNE NE ENE E ESE SE SSE S SSW SW WSW W WNW NW NNW"

data Login is Json { name: Text, password: Text, invitation: Text? }
data Joined is Json { token: Text }
pub data Standing is Json { owner: Text, balance_cents: Int }
pub data Plateau is Json { day: Int, standings: List<Standing>, open_plots: List<Text> }
data Built is Json { number: Int }
pub data Offered is Json { id: Text }
pub data DealPage is Json { deals: List<Offered> }
pub data Yawed is Json { yaw: Int }
pub data Share is Json { wh: Int }
pub data Payment is Json { cents: Int }

pub data Summary is Json {
  output_wh: Int,
  loss_wh: Int,
  shaded_by: List<Share>,
  shaded: List<Share>,
  sales_cents: Int,
  to_receive: List<Payment>,
  to_pay: List<Payment>,
  net_cents: Int,
}

pub data Report is Json { summary: Summary, weather: json.RawJson }

// Starts the server, and waits until it says that it's ready.
pub fn start(day_length: Setting, invitations: Setting) -> exec.Child {
  program = settings.program("PROGRAM") else panic("PROGRAM isn't set")
  options = exec.Start {
    output: :pipe,
    error: :discard,
    settings: [
      exec.EnvVar { name: "DAY_LENGTH", value: day_length },
      exec.EnvVar { name: "INVITATIONS", value: invitations },
    ],
    overrides: exec.any_environment(),
  }

  :started(server) = exec.start(program, options) else panic("the server didn't start")
  if Exec.stream(server, :output)?.next() is none { panic("the server didn't start") }
  server
}

pub fn sign_up(url: Url, name: Str, invitation: Text? = none) -> web.Client {
  var api = web.Client { site: web.site(url) }
  login = Login { name, password: "a long password", invitation }
  api.auth = web.bearer_from_secret(api.post_json<Joined>("/join", json.encode(login)).token, url)
  api
}

pub fn claim_a_plot(api: web.Client) -> Text {
  plot = api.get_json<Plateau>("/plateau").open_plots[0]
  _ = api.post("/plots", :json(json.object().put("plot", plot).finish()))
  plot
}

// Claims an open plot, and builds three turbines on it that turn aside in every wind.
pub fn develop_a_plot(api: web.Client) {
  plot = claim_a_plot(api)
  column = Int(plot[0]) - Int('A')
  row = (plot[1..].to_int() else panic("a plot ends in its row")) - 1

  var table = json.object()
  for point in compass.words() { table = table.object(point, json.object().put("yaw", 10)) }
  body = json.object().object("settings", table).finish()
  for (east, north) in [(150, 150), (650, 300), (300, 650)] {
    site = json.object().put("x", column * 800 + east).put("y", row * 800 + north).finish()
    number = api.post_json<Built>("/turbines", site).number
    _ = api.request("/turbines/{number}/settings", web.Request { method: "PUT", body: :json(body) })
  }
}

// Returns the offer's id.
pub fn offer(payer: web.Client, turbine: Int, from: Str, cents_per_hour: Int) -> Text {
  terms = json.object()
    .put("turbine", turbine)
    .put("from", from)
    .object("setting", json.object().put("yaw", 10))
    .put("cents_per_hour", cents_per_hour)
    .put("days", 365)
  payer.post_json<Offered>("/deals", json.object().object("terms", terms).finish()).id
}

// The payee's nine turbines are numbered from `first_turbine`.
fn make_deals(payer: web.Client, payee: web.Client, first_turbine: Int) {
  points = compass.words().list()
  for i in 0..deals_paid_by_each {
    id = offer(payer, first_turbine + i % 9, points[i % 16], 100 + i)
    _ = payee.post("/deals/{id}/accept", :json(json.object().finish()))
  }
}

// Returns the owners, who are named from owner0 on. Each has nine turbines, and pays for 50 deals.
pub fn fill_plateau(url: Url) -> List<web.Client> {
  owners = List.filled_by(owner_count, i => sign_up(url, "owner{i}"))
  for api in owners {
    for _ in 0..3 { develop_a_plot(api) }
  }

  for i, payee in owners { make_deals(owners[(i + 1) % owner_count], payee, i * 9 + 1) }
  owners
}
