// Runs the built server on a full plateau: 48 owners, 432 turbines with full tables, and as many
// deals as they may have. It kills the server, has it play some days, and checks that they add up.
// Then everyone leaves, and new owners, who need invitations, give one turbine as many offers as
// the land allows.
//
// It runs in an empty folder, with the program's path in PROGRAM, a free port in PORT, and its
// address in URL.
import exec
import json { Json }
import settings
import system
import tasks
import unix
import web
import ./players {
  DealPage, Plateau, Report, Yawed, claim_a_plot, deals_paid_by_each, develop_a_plot, fill_plateau,
  offer, owner_count, sign_up, start,
}

const plot_count = 144
const invitation_count = 7_700  // About as many as Linux lets one setting hold.

data Change is Json { turbine: Int, setting: Yawed }

fn nth_code(n: Int) -> Text { "valdecierzo-{n.zero_pad(4)}" }

fn check_day(owners: [web.Client], day: Int) {
  summaries = owners.map(api => api.get_json<Report>("/reports/{day}").summary)
  for summary in summaries {
    if summary.shaded_by.sum(share => share.wh) != summary.loss_wh { panic("blame doesn't add up") }
    if summary.to_pay.size != deals_paid_by_each { panic("a deal is lost") }
  }

  caused_wh = summaries.sum(summary => summary.shaded.sum(share => share.wh))
  if caused_wh != summaries.sum(summary => summary.loss_wh) { panic("the two sides disagree") }
  if summaries.sum(each => each.net_cents - each.sales_cents) != 0 {
    panic("deals made or lost money")
  }
}

// The other large replies, and a trial that changes every turbine.
fn read_everything(api: web.Client) {
  paths: List<Url> = ["/map.svg", "/turbines", "/reports?limit=100", "/deals?limit=100"]
  for path in paths { _ = api.request(path, web.Request {}).full_body() }

  changes =
    List.filled_by(owner_count * 9, i => Change { turbine: i + 1, setting: Yawed { yaw: -30 } })
  trial = json.object().object("wind", json.object().put("from", "NW").put("speed", 8))
  _ = api.post("/trials", :json(trial.put("changes", changes).finish()))
}

// Returns once their land is free.
fn leave(url: Url, owners: [web.Client]) {
  password = json.object().put("password", "a long password").finish()
  for api in owners {
    _ = api.request("/me", web.Request { method: "DELETE", body: :json(password) })
  }

  visitor = web.Client { site: web.site(url) }
  deadline = Clock.monotonic() + 60s
  while not visitor.get_json<Plateau>("/plateau").standings.is_empty() {
    if Clock.monotonic() > deadline { panic("their land isn't freed") }
    _ = tasks.sleep(200ms)
  }
}

// Every other plot's owner makes 100 offers for the next turbine, which can still be taken down.
fn bury_a_turbine_in_offers(url: Url) {
  (payee, turbine) = (sign_up(url, "payee", nth_code(0)), owner_count * 9 + 1)
  develop_a_plot(payee)
  for i in 1..plot_count {
    payer = sign_up(url, "payer{i}", nth_code(invitation_count - i))
    _ = claim_a_plot(payer)
    for cents in 1..=100 { _ = offer(payer, turbine, "NW", cents) }
  }

  _ = payee.request("/turbines/{turbine}", web.Request { method: "DELETE" })
  if not payee.get_json<DealPage>("/deals").deals.is_empty() { panic("an offer is left") }
}

fn main() {
  url = settings.url("URL") else panic("URL isn't set")
  var server = start("24h", "")
  owners = fill_plateau(url)

  _ = exec.stop(server, :kill, 0s)
  server = start("1s", system.any_setting(List.filled_by(invitation_count, nth_code).join(",")))
  day = owners[0].get_json<Plateau>("/plateau").day
  deadline = Clock.monotonic() + 60s
  while owners[0].get_json<Plateau>("/plateau").day < day + 2 {
    if Clock.monotonic() > deadline { panic("no days are played") }
    _ = tasks.sleep(200ms)
  }

  check_day(owners, day)
  check_day(owners, day + 1)
  read_everything(owners[owner_count - 1])
  leave(url, owners)
  bury_a_turbine_in_offers(url)

  // On Windows, :term is a kill.
  stopped = exec.stop(server, :term, 10s)
  if stopped is not :exited(0) and Process.system() is not :windows {
    panic("the server didn't stop cleanly")
  }
}
