// Runs the built server on a full plateau: 48 owners, 432 turbines with full tables, and as many
// deals as they may have. It kills the server, has it play some days, and checks that they add up.
// Then everyone leaves, and new owners join by the first and the last of many invitations.
//
// It runs in an empty folder, with the program's path in PROGRAM, a free port in PORT, and its
// address in URL.
import exec
import json { Json }
import settings
import system
import tasks
import unix
import web
import ./players {
  Plateau, Report, Yawed, deals_paid_by_each, develop_a_plot, fill_plateau, owner_count, sign_up,
  start,
}

const invitation_count = 7_700  // About as many as Linux lets one setting hold.

data TrialChange is Json { turbine: Int, setting: Yawed }

fn nth_code(n: Int) -> Text { "valdecierzo-{n.zero_pad(4)}" }

fn check_day(owners: [web.Client], day: Int) {
  summaries = owners.map(api => api.get_json<Report>("/reports/{day}").summary)
  for summary in summaries {
    if summary.shaded_by.sum(share => share.wh) != summary.loss_wh { panic("blame doesn't add up") }
    if summary.to_pay.size != deals_paid_by_each { panic("a deal is lost") }
  }

  caused_wh = summaries.sum(summary => summary.shaded.sum(share => share.wh))
  if caused_wh != summaries.sum(summary => summary.loss_wh) { panic("the two sides disagree") }
  if summaries.sum(each => each.net_cents - each.sales_cents) != 0 {
    panic("deals made or lost money")
  }
}

// The other large replies, and a trial that changes every turbine.
fn read_everything(api: web.Client) {
  paths: List<Url> = ["/map.svg", "/turbines", "/reports?limit=100", "/deals?limit=100"]
  for path in paths { _ = api.request(path, web.Request {}).full_body() }

  changes = List.filled_by(owner_count * 9, i => TrialChange {
    turbine: i + 1,
    setting: Yawed { yaw: -30 },
  })

  trial = json.object().object("wind", json.object().put("from", "NW").put("speed", 8))
  _ = api.post("/trials", :json(trial.put("changes", changes).finish()))
}

// Returns once their land is free.
fn leave(url: Url, owners: [web.Client]) {
  password = json.object().put("password", "a long password").finish()
  for api in owners {
    _ = api.request("/me", web.Request { method: "DELETE", body: :json(password) })
  }

  visitor = web.Client { site: web.site(url) }
  deadline = Clock.monotonic() + 60s
  while not visitor.get_json<Plateau>("/plateau").standings.is_empty() {
    if Clock.monotonic() > deadline { panic("their land isn't freed") }
    _ = tasks.sleep(200ms)
  }
}

fn main() {
  url = settings.url("URL") else panic("URL isn't set")
  var server = start("24h", "")
  owners = fill_plateau(url)

  _ = exec.stop(server, :kill, 0s)
  server = start("1s", system.any_setting(List.filled_by(invitation_count, nth_code).join(",")))
  day = owners[0].get_json<Plateau>("/plateau").day
  deadline = Clock.monotonic() + 60s
  while owners[0].get_json<Plateau>("/plateau").day < day + 2 {
    if Clock.monotonic() > deadline { panic("no days are played") }
    _ = tasks.sleep(200ms)
  }

  check_day(owners, day)
  check_day(owners, day + 1)
  read_everything(owners[owner_count - 1])
  leave(url, owners)
  for n in [0, invitation_count - 1] { develop_a_plot(sign_up(url, "invited{n}", nth_code(n))) }

  // On Windows, :term is a kill.
  stopped = exec.stop(server, :term, 10s)
  if stopped is not :exited(0) and Process.system() is not :windows {
    panic("the server didn't stop cleanly")
  }
}
