// Runs the built server, and gives one turbine as many offers as the land allows. One can still be
// accepted, and the turbine can still be taken down. It's slow, so it's run by hand:
//
//     stet build
//     PROGRAM=$PWD/tmp/main DATA=$(mktemp -d) PORT=8099 URL=http://127.0.0.1:8099 stet run slow/offers.stet
import exec
import json
import settings
import web
import /test/players { DealPage, claim_a_plot, develop_a_plot, offer, sign_up, start }

const plot_count = 144

fn deal_count(api: web.Client) -> Int { api.get_json<DealPage>("/deals?limit=100").deals.size }

fn main() {
  url = settings.url("URL") else panic("URL isn't set")
  server = start("24h", "")
  payee = sign_up(url, "payee")
  develop_a_plot(payee)

  payers = List.filled_by(plot_count - 1, i => sign_up(url, "payer{i}"))
  var last_id = ""
  for payer in payers {
    _ = claim_a_plot(payer)
    for cents in 1..=100 { last_id = offer(payer, 1, "NW", cents) }
  }

  _ = payee.post("/deals/{last_id}/accept", :json(json.object().finish()))
  if payers.map(deal_count) != List.filled(payers.size - 1, 100) + [1] {
    panic("the wrong offers ended")
  }

  _ = payee.request("/turbines/1", web.Request { method: "DELETE" })
  if deal_count(payee) != 0 { panic("an offer is left") }
  _ = exec.stop(server, :term, 10s)
}
