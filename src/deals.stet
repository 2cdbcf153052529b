// The routes for bargaining. A counteroffer is just another offer.
import error
import json { Json }
import server/http { Created, Reply, Request, Response, SignedIn }
import server/saved_state { Tx }
import server/verbs { Verbs }
import ./access
import ./deal { Deal, Terms }
import ./reports { Paging }
import ./state { State, database, max_deals_per_owner }

pub fn add_routes(edit router: http.Router<Text>) {
  router.read("GET /deals", list)
  router.read("GET /deals/:id", show)
  router.write("POST /deals", offer)
  router.write("POST /deals/:id/accept", accept)
  router.write("DELETE /deals/:id", drop_offer)
}

type Status = offered | running

// `is_in_table` says whether the turbine's table has the promised setting right now.
data DealView is Json {
  id: Text,
  status: Status,
  offered_by: Text,
  payer: Text,
  payee: Text,
  terms: Terms,
  first_day: Int?,
  last_day: Int?,
  is_in_table: Bool,
}

fn view(state: State, id: Str, deal: Deal) -> DealView {
  turbine = state.turbines.get(deal.terms.turbine) else panic("a deal ends with its turbine")
  DealView {
    id,
    status: if deal.is_offer() { :offered } else { :running },
    offered_by: state.owner(deal.offered_by()).name,
    payer: state.owner(deal.payer).name,
    payee: state.owner(deal.payee).name,
    terms: deal.terms,
    first_day: deal.first_day,
    last_day: deal.last_day(),
    is_in_table: turbine.setting_for(deal.terms.from) == deal.terms.setting,
  }
}

data DealPage { deals: List<DealView>, next: Text? }
DealPage is Json { writes_null = true }

fn list(caller: SignedIn<Text>, request: Request, paging: Paging) -> DealPage {
  database.read(request, state => {
    rows = state.deals.all_with_key(it => it.party, caller.id)
    page = rows.page(paging.from, paging.limit, (id, deal) => view(state, id, deal))
    DealPage { deals: page.items, next: page.next }
  })
}

fn show(caller: SignedIn<Text>, request: Request, id: Str) -> DealView {
  database.read(request, state => view(state, id, access.own_deal(state, caller.id, id)))
}

// A turbine's owner names the `payer` that they're asking. Anyone else is offering to pay.
data NewOffer is Json { terms: Terms, payer: Text? = none }

fn offer(caller: SignedIn<Text>, request: Request, new: NewOffer) -> Response {
  database.write(request, caller, (state, tx) => {
    turbine = state.turbines.get(new.terms.turbine)
      else fail error.conflict("There's no such turbine.", code: "no_such_turbine")
    payer = payer_of(state, tx, new.payer)
    deal = Deal {
      terms: new.terms,
      payer,
      payee: turbine.owner,
      offered_by_payer: payer == tx.user_id,
    }

    if deal.payer == deal.payee {
      fail error.bad_request(
        "It's your own turbine, so name a neighbor as payer.",
        code: "needs_payer",
      )
    }

    access.require_party(deal, tx.user_id)
    if state.deal_count(tx.user_id) >= max_deals_per_owner {
      fail error.conflict(
        "You have as many deals and offers as anyone may.",
        code: "too_many_offers",
      )
    }

    id = tx.new_id()
    state.deals.insert(id, deal)
    Created(view(state, id, deal)).respond()
  })
}

// Returns the id of the owner with that name, or the caller's if there's no name.
fn payer_of(state: State, tx: Tx, name: Text?) -> Text {
  id = if name is some(given) { tx.members.by_name(given)?.id } else { some(tx.user_id) }
  if id is some(found) and state.plot_count(found) > 0 { return found }
  fail error.conflict("The payer has to own a plot.", code: "payer_has_no_land")
}

// The deal starts with the next day to be played. It's still up to the payee to set their table.
fn accept(caller: SignedIn<Text>, request: Request, id: Str) -> Response {
  database.write(request, caller, (state, tx) => {
    offered = open_offer(state, tx, id)
    access.require_recipient(offered, tx.user_id)
    deal = Deal { ..offered, first_day: state.day }
    if state.deals.has_conflict(id, deal) {
      fail error.conflict("The payer already pays for that promise.", code: "already_paid_for")
    }

    // The offer has held a place for its maker, whose other deals the caller mustn't learn about.
    if state.deal_count(tx.user_id) >= max_deals_per_owner {
      fail error.conflict(
        "You have as many deals and offers as anyone may.",
        code: "too_many_deals",
      )
    }

    state.deals.put(id, deal)
    http.json_of(200, view(state, id, deal))
  })
}

// Withdraws the caller's offer, or declines one that was made to them.
fn drop_offer(caller: SignedIn<Text>, request: Request, id: Str) -> Response {
  database.write(request, caller, (state, tx) => {
    _ = open_offer(state, tx, id)
    state.deals.remove(id)
    http.empty(204)
  })
}

fn open_offer(state: State, tx: Tx, id: Str) -> Deal {
  deal = access.own_deal(state, tx.user_id, id)
  if not deal.is_offer() {
    fail error.conflict("That deal has been accepted.", code: "already_accepted")
  }

  deal
}
