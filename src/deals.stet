// The routes for bargaining. A counteroffer is just another offer.
//
// Put each refusal in one of the functions that deals_privacy.stet covers, and not in a handler.
part deals_privacy

import error
import json { Json }
import server/http { Created, Reply, Request, Response, SignedIn }
import server/verbs { Verbs }
import ./access
import ./deal { Deal, Terms }
import ./paging { Paging }
import ./state { State, database, max_deals_per_owner }
import ./turbine { no_such_turbine }

pub fn add_routes(edit router: http.Router<Text>) {
  router.read("GET /deals", list)
  router.read("GET /deals/:id", show)
  router.write("POST /deals", offer)
  router.write("POST /deals/:id/accept", accept)
  router.write("DELETE /deals/:id", drop_offer)
}

type Status = offered | running

// `is_in_table` says whether the turbine's table has the promised setting right now.
data DealView is Json {
  id: Text,
  status: Status,
  offered_by: Text,
  payer: Text,
  payee: Text,
  terms: Terms,
  first_day: Int?,
  last_day: Int?,
  is_in_table: Bool,
}

fn view(state: State, id: Str, deal: Deal) -> DealView {
  turbine = state.turbines.get(deal.terms.turbine) else panic("a deal ends with its turbine")
  DealView {
    id,
    status: if deal.is_offer() { :offered } else { :running },
    offered_by: state.owner(deal.offered_by()).name,
    payer: state.owner(deal.payer).name,
    payee: state.owner(deal.payee).name,
    terms: deal.terms,
    first_day: deal.first_day,
    last_day: deal.last_day(),
    is_in_table: turbine.setting_for(deal.terms.from) == deal.terms.setting,
  }
}

data DealPage { deals: List<DealView>, next: Text? }
DealPage is Json { writes_null = true }

fn list(caller: SignedIn<Text>, request: Request, paging: Paging) -> DealPage {
  database.read(request, state => page_of(state, caller.id, paging))
}

fn page_of(state: State, member: Str, paging: Paging) -> DealPage {
  claim every shown in result.deals {
    state.deals.row(shown.id) is some(deal) and (deal.payer == member or deal.payee == member)
  }

  rows = state.deals.all_with_key(it => it.party, member)
  page = rows.page(paging.from, paging.limit, (id, deal) => (id, deal))
  DealPage { deals: page.items.map(((id, deal)) => view(state, id, deal)), next: page.next }
}

fn show(caller: SignedIn<Text>, request: Request, id: Str) -> DealView {
  database.read(request, state => view(state, id, access.own_deal(state, caller.id, id)))
}

// A turbine's owner names the `payer` that they're asking. Anyone else is offering to pay.
data NewOffer is Json { terms: Terms, payer: Text? = none }

fn offer(caller: SignedIn<Text>, request: Request, new: NewOffer) -> Response {
  database.write(request, caller, (state, tx) => {
    // A name with an @ is only a name here, and nobody confirms it as an address.
    payer = if new.payer is some(name) {
      tx.members.any_by_name(name)?.id
    } else {
      some(tx.user_id)
    }

    deal = new_offer(state, tx.user_id, new.terms, payer)
    id = tx.new_id()
    state.deals.insert(id, deal)
    Created(view(state, id, deal)).respond()
  })
}

// `payer_id` is none if nobody has the name that was given.
fn new_offer(state: State, member: Str, terms: Terms, payer_id: Text?) -> Deal {
  turbine = state.turbines.get(terms.turbine) else fail no_such_turbine()
  payer = landed_payer(state, payer_id)
  deal = Deal { terms, payer, payee: turbine.owner, offered_by_payer: payer == member }
  if deal.payer == deal.payee {
    fail error.bad_request(
      "It's your own turbine, so name a neighbor as payer.",
      code: "needs_payer",
    )
  }

  access.require_party(deal, member)
  if state.deal_count(member) >= max_deals_per_owner {
    fail error.conflict("You have as many deals and offers as anyone may.", code: "too_many_offers")
  }

  deal
}

fn landed_payer(state: State, id: Text?) -> Text {
  if id is some(found) and state.plot_count(found) > 0 { return found }
  fail error.conflict("The payer has to own a plot.", code: "payer_has_no_land")
}

fn accept(caller: SignedIn<Text>, request: Request, id: Str) -> Response {
  database.write(request, caller, (state, tx) => {
    deal = accepted_offer(state, tx.user_id, id)
    state.deals.put(id, deal)
    state.remove_offers_like(deal)
    http.json_of(200, view(state, id, deal))
  })
}

// The deal starts with the next day to be played. It's still up to the payee to set their table.
fn accepted_offer(state: State, member: Str, id: Str) -> Deal {
  // Whoever was made an offer can accept it, if they have room and it isn't already paid for.
  claim succeeds
    == (state.deals.row(id) is some(stored)
      and stored.first_day is none
      and member == (if stored.offered_by_payer { stored.payee } else { stored.payer })
      and state.deals.rows_with(it => it.running_for, stored.pair_and_promise()).size() == 0
      and state.deal_count(member) < 100)

  offered = open_offer(state, member, id)
  access.require_recipient(offered, member)
  deal = Deal { ..offered, first_day: state.day }
  if state.deals.count_by(it => it.running_for, deal.pair_and_promise()) > 0 {
    fail error.conflict("The payer already pays for that promise.", code: "already_paid_for")
  }

  // The offer has held a place for its maker, whose other deals the caller mustn't learn about.
  if state.deal_count(member) >= max_deals_per_owner {
    fail error.conflict("You have as many deals and offers as anyone may.", code: "too_many_deals")
  }

  deal
}

// Withdraws the caller's offer, or declines one that was made to them.
fn drop_offer(caller: SignedIn<Text>, request: Request, id: Str) -> Response {
  database.write(request, caller, (state, tx) => {
    _ = open_offer(state, tx.user_id, id)
    state.deals.remove(id)
    http.empty(204)
  })
}

fn open_offer(state: State, member: Str, id: Str) -> Deal {
  deal = access.own_deal(state, member, id)
  if not deal.is_offer() {
    fail error.conflict("That deal has been accepted.", code: "already_accepted")
  }

  deal
}
