// Making, accepting and dropping offers.
import tasks
import server/scenarios { Reply, TestClient, anonymous, kill, start, wait }
import ./helpers {
  Setting, Terms, accept, ana_alone, ana_and_bo, build, claim_plot, drop_offer, give_up_plot, join,
  log_in, nth_terms, offer, owner_of_plot, refusal, show_deal, sign_up, standings, with_server,
  with_short_days, yawed,
}

// Who may offer what

test "a deal is between two landowners, and is theirs alone" with scenarios {
  with_server(() => {
    (ana, bo) = ana_and_bo()
    cy = sign_up("cy")
    expect refusal(offer(cy)) == (409, "payer_has_no_land")
    expect refusal(offer(ana, payer: "nobody")) == (409, "payer_has_no_land")
    expect refusal(offer(cy, payer: "bo")) == (403, "not_your_turbine")
    expect refusal(offer(ana)) == (400, "needs_payer")
    expect refusal(offer(bo, Terms { turbine: 9 })) == (409, "no_such_turbine")

    (first, second) = (offer(bo), offer(bo, Terms { days: 2 }))
    for reply in [show_deal(cy, first), drop_offer(cy, first), accept(cy, first)] {
      expect reply.status() == 404
    }

    expect cy.get("/deals").int_at("deals.size") == 0
    expect refusal(accept(bo, first)) == (403, "own_offer")
    expect accept(ana, first).status() == 200
    expect accept(ana, second).status() == 404
    expect refusal(accept(ana, offer(bo, Terms { days: 2 }))) == (409, "already_paid_for")
    expect refusal(drop_offer(bo, first)) == (409, "already_accepted")
  })
}

test "a landowner can be asked to pay in any spelling that logs them in" with scenarios {
  (name, spelling) = each(
    ("bo@example.com", "BO@EXAMPLE.COM"),
    ("bo@", " Bo@ "),
    ("@bo", "@BO"),
    ("Wind @ Work", "wind @ work"),
    ("Íñigo@páramo.es", "i\u{301}Ñigo@PÁRAMO.es"),
    ("علی\u{200C}رضا", "علیرضا"),
  )
  with_server(() => {
    (ana, bo) = (ana_alone(), owner_of_plot(name, "G6"))
    expect log_in(name, spelled_as: spelling).status() == 200
    listed = anonymous().get("/plateau").text_at("standings.0.owner")
    expect listed == name

    for yaw, payer in [listed[..], spelling] {
      asked = offer(ana, Terms { setting: yawed(yaw) }, payer)
      expect asked.status() == 201 and asked.text_at("payer") == name
      expect accept(bo, asked).status() == 200
    }
  })
}

test "an address with no account or no land can't be asked to pay" with scenarios {
  with_server(() => {
    (ana, _) = ana_and_bo()
    expect join("cy@example.com").status() == 200
    for payer in ["nobody@example.com", "cy@example.com"] {
      expect refusal(offer(ana, payer: payer)) == (409, "payer_has_no_land")
    }
  })
}

test "a payer who has given up their land may accept, but can't be asked again" with scenarios {
  with_server(() => {
    (ana, _) = ana_and_bo()
    cy = owner_of_plot("cy", "E5")
    asked = offer(ana, payer: "cy")
    expect give_up_plot(cy, "E5").status() == 204
    deal = accept(cy, asked)
    expect deal.status() == 200 and deal.text_at("status") == "running"
    expect refusal(offer(ana, Terms { setting: yawed(25) }, payer: "cy"))
      == (409, "payer_has_no_land")
    expect not standings().contains(`"cy"`)
  })
}

test "a payer may pay for two promises that differ in any one way" with scenarios {
  with_server(() => {
    (ana, bo) = ana_and_bo()
    expect build(ana, 4_200, 5_400).int_at("number") == 3
    first = Terms { setting: Setting { yaw: 20, power: 90 } }
    for terms in [
      first,
      Terms { ..first, turbine: 3 },
      Terms { ..first, from: "W" },
      Terms { ..first, setting: Setting { yaw: 21, power: 90 } },
      Terms { ..first, setting: Setting { yaw: 20, power: 91 } },
    ] {
      expect accept(ana, offer(bo, terms)).status() == 200
    }

    same_promise = Terms { ..first, cents_per_hour: 6, days: 6 }
    expect refusal(accept(ana, offer(bo, same_promise))) == (409, "already_paid_for")
  })
}

test "offers are listed 20 to a page, and a page's limit is 1 to 100" with scenarios {
  with_server(() => {
    (_, bo) = ana_and_bo()
    for yaw in 1..=21 {
      expect offer(bo, Terms { setting: yawed(yaw) }).status() == 201
    }

    first = bo.get("/deals")
    rest = bo.get("/deals?from={first.text_at("next")}")
    expect first.int_at("deals.size") == 20 and rest.int_at("deals.size") == 1
    expect not first.contains(rest.text_at("deals.0.id")) and rest.json_at("next") == "null"
    for limit in [0, 101] { expect bo.get("/deals?limit={limit}").status() == 400 }
  })
}

// How an offer ends

fn expect_ended(parties: [TestClient], offers: [Reply]) {
  for party in parties {
    for offered in offers {
      expect show_deal(party, offered).status() == 404 and accept(party, offered).status() == 404
    }
  }
}

test "an offer that's declined is gone for both parties" with scenarios {
  with_server(() => {
    (ana, bo) = ana_and_bo()
    offered = offer(bo)
    expect drop_offer(ana, offered).status() == 204
    expect_ended([ana, bo], [offered])
    for party in [ana, bo] { expect party.get("/deals").json_at("deals") == "[]" }
  })
}

test "accepting an offer ends the pair's others for that promise, for good" with scenarios {
  with_short_days(() => {
    (ana, bo) = ana_and_bo()
    cy = owner_of_plot("cy", "E5")
    passed_over = [
      offer(bo, Terms { cents_per_hour: 2_200, days: 365 }),
      offer(ana, Terms { cents_per_hour: 2_500 }, payer: "bo"),
    ]

    chosen = offer(bo, Terms { days: 1 })
    unrelated = [offer(bo, Terms { setting: yawed(25) }), offer(cy)]
    expect (passed_over[..] + unrelated + [chosen]).all(offered => offered.status() == 201)
    expect accept(ana, chosen).status() == 200
    expect_ended([ana, bo], passed_over)

    kill()
    start([])
    expect_ended([ana, bo], passed_over)
    wait(1m)
    expect_ended([ana, bo], passed_over + [chosen])
    for offered in unrelated { expect accept(ana, offered).status() == 200 }
  })
}

test "an offer that's made while a deal runs stays open, to renew it" with scenarios {
  with_short_days(() => {
    (ana, bo) = ana_and_bo()
    expect accept(ana, offer(bo, Terms { days: 1 })).status() == 200
    lower = offer(bo, Terms { cents_per_hour: 1_000 })
    higher = offer(bo, Terms { cents_per_hour: 1_100 })
    expect lower.status() == 201 and higher.status() == 201
    expect refusal(accept(ana, higher)) == (409, "already_paid_for")
    for offered in [lower, higher] { expect show_deal(bo, offered).text_at("status") == "offered" }

    wait(1m)
    expect accept(ana, higher).status() == 200
    expect_ended([ana, bo], [lower])
  })
}

test "when each accepts the other's offer at once, one runs and the other ends" with scenarios {
  with_server(() => {
    (ana, bo) = ana_and_bo()
    accepts = [(ana, offer(bo)), (bo, offer(ana, Terms { cents_per_hour: 2_500 }, payer: "bo"))]
    statuses =
      simulate(only: [], () => tasks.map_index(2, i => accept(accepts[i].0, accepts[i].1).status()))
    expect statuses.sorted() == [200, 404] and bo.get("/deals").int_at("deals.size") == 1
  })
}

test "an offer that's accepted and withdrawn at once ends up one or the other" with scenarios {
  with_server(() => {
    (ana, bo) = ana_and_bo()
    offered = offer(bo)
    (accepted, dropped) = simulate(only: [], () => {
      tasks.all(() => accept(ana, offered).status(), () => drop_offer(bo, offered).status())
    })

    expect (accepted, dropped, show_deal(bo, offered).status()) is (200, 409, 200) | (404, 204, 404)
  })
}

// The limits on offers

test "an owner has at most 100 running deals and open offers" with scenarios {
  with_server(() => {
    (ana, bo) = ana_and_bo()
    offers = List.filled_by(100, i => offer(bo, nth_terms(i)))
    expect refusal(offer(bo)) == (409, "too_many_offers")
    for offered in offers[..61] { expect accept(ana, offered).status() == 200 }

    // Each offer that he withdraws makes room for one deal.
    for at, spare in offers[61..] {
      wanted = offer(ana, nth_terms(at, turbine: 2))
      expect refusal(accept(bo, wanted)) == (409, "too_many_deals")
      expect drop_offer(bo, spare).status() == 204
      expect accept(bo, wanted).status() == 200
    }

    expect refusal(offer(ana, Terms { turbine: 2 })) == (409, "too_many_offers")
  })
}

test "ended offers free their places, but only once the accept has passed" with scenarios {
  with_server(() => {
    (ana, bo) = ana_and_bo()
    asks = List.filled_by(100, i => offer(ana, Terms { cents_per_hour: 2_000 + i }, payer: "bo"))
    bids = List.filled_by(100, i => offer(bo, Terms { cents_per_hour: 1_000 + i }))
    expect (asks + bids).all(offered => offered.status() == 201)
    expect refusal(accept(ana, bids[0])) == (409, "too_many_deals")
    for offered in asks + bids { expect show_deal(ana, offered).status() == 200 }

    expect drop_offer(ana, asks[0]).status() == 204
    expect accept(ana, bids[0]).status() == 200
    for (owner, turbine) in [(ana, 2), (bo, 1)] {
      for i in 0..99 { expect offer(owner, nth_terms(i, turbine)).status() == 201 }
      expect refusal(offer(owner, Terms { turbine })) == (409, "too_many_offers")
    }
  })
}

test "spare accounts can't pile up offers by passing one plot around" with scenarios {
  with_server(() => {
    (ana, _) = ana_and_bo()
    for name in ["cy", "dee", "eli"] {
      spare = sign_up(name)
      _ = claim_plot(spare, "E5")
      _ = offer(spare)
      _ = give_up_plot(spare, "E5")
    }

    expect ana.get("/deals").int_at("deals.size") == 1
  })
}

test "an owner keeps their last plot until their own offers are withdrawn" with scenarios {
  with_server(() => {
    (ana, _) = ana_and_bo()
    cy = sign_up("cy")
    for plot in ["E5", "E6"] { _ = claim_plot(cy, plot) }
    made = offer(cy)
    expect offer(ana, payer: "cy").status() == 201
    expect give_up_plot(cy, "E5").status() == 204
    expect refusal(give_up_plot(cy, "E6")) == (409, "has_open_offers")
    expect drop_offer(cy, made).status() == 204
    expect give_up_plot(cy, "E6").status() == 204
  })
}

test "an offer and giving up the last plot can't both succeed at once" with scenarios {
  with_server(() => {
    _ = ana_and_bo()
    cy = owner_of_plot("cy", "E5")
    statuses = simulate(only: [], () => tasks.map_index(2, i => {
      if i == 0 { offer(cy).status() } else { give_up_plot(cy, "E5").status() }
    }))

    expect (statuses[0], statuses[1]) is (201, 409) | (409, 204)
  })
}
