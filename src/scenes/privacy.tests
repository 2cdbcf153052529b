// That an outsider learns nothing of other people's deals. main.tests tries this on the other
// routes, by running the server with and without a secret deal.
import server/scenarios
import ./helpers {
  FewTerms, Plan, Terms, accept, ana_and_bo, appraise, bargain, both_sides, mix, nth_terms, offer,
  proposing, refusal, set_yaw, sign_up, third_neighbor, turn, with_server,
}

// This is too long a scene for `two_worlds`.
test "an outsider can't count an owner's deals by running into their limit" with scenarios {
  with_server(() => {
    (ana, bo) = ana_and_bo()
    cy = third_neighbor()
    to_cy = offer(ana, Terms { turbine: 3 })
    seen = cy.get("/deals").body
    for i in 0..100 { _ = accept(ana, offer(bo, nth_terms(i))) }
    expect cy.get("/deals").body == seen
    expect accept(cy, to_cy).status() == 200

    // Only she learns that she has no room for another.
    from_cy = offer(cy)
    expect from_cy.status() == 201 and refusal(accept(ana, from_cy)) == (409, "too_many_deals")
  })
}

test "an outsider's appraisal is the same whether or not others have that deal" with scenarios {
  with_server(() => {
    (ana, bo) = ana_and_bo()
    set_yaw(ana, 20)
    (offered, cy) = (offer(bo), sign_up("cy"))
    first = appraise(cy, Plan { winds: mix, deals: [Terms {}] })
    expect first.status() == 200 and both_sides(first, "pay_cents") == (0, 16_800)
    leaving_it_out = Plan { winds: mix, without_deals: [offered.text_at("id")] }
    refused = appraise(cy, leaving_it_out)
    expect accept(ana, offered).status() == 200
    expect appraise(cy, Plan { winds: mix, deals: [Terms {}] }).body == first.body
    expect appraise(cy, leaving_it_out).body == refused.body
  })
}

test "other people's deals make no difference to any appraisal or refusal" (
  own: FewTerms,
  hidden: FewTerms,
  proposed: FewTerms,
) with scenarios {
  with_server(() => {
    (ana, bo) = ana_and_bo()
    cy = third_neighbor()
    bargain(ana, cy, own, (1, 3))
    plans = [proposed, hidden, own].map(wanted => Plan { ..proposing(wanted), changes: [turn] })
    seen = plans.map(plan => appraise(cy, plan).body)

    _ = offer(bo, Terms { cents_per_hour: 500, days: 1 })
    bargain(ana, bo, hidden, (1, 2))
    expect plans.map(plan => appraise(cy, plan).body) == seen
  })
}
