// Appraising a plan without some running deals, as when pricing a renewal.
import json
import server/scenarios { TestClient, wait }
import ./helpers {
  FewTerms, Plan, Terms, agree_to_turn, ana_and_bo, appraise, bargain, both_sides, gains, mix,
  offer, proposing, refusal, show_deal, sign_up, third_neighbor, turn, turn_back, with_server,
  with_short_days, yawed,
}

test "a plan can leave out a running deal, to weigh what follows it" with scenarios {
  with_short_days(() => {
    (ana, bo) = ana_and_bo()
    deal = agree_to_turn(ana, bo, days: 1)
    id = deal.text_at("id")
    expect gains(appraise(ana, Plan { changes: [turn_back] }))
      == [("ana", 1_053_465, -923_335), ("bo", -3_138_801, -1_162_001)]

    anas = appraise(ana, Plan { changes: [turn_back], without_deals: [id] })
    expect anas.status() == 200 and both_sides(anas, "receive_cents") == (0, 0)
    expect gains(anas) == [("ana", 1_053_465, 1_053_465), ("bo", -3_138_801, -3_138_801)]
    expect appraise(ana, Plan { changes: [turn_back], without_deals: [id, id] }).body == anas.body

    renewal = Plan { deals: [Terms { cents_per_hour: 1_000 }] }
    bos = appraise(bo, Plan { ..renewal, without_deals: [id] })
    expect gains(bos) == [("ana", 0, 1_412_000), ("bo", 0, -1_412_000)]
    expect both_sides(bos, "pay_cents") == (0, 1_412_000)
    expect show_deal(bo, deal).text_at("status") == "running"

    wait(1m)
    expect appraise(ana, Plan { changes: [turn_back] }).body == anas.body
    expect appraise(bo, renewal).body == bos.body
  })
}

test "a plan can leave out up to 100 ids, each of the caller's own running deal" with scenarios {
  with_server(() => {
    (ana, bo) = ana_and_bo()
    running = agree_to_turn(ana, bo).text_at("id")
    offered = offer(bo, Terms { setting: yawed(25) }).text_at("id")
    unknown = appraise(bo, Plan { without_deals: ["nonsense"] })
    expect refusal(unknown) == (409, "no_such_deal")
    for refused in [
      appraise(bo, Plan { without_deals: [offered] }),
      appraise(bo, Plan { without_deals: [running, ""] }),
      appraise(sign_up("cy"), Plan { without_deals: [running] }),
    ] {
      expect refused.status() == 409 and refused.body == unknown.body
    }

    expect appraise(bo, Plan { winds: mix, without_deals: List.filled(100, running) }).status()
      == 200
    expect appraise(bo, Plan { winds: mix, without_deals: List.filled(101, running) }).status()
      == 400
    expect appraise(bo, Plan { without_deals: [] }).body == appraise(bo, Plan {}).body
  })
}

fn running_ids(party: TestClient) -> List<Text> {
  page = json.parse(party.get("/deals").body)
  page.at("deals").items().filter_map(deal => {
    if deal.at("status").text() == "running" { deal.at("id").text() } else { none }
  })
}

test "leaving deals out gives the reply or refusal that comes once they've ended" (
  ending: FewTerms,
  lasting: FewTerms,
  proposed: FewTerms,
  is_removing: Bool,
) with scenarios {
  set_time_limit(120s)
  with_short_days(() => {
    (ana, bo) = ana_and_bo()
    cy = third_neighbor()
    bargain(ana, bo, ending, (1, 2))
    bargain(ana, cy, ending, (1, 3))
    left_out = running_ids(ana)
    bargain(ana, bo, lasting, (1, 2), days: 9)

    plans = [proposed, ending, lasting, []].map(wanted => {
      plan = proposing(wanted)
      if is_removing { Plan { ..plan, remove: [1] } } else { Plan { ..plan, changes: [turn] } }
    })

    foreseen = plans.map(plan => appraise(ana, Plan { ..plan, without_deals: left_out }).body)
    wait(1m)
    expect plans.map(plan => appraise(ana, plan).body) == foreseen
  })
}
