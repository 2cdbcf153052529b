// Plans that take turbines down or build them, and what a plan is refused for.
import server/scenarios { Reply, TestClient, anonymous }
import ../land
import ./helpers {
  Change, Plan, Setting, Site, Spell, Terms, agree_to_turn, ana_alone, ana_and_bo, appraise,
  balance, build, claim_plot, give_up_plot, mix, refusal, sign_up, stopped, take_down, turn,
  with_server,
}

const no_earnings =
  `{"output_wh":0,"loss_wh":0,"sales_cents":0,"receive_cents":0,"pay_cents":0,"net_cents":0}`

// Building those sites, over one hour of a northwest breeze.
fn building(sites: [Site]) -> Plan { Plan { winds: [Spell { speed: 8 }], build: sites } }

test "removing a turbine in a plan ends its output, its wake and its deals" with scenarios {
  with_server(() => {
    (ana, bo) = ana_and_bo()
    _ = agree_to_turn(ana, bo)
    anas = appraise(ana, Plan { winds: mix, remove: [1] })
    expect anas.int_at("before.receive_cents") == 16_800
    expect anas.json_at("after") == no_earnings
    expect anas.text_at("effects.0.owner") == "bo"
      and anas.int_at("effects.0.after_wh") == 26_540_190
    expect anas.text_at("effects.1.owner") == "ana" and anas.int_at("effects.1.after_wh") == 0

    // A payer still owes without a turbine.
    expect appraise(bo, Plan { winds: mix, remove: [2] }).int_at("after.net_cents") == -16_800
    expect ana.get("/turbines/1").status() == 200 and ana.get("/deals").int_at("deals.size") == 1
  })
}

test "a plan can only remove the caller's turbines, and can't name them afterward" with scenarios {
  with_server(() => {
    (_, bo) = ana_and_bo()
    expect refusal(appraise(bo, Plan { remove: [1] })) == (403, "not_your_turbine")
    for plan in [
      Plan { remove: [9] },
      Plan { remove: [2, 2] },
      Plan { remove: [2], changes: [Change { turbine: 2, setting: Setting {} }] },
      Plan { remove: [2], deals: [Terms { turbine: 2, setting: Setting {} }] },
    ] {
      expect refusal(appraise(bo, plan)) == (409, "no_such_turbine")
    }
  })
}

test "a newcomer appraises a site, and nothing is claimed or built" with scenarios {
  with_server(() => {
    (_, bo) = (ana_alone(), sign_up("bo"))
    plateau = anonymous().get("/plateau").body

    on_g6 = Site { x: 5_040, y: 4_620 }
    site = appraise(bo, building([on_g6]))
    expect site.json_at("before") == no_earnings and site.int_at("building_cents") == 300_000
    expect site.json_at("after")
      == `{"output_wh":526848,"loss_wh":627171,"sales_cents":3161,"receive_cents":0,"pay_cents":0,"net_cents":3161}`
    expect site.json_at("effects")
      == `[{"owner":"bo","before_wh":0,"after_wh":526848,"gain_cents":3161,"net_gain_cents":3161}]`

    idle = Site { ..on_g6, settings: Map.of_pairs<Text, Setting>([("NW", stopped)]) }
    expect appraise(bo, building([idle])).json_at("effects") == "[]"
    expect anonymous().get("/plateau").body == plateau
    expect claim_plot(bo, "G6").status() == 201 and build(bo, 5_040, 4_620).int_at("number") == 2
  })
}

test "a plan's sites follow the rules for claiming and building" with scenarios {
  with_server(() => {
    (_, bo) = ana_and_bo()
    too_near_his = Site { x: 5_040, y: 4_381 }
    on_g6 = [Site { x: 5_040, y: 4_380 }, Site { x: 5_400, y: 4_200 }, Site { x: 5_400, y: 4_600 }]
    on_e5_to_e7 = [3_600, 4_400, 5_200].map(y => Site { x: 3_600, y })
    for (plan, code) in [
      (building([too_near_his]), "too_near_turbine"),
      (building([Site { x: 3_600, y: 3_600 }, Site { x: 3_600, y: 3_839 }]), "too_near_turbine"),
      (building([Site { x: 4_919, y: 4_200 }]), "too_near_edge"),
      (building([Site { x: 4_200, y: 5_400 }]), "plot_taken"),
      (building([Site { x: 400, y: 400 }]), "not_open"),
      (building(on_g6), "plot_full"),
      (building(on_e5_to_e7), "too_many_plots"),
    ] {
      expect refusal(appraise(bo, plan)) == (409, code)
    }

    expect appraise(bo, Plan { ..building([too_near_his]), remove: [2] }).status() == 200
    expect appraise(bo, building(on_g6[..2])).int_at("building_cents") == 600_000
    expect appraise(bo, building(on_e5_to_e7[..2])).status() == 200
    expect appraise(bo, building([Site { x: 9_600, y: 4_400 }])).status() == 400

    // His plot is still his when it's empty, and a new turbine has no number.
    expect refusal(appraise(bo, Plan { build: on_e5_to_e7, remove: [2] }))
      == (409, "too_many_plots")
    for naming_it in [
      Plan { build: on_g6[..1], changes: [Change { ..turn, turbine: 3 }] },
      Plan { build: on_g6[..1], deals: [Terms { turbine: 3 }] },
    ] {
      expect refusal(appraise(bo, naming_it)) == (409, "no_such_turbine")
    }
  })
}

test "a plan may use land that's open now, or the caller's own in a closed ring" with scenarios {
  with_server(() => {
    owners = ["ana", "bo", "cy", "dee"].map(name => sign_up(name))
    middle = "E5 E6 E7 E8 F5 F6 F7 F8 G5 G6 G7 G8".words().list()
    for at, plot in middle[..11] { expect claim_plot(owners[at / 3], plot).status() == 201 }
    eli = sign_up("eli")
    on_g8 = Site { x: 5_200, y: 6_000 }
    on_d4 = Site { x: 2_800, y: 2_800 }
    expect refusal(appraise(eli, building([on_g8, on_d4]))) == (409, "not_open")

    expect claim_plot(owners[3], "G8").status() == 201
    expect appraise(eli, building([on_d4])).status() == 200
    expect claim_plot(eli, "D4").status() == 201
    for plot in ["E5", "E6"] { expect give_up_plot(owners[0], plot).status() == 204 }
    expect refusal(claim_plot(eli, "D5")) == (409, "not_open")
    expect appraise(eli, building([on_d4])).status() == 200
  })
}

test "a plan with several faults is refused for them in a fixed order" with scenarios {
  with_server(() => {
    (_, bo) = ana_and_bo()
    var plan = Plan {
      without_deals: ["nonsense"],
      remove: [1],
      changes: [Change { ..turn, turbine: 9 }],
      deals: [Terms {}, Terms {}],
      build: [Site { x: 4_919, y: 4_200 }],
    }

    expect refusal(appraise(bo, plan)) == (409, "no_such_deal")
    plan.without_deals = none
    expect refusal(appraise(bo, plan)) == (403, "not_your_turbine")
    plan.remove = none
    expect refusal(appraise(bo, plan)) == (409, "no_such_turbine")
    plan.changes = none
    expect refusal(appraise(bo, plan)) == (409, "already_paid_for")
    plan.deals = none
    expect refusal(appraise(bo, plan)) == (409, "too_near_edge")
    plan.build = none
    expect appraise(bo, plan).status() == 200
  })
}

// Generated sites are on a 270 m grid over nine plots, so that most kinds of refusal are common.
type SiteStep = Int where 0 <= it < 9
type FewSites = List<(SiteStep, SiteStep)> where it.size <= 6

// Claims the site's plot unless it's already theirs, and builds there.
fn claim_and_build(owner: TestClient, x: Int, y: Int) -> Reply {
  built = build(owner, x, y)
  if built.status() != 403 { return built }
  claimed = claim_plot(owner, land.Spot { x, y }.plot().text())
  if claimed.status() == 201 { build(owner, x, y) } else { claimed }
}

test "a plan is refused as it would be for real, or else is worth what it promised" (
  steps: FewSites,
  is_removing: Bool,
) with scenarios {
  with_server(() => {
    (_, bo) = ana_and_bo()
    sites = steps.map(((east, north)) => Site { x: 4_130 + east * 270, y: 3_330 + north * 270 })
    planned =
      appraise(bo, Plan { winds: mix, build: sites, remove: if is_removing { [2] } else { [] } })

    if is_removing { expect take_down(bo, 2).status() == 204 }
    cents = balance("bo")
    for site in sites {
      real = claim_and_build(bo, site.x, site.y)
      if real.status() != 201 {
        expect refusal(planned) == refusal(real)
        return
      }
    }

    expect planned.json_at("after") == appraise(bo, Plan { winds: mix }).json_at("before")
    expect planned.int_at("building_cents") == cents - balance("bo")
  })
}
