import ./deal { Terms }
import ./land { Spot }
import ./report { OwnerShare, TurbineShare }
import ./rotor { Setting }
import ./samples {
  GridStep, OwnerIndex, Sample, WholeSpeed, layout_of, owners, sample_layout, sample_weather,
}

fn report_of(reports: Map<Text, Report>, owner: Str) -> Report {
  reports.get(owner) else panic("they have no report")
}

// Ann's turbine is 600 m west of Bo's.
fn pair(anns_settings: Map<Direction, Setting> = Map()) -> Layout {
  layout_of([
    Turbine { owner: "ann", spot: Spot { x: 400, y: 400 }, settings: anns_settings },
    Turbine { owner: "bo", spot: Spot { x: 1_000, y: 400 } },
  ])
}

const westerly = Wind { from: :w, speed: 8 }
const easterly = Wind { from: :e, speed: 8 }

test "neighbors shade each other as the wind turns" {
  // An hour at 8 m/s gives 1,154,019 Wh, and one at 5.86 m/s in a wake gives 700,458 less.
  reports = play(7, [westerly, westerly, easterly], pair())
  (ann, bo) = (report_of(reports, "ann"), report_of(reports, "bo"))
  expect ann.summary.day == 7 and ann.summary.output_wh == 3 * 1_154_019 - 700_458
  expect ann.summary.sales_cents == 16_569
  expect ann.summary.shaded_by == [OwnerShare { owner: "BO", wh: 700_458 }]
  expect ann.summary.shaded == [OwnerShare { owner: "BO", wh: 2 * 700_458 }]
  expect bo.turbines[0].shaded_by == [TurbineShare { turbine: 1, owner: "ANN", wh: 2 * 700_458 }]
  expect bo.turbines[0].hours.map(each => each.speed) == [5.86, 5.86, 8]
}

test "each hour uses the table's row for its own wind" {
  reports = play(1, [westerly, easterly], pair(Map.of_pairs([(Direction.w, Setting { power: 0 })])))
  expect report_of(reports, "ann").turbines[0].hours.map(each => each.used?.power) == [0, 100]
  expect report_of(reports, "bo").summary.loss_wh == 0
}

test "an empty plateau has no reports" { expect play(1, [westerly], layout_of([])).is_empty() }

fn wh_for(shares: [OwnerShare], owner: Str) -> Int {
  shares.filter(share => share.owner == owner.upper_ascii()).sum(share => share.wh)
}

test "output and blame add up to what the turbines would make alone, and both sides agree" (
  samples: List<Sample>,
  hours: List<(Direction, WholeSpeed)>,
) {
  (layout, weather) = (sample_layout(samples), sample_weather(hours))
  reports = play(1, weather, layout)
  for owner, each in reports {
    alone_wh = layout.turbines.values().filter(turbine => turbine.owner == owner).sum(turbine => {
      report_of(play(1, weather, layout_of([turbine])), owner).summary.output_wh
    })

    expect each.summary.output_wh + each.summary.shaded_by.sum(share => share.wh) == alone_wh
    for neighbor, theirs in reports {
      expect wh_for(each.summary.shaded_by, neighbor) == wh_for(theirs.summary.shaded, owner)
    }
  }
}

const turned_aside = Setting { yaw: 20 }

// Bo pays Ann 5 euros an hour on days 3 and 4, to turn aside in a west wind.
const steering = Deal {
  terms: Terms { turbine: 1, from: :w, setting: turned_aside, cents_per_hour: 500, days: 2 },
  payer: "bo",
  payee: "ann",
  offered_by_payer: true,
  first_day: 3,
}

fn paid_hours(weather: [Wind], in_every_wind: Setting, deal: Deal = steering) -> List<Int> {
  layout = pair(Map.of(Direction.all, from => (from, in_every_wind)))
  report_of(play(3, weather, layout, [("d", deal)]), "bo").summary.to_pay[0].hours
}

test "a deal doesn't pay in another wind, a calm, a gale that overrides the yaw, or a storm" {
  weather = sample_weather([(:w, 8), (:wnw, 8), (:w, 2), (:w, 15), (:w, 25), (:w, 14)])
  expect paid_hours(weather, turned_aside) == [0, 5]
}

test "a deal doesn't pay for a setting that's only close" {
  close =
    each(Setting {}, Setting { yaw: 19 }, Setting { yaw: -20 }, Setting { yaw: 20, power: 99 })
  expect paid_hours([westerly], close).is_empty()
}

test "a promise to stop doesn't pay when the turbine was parked anyway" {
  stopped = Setting { power: 0 }
  deal = Deal { ..steering, terms: Terms { ..steering.terms, setting: stopped } }
  expect paid_hours(sample_weather([(:w, 2), (:w, 8), (:w, 20), (:w, 25)]), stopped, deal) == [1, 2]
}

test "a deal pays only once it's accepted, and only on its days" {
  layout = pair(Map.of_pairs([(Direction.w, turned_aside)]))
  for day in 1..=6 {
    deals: List<(Text, Deal)> = [
      ("accepted", steering),
      ("offer", Deal { ..steering, first_day: none }),
    ]
    ann = report_of(play(day, [westerly, westerly], layout, deals), "ann").summary
    expect ann.net_cents - ann.sales_cents == if day is 3 | 4 { 1_000 } else { 0 }
  }
}

test "deals move money between owners, and never make or lose any" (
  samples: List<Sample>,
  hours: List<(Direction, WholeSpeed)>,
  payer: OwnerIndex,
) {
  (layout, weather) = (sample_layout(samples), sample_weather(hours))
  deals = layout.turbines.map((turbine, promised) => {
    from = weather.first()?.from else Direction.w
    terms = Terms { ..steering.terms, turbine, from, setting: promised.setting_for(from) }
    ("deal {turbine}", Deal { ..steering, terms, payer: owners[payer], payee: promised.owner })
  })

  summaries = play(3, weather, layout, deals).values().map(each => each.summary)
  expect summaries.sum(each => each.net_cents) == summaries.sum(each => each.sales_cents)
}

type DayOffset = Int where -3 <= it <= 1
type ShortTerm = Int where 1 <= it <= 3

// `starts` counts from the day that's played, and is none for an offer.
data SampleDeal {
  turbine: GridStep,
  payer: OwnerIndex,
  hour: GridStep,
  is_in_table: Bool,
  starts: DayOffset?,
  days: ShortTerm,
}

// Each deal is for a turbine and a wind that the day has, so that many of them pay.
fn sample_deals(
  samples: [SampleDeal],
  day: Int,
  weather: [Wind],
  layout: Layout,
) -> List<(Text, Deal)> {
  var deals = List<(Text, Deal)>()
  for at, sample in samples {
    turbine = sample.turbine + 1
    promised = layout.turbines.get(turbine) else continue
    from = weather.get(sample.hour)?.from else Direction.w
    setting = if sample.is_in_table { promised.setting_for(from) } else { turned_aside }
    deals.push(
      (
        "deal {at}",
        Deal {
          terms: Terms { turbine, from, setting, cents_per_hour: 100 + at, days: sample.days },
          payer: owners[sample.payer],
          payee: promised.owner,
          offered_by_payer: true,
          first_day: sample.starts.map(offset => day + offset),
        },
      )
    )
  }

  deals
}

test "an owner's report is the same without the deals that they aren't a party to" (
  samples: List<Sample>,
  hours: List<(Direction, WholeSpeed)>,
  sampled: List<SampleDeal>,
) {
  (layout, weather) = (sample_layout(samples), sample_weather(hours))
  day = each(1, 1_000_000_000)
  deals = sample_deals(sampled, day, weather, layout)
  reports = play(day, weather, layout, deals)
  for owner in owners {
    own = deals.filter(((_, deal)) => deal.payer == owner or deal.payee == owner)
    expect play(day, weather, layout, own).get(owner) == reports.get(owner)
  }
}

// Standing upwind isn't enough to be blamed, which is as far as the claims on `play` go.
test "an upwind turbine whose wake passes by, or that's stopped, isn't blamed" {
  stopped = Map.of_pairs([(Direction.w, Setting { power: 0 })])
  layout = layout_of([
    Turbine { owner: "cy", spot: Spot { x: 400, y: 1_200 } },
    Turbine { owner: "bo", spot: Spot { x: 1_000, y: 400 } },
    Turbine { owner: "cy", spot: Spot { x: 700, y: 400 }, settings: stopped },
    Turbine { owner: "ann", spot: Spot { x: 400, y: 400 } },
  ])

  reports = play(1, [westerly], layout)
  expect report_of(reports, "bo").turbines[0].shaded_by
    == [TurbineShare { turbine: 4, owner: "ANN", wh: 700_458 }]
  expect report_of(reports, "cy").summary.shaded.is_empty()
}
