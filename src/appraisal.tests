import ./deal { Deal }
import ./land { Spot }
import ./report { Report }
import ./rotor { Setting }
import ./samples { GridStep, Sample, layout_of, owners, sample_layout }
import ./turbine { Turbine }
import ./wind { Direction, Wind }

type FewHours = Int where 1 <= it <= 4
type Hundredths = Int where 200 <= it <= 2_600

fn sample_winds(rows: [(Direction, Hundredths, FewHours)]) -> List<Spell> {
  rows.map(((from, speed, hours)) => Spell {
    from,
    speed: wind.MetersPerSecond.units(speed),
    hours,
  })
}

// The slow model: a real day that has each of the spells' hours in turn.
fn real_day(winds: [Spell], layout: Layout, deals: [Deal] = []) -> Map<Text, Report> {
  weather = winds.flat_map(spell => {
    List.filled(spell.hours, Wind { from: spell.from, speed: spell.speed })
  })

  day.play(1, weather, layout, List.filled_by(deals.size, at => ("{at}", deals[at])))
}

const nothing = Earnings {
  output_wh: 0,
  loss_wh: 0,
  sales_cents: 0,
  receive_cents: 0,
  pay_cents: 0,
  net_cents: 0,
}

fn reported(reports: Map<Text, Report>, owner: Str) -> Earnings {
  summary = reports.get(owner)?.summary else return nothing
  Earnings {
    output_wh: summary.output_wh,
    loss_wh: summary.loss_wh,
    sales_cents: summary.sales_cents,
    receive_cents: summary.to_receive.sum(payment => payment.cents),
    pay_cents: summary.to_pay.sum(payment => payment.cents),
    net_cents: summary.net_cents,
  }
}

test "each side of an appraisal is what a real day reports" (
  standing: List<Sample>,
  rebuilt: List<Sample>,
  rows: List<(Direction, Hundredths, FewHours)>,
) {
  winds = sample_winds(rows)
  prospect = Prospect {
    layout_before: sample_layout(standing),
    layout_after: sample_layout(rebuilt),
  }

  (first, second) =
    (real_day(winds, prospect.layout_before), real_day(winds, prospect.layout_after))
  for owner in owners {
    (before, after) = (reported(first, owner), reported(second, owner))
    appraised = appraise(owner, winds, prospect)
    expect appraised.before == before and appraised.after == after

    effect = Effect {
      owner: owner.upper_ascii(),
      before_wh: before.output_wh,
      after_wh: after.output_wh,
      gain_cents: after.sales_cents - before.sales_cents,
      net_gain_cents: after.net_cents - before.net_cents,
    }

    listed = appraised.effects.filter(each => each.owner == effect.owner)
    if before.output_wh == after.output_wh {
      expect listed == []
    } else {
      expect listed == [effect]
    }

    expect appraised.effects.map(each => -each.gain_cents).is_sorted()
  }
}

data SampleDeal { turbine: GridStep, row: GridStep, is_in_table: Bool, cents: deal.HourlyCents }

// Each is for a turbine and a wind that there is, so that many pay. One end of each is Ann, and the
// other is `payer` if the turbine is hers.
fn anns_deals(
  sampled: [SampleDeal],
  winds: [Spell],
  layout: Layout,
  payer: Str = "bo",
) -> List<Deal> {
  sampled.filter_map(sample => {
    turbine = try layout.turbines.get(sample.turbine + 1)
    from = winds.get(sample.row)?.from else Direction.w
    setting = if sample.is_in_table { turbine.setting_for(from) } else { Setting {} }
    Deal {
      terms: Terms {
        turbine: sample.turbine + 1,
        from,
        setting,
        cents_per_hour: sample.cents,
        days: 1,
      },
      payer: if turbine.owner == "ann" { payer } else { "ann" },
      payee: turbine.owner,
      offered_by_payer: true,
      first_day: 1,
    }
  })
}

test "running and proposed deals pay what they would on a real day" (
  standing: List<Sample>,
  rows: List<(Direction, Hundredths, FewHours)>,
  agreed: List<SampleDeal>,
  wanted: List<SampleDeal>,
) {
  (winds, layout) = (sample_winds(rows), sample_layout(standing))
  (running, proposed) = (anns_deals(agreed, winds, layout), anns_deals(wanted, winds, layout))
  prospect = Prospect {
    layout_before: layout,
    layout_after: layout,
    running,
    proposed: proposed.map(each => each.terms),
  }

  appraised = appraise("ann", winds, prospect)
  expect appraised.before == reported(real_day(winds, layout, running), "ann")
  expect appraised.after == reported(real_day(winds, layout, running + proposed), "ann")
  expect appraised.deals == proposed.map(only => {
    report = real_day(winds, layout, [only]).get(only.payer) else panic("a payer gets a report")
    Due { hours: report.summary.to_pay[0].hours.size, cents: report.summary.to_pay[0].cents }
  })
}

// Puts those settings in the first turbines' tables, and takes down one turbine if it's Ann's.
fn changed_by_ann(take layout: Layout, settings: [Setting], removed: TurbineNumber) -> Layout {
  for at, setting in settings {
    edit turbine = layout.turbines.get(at + 1) else break
    turbine.settings = Map.of(Direction.all, from => (from, setting))
  }

  if layout.turbines.get(removed)?.owner == "ann" { _ = layout.turbines.swap_remove(removed) }
  layout
}

test "each owner's net gain is the difference between two real days" (
  standing: List<Sample>,
  rows: List<(Direction, Hundredths, FewHours)>,
  settings: List<Setting>,
  removed: GridStep,
  with_bo: List<SampleDeal>,
  with_cy: List<SampleDeal>,
  wanted: List<SampleDeal>,
) {
  (winds, before) = (sample_winds(rows), sample_layout(standing))
  running = anns_deals(with_bo, winds, before) + anns_deals(with_cy, winds, before, payer: "cy")
  after = changed_by_ann(before, settings, removed)

  // A real deal needs a payer, so a stranger pays for those that Ann proposes for her own turbines.
  proposed = anns_deals(wanted, winds, after, payer: "stranger")
  var with_stranger = copy after
  with_stranger.names["stranger"] = "STRANGER"
  surviving = running.filter(each => after.turbines.has(each.terms.turbine))
  first = real_day(winds, before, running)
  second = real_day(winds, with_stranger, surviving + proposed)

  expected = owners.filter_map(owner => {
    (was, now) = (reported(first, owner), reported(second, owner))
    gain_cents = now.sales_cents - was.sales_cents
    net_gain_cents =
      gain_cents + (now.receive_cents - was.receive_cents) - (now.pay_cents - was.pay_cents)
    if now.output_wh == was.output_wh and net_gain_cents == 0 { return none }
    Effect {
      owner: owner.upper_ascii(),
      before_wh: was.output_wh,
      after_wh: now.output_wh,
      gain_cents,
      net_gain_cents,
    }
  })

  prospect = Prospect {
    layout_before: before,
    layout_after: after,
    running,
    proposed: proposed.map(each => each.terms),
  }

  appraised = appraise("ann", winds, prospect)
  expect appraised.effects == expected.sorted_by(each => -each.gain_cents)
  expect (appraised.effects.first_where(each => each.owner == "ANN")?.net_gain_cents else 0)
    == appraised.after.net_cents - appraised.before.net_cents
}

test "owners who gain the same are listed by name, whatever their ids" {
  in_a_column =
    List.filled_by(3, i => Turbine { owner: owners[i], spot: Spot { x: 0, y: i * 800 } })
  names = Map.of_pairs<Text, Text>([("ann", "zoe"), ("bo", "abe"), ("cy", "max")])
  prospect = Prospect {
    layout_before: Layout { ..layout_of([]), names },
    layout_after: Layout { ..layout_of(in_a_column), names },
  }

  appraised = appraise("ann", [Spell { from: :w, speed: 8 }], prospect)
  expect appraised.effects.map(effect => effect.owner) == ["abe", "max", "zoe"]
}

test "a turbine alone makes about 12,870 MWh a year" {
  alone = layout_of([Turbine { owner: "ann", spot: Spot { x: 400, y: 400 } }])
  prospect = Prospect { layout_before: alone, layout_after: alone }
  year = appraise("ann", climate.typical_year, prospect).before
  expect (year.output_wh - 12_870_000_000).abs() <= 128_700_000 and year.loss_wh == 0
}
