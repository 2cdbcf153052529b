const westerly = Wind { from: :w, speed: 8 }

fn placed(number: Int, x: Int, y: Int, wanted: Setting = Setting {}) -> Placed {
  Placed { number, spot: Spot { x, y }, wanted }
}

fn find_flow(flows: [Flow], number: Int) -> Flow {
  flows.first_where(flow => flow.turbine.number == number) else panic("no such turbine")
}

fn total_wh(wind: Wind, turbines: [Placed]) -> Int {
  blow(wind, turbines).sum(flow => rotor.output_wh(flow.turbine.wanted, wind, flow.speed))
}

test "the turbine behind is slowed, whichever that is" {
  pair = [placed(1, 1_000, 1_000), placed(2, 1_600, 1_000)]
  expect blow(westerly, pair).map(flow => (flow.turbine.number, flow.speed)) == [(1, 8), (2, 5.86)]
  expect find_flow(blow(Wind { from: :e, speed: 8 }, pair), 1).speed == 5.86
  expect blow(Wind { from: :n, speed: 8 }, pair).all(flow => flow.speed == 8)
}

test "a stopped or parked turbine leaves no wake" {
  behind = placed(2, 1_600, 1_000)
  expect blow(westerly, [placed(1, 1_000, 1_000, Setting { power: 0 }), behind])[1].speed == 8
  storm = Wind { from: :w, speed: 25 }
  expect blow(storm, [placed(1, 1_000, 1_000), behind])[1].shades.is_empty()
}

test "angling a rotor the right way gains the pair more than it costs" {
  behind_and_left = placed(2, 1_600, 1_040)
  [left, straight, right] = [-20, 0, 20].map(yaw => {
    total_wh(westerly, [placed(1, 1_000, 1_000, Setting { yaw }), behind_and_left])
  }) else panic("there are three")

  expect left < straight < right
}

// Generated turbines stand close together on a coarse grid, so that wakes and ties are common.
type GridStep = Int where 0 <= it < 8
data Crowded { east: GridStep, north: GridStep, wanted: Setting }

fn crowd(members: [Crowded]) -> List<Placed> {
  List.filled_by(members.size, i => {
    placed(i, members[i].east * 120, members[i].north * 120, members[i].wanted)
  })
}

test "a turbine meets the same air without those that aren't upwind of it" (
  wind: Wind,
  members: List<Crowded>,
) {
  turbines = crowd(members)
  flows = blow(wind, turbines)
  for turbine in turbines {
    upwind = turbines.filter(other => wind.from.depth(other.spot) < wind.from.depth(turbine.spot))
    expect find_flow(blow(wind, upwind + [turbine]), turbine.number)
      == find_flow(flows, turbine.number)
  }
}

test "a wake is within rounding of the textbook formulas" (yaw: rotor.Yaw) {
  angle = F64(yaw).to_radians()
  share = angle.cos().powi(2)
  strength = 0.56 * (share + share.powi(3)) / 2.0
  skew = strength * (2.0 - strength) / 2.0 * angle.sin()
  wake = wake_behind(Setting { yaw }, westerly, 8)
  for behind in [240, 600, 2_000, 13_000] {
    growth = 1.0 + 2.0 * F64(behind) / 22.0 / 120.0
    for right in -300..=300 by 25 {
      miss = (F64(right) - skew * F64(behind) / growth).abs() / (60.0 * growth + 60.0)
      expected = if miss < 1.0 {
        strength / growth.powi(2) * (1.0 - miss * miss).powi(2)
      } else {
        0.0
      }

      expect (F64(wake.deficit_at(behind, right)) / 10_000.0 - expected).abs() < 0.01
    }
  }
}

test "wakes combine as the root of their squares, and can't reverse the wind" {
  expect slowed(10, [Shade { source: 1, deficit: 3_000 }, Shade { source: 2, deficit: 4_000 }]) == 5
  expect slowed(10, List.filled(5, Shade { source: 1, deficit: 5_000 })) == 0
}
