import ./wind { Direction }

fn unshaded_wh(setting: Setting, speed: Speed) -> Int {
  output_wh(setting, Wind { from: Direction.w, speed }, speed)
}

test "output grows with the cube of the speed, from a light breeze up to 3 MW" {
  expect unshaded_wh(Setting {}, 2.99) == 0
  expect unshaded_wh(Setting {}, 3) == 60_856
  expect unshaded_wh(Setting {}, 5.5) == 375_000
  expect unshaded_wh(Setting {}, each(11, 24.99)) == 3_000_000
  expect unshaded_wh(Setting {}, 25) == 0
}

test "angling a rotor or holding it back costs output" {
  expect unshaded_wh(Setting { yaw: each(-30, 30) }, 11) == 2_252_400
  expect unshaded_wh(Setting { power: 40 }, 5.5) == 150_000
  expect unshaded_wh(Setting { power: 0 }, 11) == 0
}

test "a gale overrides the yaw, and a storm or a calm parks the turbine" {
  wanted = Setting { yaw: 20, power: 80 }
  expect setting_used(wanted, Wind { from: :w, speed: 14.99 }, 10) == wanted
  expect setting_used(wanted, Wind { from: :w, speed: 15 }, 10) == Setting { yaw: 0, power: 80 }
  expect setting_used(wanted, Wind { from: :w, speed: 25 }, 10) is none
  expect setting_used(wanted, Wind { from: :w, speed: 4 }, 2.99) is none
}

test "slower air never gives more output" (wanted: Setting, wind: Wind, a: Speed, b: Speed) {
  expect output_wh(wanted, wind, min(a, b)) <= output_wh(wanted, wind, max(a, b))
}

test "the share taken falls with yaw, power and a wind above the rated speed" {
  wind = Wind { from: :w, speed: 22 }
  expect share_taken(Setting {}, wind, 11) == whole
  expect share_taken(Setting {}, wind, 22) == whole / 8
  expect share_taken(Setting { power: 50 }, wind, 11) == whole / 2
  expect share_taken(Setting { yaw: 30 }, Wind { from: :w, speed: 11 }, 11) == 7_508
}

test "the sine is good to a thousandth" {
  for yaw in -30..=30 {
    expect (F64(sine(yaw)) - F64(yaw).to_radians().sin() * 10_000.0).abs() < 10.0
  }
}
