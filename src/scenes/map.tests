// The picture of the wakes.
import server/scenarios { anonymous }
import ./helpers { ana_and_bo, owner_of_plot, with_server }

test "the map shows the forecast's wind or a chosen one, and escapes names" with scenarios {
  with_server(() => {
    expect anonymous().get("/map.svg").status() == 200
    _ = ana_and_bo()
    _ = owner_of_plot("<b>", "E5")
    picture = anonymous().get("/map.svg")
    expect picture.header("content-type").starts_with("image/svg+xml")
    expect picture.contains("wind from NW at 8.00 m/s") and picture.body.contains("E5 &lt;b&gt;")
    expect picture.contains("Turbine 1: 1154 kW") and not picture.contains("Turbine 2: 1154 kW")
    expect anonymous().get("/map.svg?from=SE&speed=11").contains("Turbine 2: 3000 kW")
    expect anonymous().get("/map.svg?speed=41").status() == 400
  })
}

// XML forbids these two characters, and a browser shows none of a picture that has one.
test "no owner's name can break the map" with scenarios {
  forbidden = each("\u{FFFE}", "\u{FFFF}")
  with_server(() => {
    _ = owner_of_plot("a{forbidden}b", "E5")
    picture = anonymous().get("/map.svg").body
    expect not picture.contains(forbidden)
    expect picture.contains("E5 a\u{FFFD}b")
  })
}
