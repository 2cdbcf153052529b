test "the compass points go clockwise from north in equal steps" {
  for point in Direction.all {
    angle = (F64(Int(point)) * 22.5).to_radians()
    expect F64(point.east) == (angle.sin() * 10_000.0).round()
    expect F64(point.north) == (angle.cos() * 10_000.0).round()
  }
}

test "a direction's name reads back" (point: Direction) {
  expect Direction.read(point.text()) == point
}

test "a north wind reaches the north first, and has the west on its right" {
  (northwest, southeast) = (Spot { x: 0, y: 100 }, Spot { x: 100, y: 0 })
  expect Direction.n.depth(northwest) < Direction.n.depth(southeast)
  expect Direction.n.offset(northwest) > Direction.n.offset(southeast)
}

test "a west wind reaches the west first, and has the south on its right" {
  (northwest, southeast) = (Spot { x: 0, y: 100 }, Spot { x: 100, y: 0 })
  expect Direction.w.depth(northwest) < Direction.w.depth(southeast)
  expect Direction.w.offset(northwest) < Direction.w.offset(southeast)
}
