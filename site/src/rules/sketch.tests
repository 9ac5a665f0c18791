import ./samples { exit, keyhole, sketch_of, streets_of }

test "a street can only join two loose ends that are on the sheet" {
  var sketch = sketch_of(3, 2, "A0-B0")
  expect not sketch.join(exit("A0"), exit("B1"))
  expect not sketch.join(exit("A1"), exit("C0"))
  expect not sketch.join(exit("A1"), exit("B3"))
  expect sketch.join(exit("A1"), exit("B2"))
  expect sketch.loose_ends() == [exit("A2"), exit("B1")]
}

test "rubbing out a corner takes its streets, and frees its letter" {
  var sketch = sketch_of(3, 4, keyhole)
  sketch.rub_out_corner(1)
  expect sketch.streets == streets_of("A2-C0 C1-D0 D1-D2")
  expect sketch.extend(exit("C2"), Point {}) == exit("B0")
  expect sketch.streets == streets_of("A2-C0 C1-D0 D1-D2 C2-B0")
}

test "a corner is moved by itself, and one that isn't there can't be" {
  var sketch = sketch_of(3, 3, "A0-B0")
  sketch.move_corner(1, Point { x: 7.0, y: -9.0 })
  sketch.move_corner(5, Point { x: 1.0 })
  expect sketch.corners.values() == [Point {}, Point { x: 7.0, y: -9.0 }, Point { x: 300.0 }]
}

test "the starting corner stays" {
  var sketch = sketch_of(3, 4, keyhole)
  sketch.rub_out_corner(0)
  expect sketch == sketch_of(3, 4, keyhole)
}

test "a sheet is full at Z" {
  var sketch = sketch_of(3, 25, "")
  expect not sketch.is_full()
  expect sketch.add_corner(Point {}).map(corner => letter(corner)) == "Z"
  expect sketch.is_full() and sketch.extend(exit("A0"), Point {}) is none
  expect sketch.is_loose(exit("A0"))
}
