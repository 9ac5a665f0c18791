import ./samples { exit, keyhole, sketch_of, streets_of }

test "a street can only join two loose ends that are on the sheet" {
  var sketch = sketch_of(3, 2, "A1-B1")
  expect not sketch.join(exit("A1"), exit("B2"))
  expect not sketch.join(exit("A2"), exit("C1"))
  expect not sketch.join(exit("A2"), exit("B4"))
  expect sketch.join(exit("A2"), exit("B3"))
  expect sketch.loose_ends() == [exit("A3"), exit("B2")]
}

test "rubbing out a corner takes its streets, and frees its letter" {
  var sketch = sketch_of(3, 4, keyhole)
  sketch.rub_out_corner(1)
  expect sketch.streets == streets_of("A3-C1 C2-D1 D2-D3")
  expect sketch.extend(exit("C3"), Point {}) == exit("B1")
  expect sketch.streets == streets_of("A3-C1 C2-D1 D2-D3 C3-B1")
}

test "a corner is moved by itself, and one that isn't there can't be" {
  var sketch = sketch_of(3, 3, "A1-B1")
  sketch.move_corner(1, Point { x: 7.0, y: -9.0 })
  sketch.move_corner(5, Point { x: 1.0 })
  expect sketch.corners.values() == [Point {}, Point { x: 7.0, y: -9.0 }, Point { x: 300.0 }]
}

test "the starting corner stays" {
  var sketch = sketch_of(3, 4, keyhole)
  sketch.rub_out_corner(0)
  expect sketch == sketch_of(3, 4, keyhole)
}

test "a sheet is full at Z" {
  var sketch = sketch_of(3, 25, "")
  expect not sketch.is_full()
  expect sketch.add_corner(Point {}).map(corner => letter(corner)) == "Z"
  expect sketch.is_full() and sketch.extend(exit("A1"), Point {}) is none
  expect sketch.is_loose(exit("A1"))
}
