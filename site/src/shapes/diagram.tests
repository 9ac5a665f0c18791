import ../rules/samples { exit, keyhole, sketch_of }

test "a lone corner has the road just used at the bottom, and its next exit on the left" {
  diagram = Diagram(Sketch(4))
  expect diagram.along(exit("A1"), 10.0).distance_to(Point { y: 10.0 }) < 0.001
  expect diagram.along(exit("A2"), 10.0).distance_to(Point { x: -10.0 }) < 0.001
}

test "two corners that share one street face each other" {
  curve = Diagram(sketch_of(3, 2, "A3-B2")).curve(exit("A3"), exit("B2"))
  expect curve.from.distance_to(Point { x: 20.0 }) < 0.001
  expect curve.at(0.5).distance_to(Point { x: 75.0 }) < 0.001
  expect curve.to.distance_to(Point { x: 130.0 }) < 0.001
}

test "streets leave a corner in clockwise order, wherever the corners are" (places: [(i8, i8)]) {
  var sketch = sketch_of(3, 4, keyhole)
  for corner, (x, y) in places { sketch.move_corner(corner, Point { x: F64(x), y: F64(y) }) }
  diagram = Diagram(sketch)
  for near, far in sketch.streets.ends {
    next = near.turned(1, 3)
    middle = sketch.corners[near.corner]
    first = diagram.curve(near, far).from - middle
    second = diagram.curve(next, sketch.streets.ends[next]).from - middle
    expect first.cross(second) > 0.0
  }
}

test "a trail that keeps turning one way doesn't land on itself" {
  var sketch = Sketch(3), arrival = exit("A1")
  for _ in 0..12 {
    loose = arrival.turned(1, 3)
    place = Diagram(sketch).room_beyond(loose)
    expect sketch.corners.all((_, other) => other.distance_to(place) > 100.0)
    arrival = sketch.extend(loose, place) else panic("there's room")
  }
}

test "a street that sets off the wrong way doesn't double back through its own corners" {
  var sketch = sketch_of(3, 4, "A1-C1 A2-B1 A3-D1 B2-C3 B3-D2 C2-D3")
  places = [Point { x: -80.0 }, Point { x: 80.0 }, Point { y: -170.0 }, Point { y: 170.0 }]
  for corner, place in places { sketch.move_corner(corner, place) }
  diagram = Diagram(sketch)
  expect diagram.bend(exit("C2"), exit("D3")) > 1.9
  line = diagram.curve(exit("C2"), exit("D3")).line(40)
  expect line[3..38].all(point => places.all(place => point.distance_to(place) > 28.0))
}

test "a street between a crossroads' opposite exits goes round the corner" {
  line = Diagram(sketch_of(4, 1, "A1-A3")).curve(exit("A1"), exit("A3")).line(40)
  expect line[20].length() > loose_length
}

test "every loop stays clear of its corner and its loose ends, however it faces" (x: i8, y: i8) {
  ways = each(3, 4)
  (near, far) = (Exit { corner: 0, slot: each(0..ways) }, Exit { corner: 0, slot: each(0..ways) })
  var sketch = Sketch(ways)
  if not sketch.join(near, far) { return }

  // A corner swivels to face its neighbor.
  _ = sketch.extend(sketch.loose_ends()[0], Point { x: F64(x), y: F64(y) })
  diagram = Diagram(sketch)
  line = diagram.curve(near, far).line(40)
  expect line[2..39].all(point => point.length() > corner_radius + 6.0)
  for loose in sketch.loose_ends().filter(end => end.corner == 0) {
    expect line.all(point => point.distance_to(diagram.along(loose, loose_length)) > 20.0)
  }
}
