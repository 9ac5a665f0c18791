import ./samples { exit, sketch_of, streets_of }

test "the pencil draws a corner for each new street, and none for going back" {
  var sheet = Sheet { sketch: Sketch(3) }
  sheet.catch_up([1, 2, 0])
  sheet.catch_up([1, 2, 0, 1, 2])
  expect sheet.sketch.streets == streets_of("A2-B1 B3-C1 A1-D1")
}

test "what was rubbed out stays out until the trail is retraced" {
  var sheet = Sheet { sketch: sketch_of(3, 1, ""), drives: 2 }
  sheet.catch_up([1, 0, 1])
  expect sheet.sketch.streets == streets_of("A3-B1")
  sheet.retrace([1, 0, 1])
  expect sheet.sketch.streets == streets_of("A3-B1 A2-C1")
}

test "the pencil waits while the cart is off the map" {
  var sheet = Sheet { sketch: Sketch(3), drives: 1 }
  sheet.catch_up([1, 1])
  expect sheet.sketch == Sketch(3)
}

test "the pencil stops when the sheet is full" {
  var sheet = Sheet { sketch: Sketch(4) }
  sheet.catch_up(List.filled(40, Turn(2)))
  expect sheet.sketch.is_full() and sheet.sketch.streets.pairs().size == 25
}
