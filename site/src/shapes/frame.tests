test "a frame has a margin, and a least size" {
  points = [Point { x: 10.0, y: 0.0 }, Point { x: 210.0, y: 20.0 }]
  expect Frame.around(points, 5.0, least: 100.0).view_box() == "5.0 -40.0 210.0 100.0"
}

test "a pixel is found in an element that's wider than the frame" {
  frame = Frame { middle: Point { x: 50.0 }, size: Point { x: 100.0, y: 100.0 } }
  point = frame.point_at(Point { x: 400.0, y: 0.0 }, Point { x: 400.0, y: 200.0 })
  expect point == Point { x: 150.0, y: -50.0 }
}
