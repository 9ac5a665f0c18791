import ./samples { moves_of, sketch_of, town_of, wheel }

test "a corner that was drawn twice gets both letters, and one that wasn't visited gets none" {
  sketch = sketch_of(3, 4, "A1-B0 B1-C0 C1-D0")
  expect real_letters(town_of(3, 4, wheel), sketch, moves_of("1 1 1 0 1 1")) == ["AD", "C", "B", ""]
}

test "a true map's letters begin from where the cart did" {
  sketch = sketch_of(3, 4, "A0-C0 A1-D0 A2-B0 C1-B2 D1-C2 B1-D2")
  expect real_letters(town_of(3, 4, wheel), sketch, []) == ["A", "C", "D", "B"]
}
