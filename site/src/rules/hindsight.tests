import ./samples { moves_of, pyramid, sketch_of, town_of }

test "a corner that was drawn twice gets both letters, and one that wasn't visited gets none" {
  sketch = sketch_of(3, 4, "A2-B1 B2-C1 C2-D1")
  expect real_letters(town_of(3, 4, pyramid), sketch, moves_of("1 1 1 0 1 1"))
    == ["AD", "C", "B", ""]
}

test "a true map's letters begin from where the cart did" {
  sketch = sketch_of(3, 4, "A1-C1 A2-D1 A3-B1 C2-B3 D2-C3 B2-D3")
  expect real_letters(town_of(3, 4, pyramid), sketch, []) == ["A", "C", "D", "B"]
}
