import ../rules/samples { evidence_in, moves_of }

test "driving about before the first bottle is left costs nothing" {
  expect legs_of(evidence_in(:souper, 1, "G g " + "1 2 2 ".repeat(100)).notes).is_empty()
}

test "the later moves are those after the longest stretch, and the latest if they tie" {
  (moves, later) = each(
    ("G 1 0 g 1 1 G 2 0 g 2 B 1", some("G 2 0 g 2 B 1")),
    ("G 1 0 g 1 G 2 0 g 2 2 B 1", some("B 1")),
    ("G 1 0 g 1 1 G 2 0 g 2 2 B 1", some("B 1")),
    ("G 1 0 g 1 1 1 G 2 0 g 2 2 G g 2 2 B 1", some("B 1")),
    ("G 1 0 g 1 B 1 1 1 1", some("B 1 1 1 1")),
    ("1 1 1 G 1 0 g 2 B 1", some("B 1")),
    ("G 1 0 g 1", some("")),
    ("1 1 G 1 0 g B 1", none),
    ("", none),
  )

  notes = evidence_in(:souper, 1, moves).notes
  ending = later.map(text => notes[notes.size - moves_of(text).size..])
  expect after_longest_stretch(legs_of(notes)) == ending.map(last => legs_of(last))
}
