import ./samples { exit, keyhole, moves_of, pyramid, town_of }

fn gold_after(streets: Str, moves: [Move]) -> List<Seen> {
  take_notes(town_of(3, 4, streets), moves).map(note => note.sight.gold)
}

test "a bottle is found again after going round a block" {
  moves: List<Move> = [:set_down(:gold), :drive(1), :drive(1), :drive(1), :collect(:gold)]
  expect gold_after(pyramid, moves) == [:here, :out_of_sight, :out_of_sight, :here, :on_cart]
}

test "a bottle is found again after going back" {
  moves: List<Move> = [:set_down(:gold), :drive(2), :drive(0)]
  expect gold_after(pyramid, moves) == [:here, :out_of_sight, :here]
}

test "a loop comes straight back to its own corner" {
  moves: List<Move> = [:drive(2), :drive(1), :set_down(:gold), :drive(1), :drive(1)]
  expect gold_after(keyhole, moves) == [:on_cart, :on_cart, :here, :here, :out_of_sight]
}

test "a bottle can't be set down twice, or collected from afar" {
  var round = Round(town_of(3, 4, pyramid))
  expect not round.make(:collect(:blue))
  expect round.make(:set_down(:blue)) and not round.make(:set_down(:blue))
  expect round.make(:drive(1))
  expect not round.make(:collect(:blue)) and not round.make(:set_down(:blue))
  expect round.sight() == Sight { gold: :on_cart, blue: :out_of_sight }
}

test "a move that can't be made isn't noted or counted" {
  notes =
    take_notes(town_of(3, 4, pyramid), [:drive(3), :drive(1), :collect(:gold), :set_down(:gold)])
  expect notes.map(note => note.move) == [:drive(1), :set_down(:gold)]
  expect streets_driven(notes) == 1
  expect last_sight(notes) == Sight { gold: :here }
}

test "the real stops have the bottles as they were left" {
  stops = real_stops(town_of(3, 4, pyramid), moves_of("G 1 B 0 g"))
  expect stops.map(stop => stop.arrival) == [exit("A1"), exit("C1"), exit("A2")]
  expect stops[1].bottles == Bottles { gold: :at(0), blue: :at(2) }
  expect stops[2].bottles == Bottles { blue: :at(2) }
}

test "the real stops leave out a move that couldn't be made" {
  town = town_of(3, 4, pyramid)
  expect real_stops(town, moves_of("G 3 1 G g 0")) == real_stops(town, moves_of("G 1 0"))
}
