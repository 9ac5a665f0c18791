// What can be told once the fog has lifted: where the cart really went, and which of the map's
// letters belongs to which real corner.
import ./judge { find_pairing }
import ./round { Bottles, Move, start, turns_of }
import ./sketch { Sketch, letter }
import ./streets { Exit }
import ./town { Town }
import ./trail { follow, is_on_sheet }

// `arrival` is the real exit that the cart came in by, and `bottles` is where they were as it left.
pub data Stop { arrival: Exit, bottles: Bottles }

// The moves have to be ones that were really made.
pub fn real_stops(town: Town, moves: [Move]) -> List<Stop> {
  var stops = List<Stop>(), stop = Stop { arrival: start, bottles: Bottles {} }
  for move in moves {
    match move {
      :drive(turn) => {
        stops.push(stop)
        stop.arrival = town.across(stop.arrival.turned(turn, town.ways))
      }
      :set_down(bottle) => stop.bottles.put(bottle, :at(stop.arrival.corner))
      :collect(bottle) => stop.bottles.put(bottle, :on_cart)
    }
  }

  stops.push(stop)
  stops
}

// The letters for each real corner. A true map has one each. Otherwise they're whatever the map
// called that corner when the cart was there, which may be several letters or none.
pub fn real_letters(town: Town, sketch: Sketch, moves: [Move]) -> List<Text> {
  if find_pairing(sketch, town) is some(pairing) { return pairing.map(exit => letter(exit.corner)) }
  drawn = follow(sketch, turns_of(moves))
  var letters = List.filled(town.size, Text(""))
  for index, stop in real_stops(town, moves) {
    if not is_on_sheet(drawn[index].corner) { continue }
    name = letter(drawn[index].corner)
    if not letters[stop.arrival.corner].contains(name) { letters[stop.arrival.corner].add(name) }
  }

  letters
}
