// What can be told once the fog has lifted: which of the map's letters belongs to which real
// corner.
import ./judge { find_pairing }
import ./round { Move, real_stops, turns_of }
import ./sketch { Sketch, letter }
import ./town { Town }
import ./trail { follow, is_on_sheet }

// The letters for each real corner. A true map has one each. Otherwise they're whatever the map
// called that corner when the cart was there, which may be several letters or none.
pub fn real_letters(town: Town, sketch: Sketch, moves: [Move]) -> List<Text> {
  if find_pairing(sketch, town) is some(pairing) { return pairing.map(exit => letter(exit.corner)) }
  drawn = follow(sketch, turns_of(moves))
  var letters = List.filled(town.size, Text(""))
  for index, stop in real_stops(town, moves) {
    if not is_on_sheet(drawn[index].corner) { continue }
    name = letter(drawn[index].corner)
    if not letters[stop.arrival.corner].contains(name) { letters[stop.arrival.corner].add(name) }
  }

  letters
}
