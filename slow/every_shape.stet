// Has the search go through every town of the two largest districts, and compares how many it finds
// with the known counts of rooted planar maps (the OEIS's A002005 and A000168). If it missed any, a
// map could be called proved when it wasn't. Run this after any change to the search:
//
//     stet build slow/every_shape.stet && tmp/every_shape
import ../site/src/checking/search { Briefing, find_town }
import ../site/src/planning/district { District }

fn main() -> u8 {
  for (district, known) in [
    (District.curdle, 2916 + 24_057 + 208_494),
    (District.souper, 54_912 + 786_432 + 11_824_384),
  ] {
    var count = 0
    _ = find_town(Briefing.of(district), [], limit: Int.max_value(), is_wanted: shape => {
      if not shape.is_flat() { panic("the search only finds flat towns") }
      count += 1
      false
    }) catch _ {
      panic("there's no limit")
    }

    Console.print(
      "{district.title} has {known.with_commas()} towns, and it found {count.with_commas()}."
    )
    if count != known { return 1 }
  }

  0
}
