// Goes through every flat town that fits a briefing and a notebook.
//
// It begins with one corner, and follows the notebook until the cart takes a road that has no
// street yet. That road may lead to a new corner, or to another loose end of the same block, since
// any other street would cross one that's there. It tries each, and drops a draft as soon as a
// bottle is in the wrong place. Once the notebook runs out, it joins up the rest in the same way.
import ../planning/district { District }
import ../rules/round { Seen }
import ../rules/streets { Streets, Ways }
import ./legs { Leg }
import ./shape { Shape, streets_with, turned }

// Work is counted in steps, and not by the clock, so that every machine gives the same answer. A
// step is one drive that's followed, or one exit that's looked at.
pub const step_limit = 20_000_000

pub data TooTangled {}

// What a town has to be like.
pub data Briefing { ways: Ways, fewest: Size, most: Size, allows_loops: Bool }

pub fn Briefing.of(district: District) -> Briefing {
  Briefing {
    ways: district.ways,
    fewest: district.fewest,
    most: district.most,
    allows_loops: district.loops > 0,
  }
}

// Returns the first town whose shape is wanted, or none if there's no such town.
pub fn find_town(
  briefing: Briefing,
  legs: [Leg],
  is_wanted: fn(Shape) -> Bool,
  limit: Int = step_limit,
) -> Streets? fails TooTangled {
  var search = Search { briefing, legs, steps_left: limit }
  search.add_corner()
  if search.explore(Position {}, briefing.ways % 2, is_wanted) {
    streets_with(briefing.ways, search.ends)
  } else {
    none
  }
}

// How many legs have been followed, the exit that the cart came in by, and the corners where the
// bottles were last in sight.
data Position { legs: Size = 0, cart: Size = 0, gold: Size = 0, blue: Size = 0 }

// `ends` is the draft, whose exits are numbered as a Shape's are. A loose end is its own far end.
type Search { briefing: Briefing, legs: List<Leg>, ends: List<Size> = [], steps_left: Int }

// Returns true if the draft can be finished as a town that's wanted, and leaves it so. Otherwise
// it leaves the draft as it was.
//
// A street takes two loose ends of one block. So a block that has an odd number of them needs
// another three-way corner, and `odd_blocks` counts those.
fn Search.explore(
  edit self,
  before: Position,
  odd_blocks: Int,
  is_wanted: fn(Shape) -> Bool,
) -> Bool fails TooTangled {
  if not @has_room(odd_blocks) { return false }
  if @steps_left < 0 { fail TooTangled {} }
  position = @follow(before) else return false
  near = @next_loose_end(position) else return @is_finished_as(is_wanted)
  others = @loose_ends_after(near)
  elsewhere = odd_blocks - (others.size + 1) % 2
  ways = @briefing.ways

  first_new = @ends.size
  @add_corner()
  @join(near, first_new)
  if @explore(position, elsewhere + (others.size + ways - 1) % 2, is_wanted) { return true }
  @ends.truncate(first_new)

  for passed, far in others {
    if far / ways == near / ways and not @briefing.allows_loops { continue }

    // This splits the block in two.
    @join(near, far)
    odd_parts = passed % 2 + (others.size - 1 - passed) % 2
    if @explore(position, elsewhere + odd_parts, is_wanted) { return true }
    @ends[far] = far
  }

  @ends[near] = near
  false
}

// A crossroads adds two loose ends to its block, so no number of them can make that even.
fn Search.has_room(self, odd_blocks: Int) -> Bool {
  @size() + odd_blocks <= @briefing.most and (@briefing.ways == 3 or odd_blocks == 0)
}

// Drives on as far as the draft's streets go. Returns none if that puts a bottle in the wrong
// place.
fn Search.follow(edit self, from: Position) -> Position? {
  ways = @briefing.ways
  var (done, cart, gold, blue) = (from.legs, from.cart, from.gold, from.blue)
  while done < @legs.size {
    @steps_left -= 1
    leg = @legs[done]
    leaving = turned(cart, leg.turn, ways)
    arrival = @ends[leaving]
    if arrival == leaving { break }
    if leg.before.gold == :here { gold = cart / ways }
    if leg.before.blue == :here { blue = cart / ways }
    corner = arrival / ways
    if not agrees(leg.after.gold, gold == corner) or not agrees(leg.after.blue, blue == corner) {
      return none
    }

    cart = arrival
    done += 1
  }

  Position { legs: done, cart, gold, blue }
}

fn agrees(seen: Seen, was_left_here: Bool) -> Bool {
  seen == :on_cart or (seen == :here) == was_left_here
}

// The one that the cart takes next, or any once the notebook has run out.
fn Search.next_loose_end(edit self, position: Position) -> Size? {
  if @legs.get(position.legs) is some(leg) {
    return turned(position.cart, leg.turn, @briefing.ways)
  }

  @steps_left -= @ends.size
  for exit, far in @ends {
    if far == exit { return exit }
  }

  none
}

// The other loose ends of this one's block, in order round it.
fn Search.loose_ends_after(edit self, loose: Size) -> List<Size> {
  var found = List<Size>(), exit = turned(loose, 1, @briefing.ways)
  while exit != loose {
    @steps_left -= 1
    if @ends[exit] == exit { found.push(exit) }
    exit = turned(@ends[exit], 1, @briefing.ways)
  }

  found
}

fn Search.is_finished_as(edit self, is_wanted: fn(Shape) -> Bool) -> Bool {
  if @size() < @briefing.fewest { return false }
  @steps_left -= @ends.size * @ends.size
  is_wanted(Shape.of_ends(@briefing.ways, @ends) else panic("a draft is in one piece"))
}

fn Search.size(self) -> Size { @ends.size / @briefing.ways }

fn Search.add_corner(edit self) {
  for _ in 0..@briefing.ways { @ends.push(@ends.size) }
}

fn Search.join(edit self, near: Size, far: Size) {
  @ends[near] = far
  @ends[far] = near
}
