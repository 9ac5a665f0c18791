// The player's map. It may be unfinished or wrong, but its streets keep the same rules as real
// ones.
import json { Json }
import ../shapes/point { Point }
import ./round { start }
import ./streets { Exit, Streets, Ways, exits_of }

// Each corner is named by a letter, so this many fit on a sheet.
pub const max_corners = 26

// `corners` says where on the sheet each corner is drawn.
pub type Sketch {
  pub readonly ways: Ways,
  pub readonly corners: Map<Size, Point>,
  pub readonly streets: Streets,
}
  claim @corners.has(start.corner)
  claim every corner, _ in @corners { corner < max_corners }
  // No street is left hanging from a corner that has been rubbed out.
  claim every near, _ in @streets.ends { @corners.has(near.corner) and near.slot < @ways }

pub Sketch is Json

// A new sheet has only the corner where the round began.
pub fn Sketch.new(ways: Ways) -> Sketch {
  claim result.ways == ways and result.corners.size == 1 and result.streets.ends.is_empty()

  var corners = Map<Size, Point>()
  corners[start.corner] = Point {}
  Sketch { ways, corners, streets: Streets() }
}

// Two sketches have the same corners and streets, wherever they're drawn.
pub spec fn says_the_same(a: Sketch, b: Sketch) -> Bool {
  a.ways == b.ways and identical(a.streets, b.streets) and a.corners.keys() == b.corners.keys()
}

// Every street of `before` is still there.
pub spec fn keeps_streets(after: Sketch, before: Sketch) -> Bool {
  every near, far in before.streets.ends { after.streets.ends.get(near) == far }
}

// That corner has gone to that place, and no other has moved.
pub spec fn has_moved(after: Sketch, before: Sketch, corner: Size, to: Point) -> Bool {
  every other, at in before.corners {
    after.corners.has(other)
      and identical(after.corners[other], if other == corner { to } else { at })
  }
}

pub fn letter(corner: Size) -> Text { "{Char('A' + u8(corner))}" }

pub fn Sketch.has(self, exit: Exit) -> Bool { @corners.has(exit.corner) and exit.slot < @ways }

pub fn Sketch.is_loose(self, exit: Exit) -> Bool { @has(exit) and not @streets.ends.has(exit) }

// Whether there's only corner A, wherever it has been moved to, and no street.
pub fn Sketch.is_blank(self) -> Bool { @corners.size == 1 and @streets.ends.is_empty() }

pub fn Sketch.is_full(self) -> Bool { @corners.size >= max_corners }

pub spec fn Sketch.is_finished(self) -> Bool {
  every corner, _ in @corners {
    every slot in 0..@ways { @streets.ends.has(Exit { corner, slot }) }
  }
}

// The exits that have no street yet.
pub fn Sketch.loose_ends(self) -> List<Exit> {
  claim result.is_empty() == @is_finished()
  claim every exit: Exit {
    result.has(exit)
      == (@corners.has(exit.corner) and exit.slot < @ways and not @streets.ends.has(exit))
  }

  in_order = @corners.keys().sorted()
  exits = in_order.flat_map(corner => exits_of(corner, @ways))
  prove every corner, _ in @corners { in_order.has(corner) }

  prove every exit: Exit {
    if @has(exit) { exits.has(exit) }
  } by {
    prove exits_of(exit.corner, @ways)[exit.slot] == exit
  }

  exits.filter(exit => @is_loose(exit))
}

// Draws a corner with the first letter that's free. Returns none if the sheet is full.
pub fn Sketch.add_corner(edit self, at: Point) -> Size? {
  claim identical(@streets, old @streets) and @ways == old @ways
  claim if result is some(corner) { @corners.has(corner) and not old @corners.has(corner) }
  claim (result is none) == every corner in 0..max_corners { old @corners.has(corner) }
  claim every other: Size {
    other == result or @corners.has(other) == old @corners.has(other)
  }

  for corner in 0..max_corners {
    if not @corners.has(corner) {
      @corners[corner] = at
      return corner
    }
  }

  none
}

// Draws a street from a loose end to a new corner, and returns its end there.
pub fn Sketch.extend(edit self, from: Exit, to: Point) -> Exit? {
  claim (result is not none)
    == (old @is_loose(from) and any corner in 0..max_corners { not old @corners.has(corner) })
  claim if result is some(arrival) {
    @streets.far_end(from) == arrival and not old @corners.has(arrival.corner)
  }

  claim every near, far in old @streets.ends { @streets.far_end(near) == far }

  if not @is_loose(from) { return none }
  arrival = Exit { corner: try @add_corner(to), slot: 0 }
  _ = @join(from, arrival)
  arrival
}

pub fn Sketch.move_corner(edit self, corner: Size, to: Point) {
  // Rearranging the drawing never changes what it says.
  claim says_the_same(self, old self)
  claim has_moved(self, old self, corner, to)

  if @corners.has(corner) { @corners[corner] = to }
}

// Returns false unless these are two different loose ends.
pub fn Sketch.join(edit self, a: Exit, b: Exit) -> Bool {
  claim result == (a != b and old @is_loose(a) and old @is_loose(b))
  claim if result { @streets.far_end(a) == b } else { identical(self, old self) }
  claim @ways == old @ways and identical(@corners, old @corners)
  claim every other: Exit {
    other == a or other == b or @streets.far_end(other) == old @streets.far_end(other)
  }

  @has(a) and @has(b) and @streets.join(a, b)
}

pub fn Sketch.rub_out_street(edit self, exit: Exit) {
  claim @ways == old @ways and identical(@corners, old @corners)
  claim every near: Exit {
    far = old @streets.far_end(near)
    @streets.far_end(near) == if near == exit or far == exit { none } else { far }
  }

  @streets.remove(exit)
}

// A corner's streets go with it. The starting corner can't be rubbed out.
pub fn Sketch.rub_out_corner(edit self, corner: Size) {
  claim every other: Size {
    @corners.has(other) == (old @corners.has(other) and (other != corner or other == start.corner))
  }

  // Every street that doesn't touch it stays.
  claim every near, far in old @streets.ends {
    near.corner == corner or far.corner == corner or @streets.far_end(near) == far
  }

  if corner == start.corner { return }
  for slot in 0..@ways {
    invariant every near, _ in @streets.ends {
      @corners.has(near.corner)
        and near.slot < @ways
        and (near.corner != corner or near.slot >= slot)
    }

    @streets.remove(Exit { corner, slot })
  }

  @corners.swap_remove(corner)
}
