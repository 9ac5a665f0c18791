// The real neighborhood, with no geometry: only what joins what, and in which clockwise order.
import ./streets { Exit, Streets, Ways, exits_of }

pub type Town { pub readonly ways: Ways, pub readonly size: Size, pub readonly streets: Streets }
  claim @size > 0
  // Every exit has a street, which ends at another exit of the town.
  claim every corner in 0..@size {
    every slot in 0..@ways {
      @streets.far_end(Exit { corner, slot }) is some(far)
        and far.corner < @size
        and far.slot < @ways
    }
  }
  // The town is in one piece, since each corner's first exit leads to a corner with a lower number.
  claim every corner in 1..@size {
    @streets.far_end(Exit { corner, slot: 0 }) is some(far) and far.corner < corner
  }

// Returns none unless the streets keep a town's rules.
pub fn Town.of(ways: Ways, size: Size, streets: Streets) -> Town? {
  claim if result is some(town) {
    town.ways == ways and town.size == size and identical(town.streets, streets)
  }

  if size == 0 { return none }
  for corner in 0..size {
    for slot in 0..ways {
      far = try streets.far_end(Exit { corner, slot })
      if far.corner >= size or far.slot >= ways { return none }
      if corner > 0 and slot == 0 and far.corner >= corner { return none }
    }
  }

  Town { ways, size, streets }
}

pub fn Town.has(self, exit: Exit) -> Bool { exit.corner < @size and exit.slot < @ways }

// Where someone who leaves by this exit comes in to the next corner.
pub fn Town.across(self, exit: Exit) -> Exit {
  require @has(exit)
  claim @has(result) and @streets.far_end(exit) == result
  claim @streets.far_end(result) == exit

  @streets.far_end(exit) else panic("every exit of a town has a street")
}
