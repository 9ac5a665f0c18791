// Lays random streets along the lines of a square grid, where they can only meet at its spots.
import random { Rng }

pub data Spot { x: Int, y: Int }

// These are in clockwise order, which is where a corner's order of exits comes from.
pub table Heading | dx: Int | dy: Int {
  east            | 1       | 0
  south           | 0       | 1
  west            | -1      | 0
  north           | 0       | -1
}

pub fn Heading.opposite(self) -> Heading { Heading.all[(Int(self) + 2) % 4] }

pub fn Spot.step(self, heading: Heading) -> Spot { Spot { x: @x + heading.dx, y: @y + heading.dy } }

// The width and height count cells, so there's one more spot each way.
pub type Grid { width: Int, height: Int, paved: Set<(Spot, Heading)> = Set() }

pub fn Grid.headings_at(self, spot: Spot) -> List<Heading> {
  Heading.all.filter(heading => @paved.has((spot, heading)))
}

fn Grid.spots(self) -> List<Spot> {
  var spots = List<Spot>()
  for y in 0..=@height {
    for x in 0..=@width { spots.push(Spot { x, y }) }
  }

  spots
}

pub fn Grid.junctions(self) -> List<Spot> { @spots().filter(spot => @headings_at(spot).size > 2) }

fn Grid.contains(self, spot: Spot) -> Bool { 0 <= spot.x <= @width and 0 <= spot.y <= @height }

// Paves the stretch that leaves this spot, or takes it up if it's already paved.
fn Grid.toggle(edit self, spot: Spot, heading: Heading) {
  for end in [(spot, heading), (spot.step(heading), heading.opposite())] {
    if @paved.has(end) { @paved.swap_remove(end) } else { @paved.add(end) }
  }
}

fn Grid.toggle_cell(edit self, top_left: Spot) {
  var spot = top_left
  for heading in Heading.all {
    @toggle(spot, heading)
    spot = spot.step(heading)
  }
}

// Outlines a random choice of cells. An even number of roads meet at each spot, so every junction
// is a crossroads.
pub fn with_crossroads(width: Int, height: Int, edit rng: Rng) -> Grid {
  var grid = Grid { width, height }
  for y in 0..height {
    for x in 0..width {
      if rng.chance(0.6) { grid.toggle_cell(Spot { x, y }) }
    }
  }

  grid
}

// Adds side streets to a ring road. Each makes two three-way junctions. It may fall short of
// `count`, if it runs out of room.
pub fn with_forks(width: Int, height: Int, count: Int, edit rng: Rng) -> Grid {
  var grid = ring_road(width, height, edit rng), made = 0
  for _ in 0..200 {
    if made >= count { break }
    grid = with_side_street(grid, edit rng) else continue
    made += 2
  }

  grid
}

// The ring follows the edge of the grid, apart from a bite out of some of its corners.
fn ring_road(width: Int, height: Int, edit rng: Rng) -> Grid {
  var grid = Grid { width, height }
  for y in 0..height {
    for x in 0..width {
      is_corner = (x == 0 or x == width - 1) and (y == 0 or y == height - 1)
      if not is_corner or rng.chance(0.4) { grid.toggle_cell(Spot { x, y }) }
    }
  }

  grid
}

// Wanders from a plain stretch of road until it meets another, or meets itself and makes a loop.
fn with_side_street(before: Grid, edit rng: Rng) -> Grid? {
  var grid = copy before
  var spot = try rng.choice(grid.spots().filter(spot => grid.headings_at(spot).size == 2))
  loop {
    heading = try rng.choice(Heading.all.filter(heading => grid.can_pave(spot, heading)))
    grid.toggle(spot, heading)
    spot = spot.step(heading)
    if grid.headings_at(spot).size == 3 { return grid }
  }
}

fn Grid.can_pave(self, spot: Spot, heading: Heading) -> Bool {
  next = spot.step(heading)
  @contains(next) and not @paved.has((spot, heading)) and @headings_at(next).size < 3
}

// A street, as the spots that it passes. `arrival` points back along it from its last spot.
pub data Lane { spots: List<Spot>, end: Spot, arrival: Heading }

// Follows the road from a junction, round its bends, to the next junction.
pub fn Grid.follow(self, from: Spot, leaving: Heading) -> Lane {
  var spots: List<Spot> = [from], spot = from, heading = leaving
  loop {
    spot = spot.step(heading)
    spots.push(spot)
    arrival = heading.opposite()
    [onward] = @headings_at(spot).filter(other => other != arrival)
      else return Lane { spots, end: spot, arrival }
    heading = onward
  }
}
