// Turns a plan into the place that's seen when the fog lifts: curving streets, houses and trees.
import random { Rng }
import ../rules/streets { Exit }
import ../shapes/frame { Frame }
import ../shapes/point { Point }
import ./grid { Spot }
import ./plan { Plan, Road }

const cell_size = 150.0

const street_names: List<Text> = [
  "Cream Row", "Whey Way", "Pint Walk", "Lark Rise", "Dew Lane", "Ewe Turn", "Rennet Rd",
  "Pail Mall", "Cud Street", "Jersey Ave", "Skim Hill", "Toast Ter", "Kettle End", "Wren Yard",
  "Oat Drive", "Cocoa Cres", "Yawn Lane", "Moo Mews", "Scone St", "Udder Way", "Teapot Pl",
]

// `line` runs from the corner of `from` to that of `to`.
pub data Street { from: Exit, to: Exit, name: Text, line: List<Point> }

// A house or a tree. `shade` picks its color.
pub data Prop { at: Point, degrees: F64, scale: F64, shade: Int }

pub data Scenery {
  frame: Frame,
  sites: List<Point>,
  streets: List<Street>,
  houses: List<Prop> = [],
  trees: List<Prop> = [],
}

pub fn Scenery.new(plan: Plan, seed: Int) -> Scenery {
  var rng = random.new(seed), names = copy street_names
  rng.shuffle(edit names)
  phase = rng.float() * 6.0
  streets = List.filled_by(plan.roads.size, index => {
    road = plan.roads[index]
    line = rounded(road).map(point => warped(point, phase))
    Street { from: road.from, to: road.to, name: names[index % names.size], line }
  })

  paved = streets.flat_map(street => street.line)
  sites = plan.sites.map(spot => warped(on_grid(spot), phase))
  var scenery = Scenery { frame: Frame.around(paved, 85.0), sites, streets }
  scenery.build_houses(paved, edit rng)
  scenery.plant_trees(paved, edit rng)
  scenery
}

fn on_grid(spot: Spot) -> Point { Point { x: F64(spot.x), y: F64(spot.y) } }

// Cuts the corners off a road's bends, again and again (Chaikin, 1974).
fn rounded(road: Road) -> List<Point> {
  var line = road.spots.map(spot => on_grid(spot))
  for _ in 0..3 {
    var cut: List<Point> = [line[0]]
    for i in 1..line.size {
      cut.extend([line[i - 1].blend(line[i], 0.28), line[i - 1].blend(line[i], 0.72)])
    }

    cut.push(line[line.size - 1])
    line = cut
  }

  line
}

// Ripples the whole grid. Each step only slides rows or columns, so no streets are made to cross.
fn warped(point: Point, phase: F64) -> Point {
  x = point.x + 0.24 * (point.y * 1.7 + phase).sin()
  y = point.y + 0.24 * (x * 1.5 + phase * 2.0).sin()
  Point { x, y } * cell_size
}

fn is_clear(place: Point, others: [Point], room: F64) -> Bool {
  others.all(other => (other - place).dot(other - place) > room * room)
}

fn Scenery.build_houses(edit self, paved: [Point], edit rng: Rng) {
  var taken = List<Point>()
  for street in @streets {
    for i in 1..street.line.size {
      along = (street.line[i] - street.line[i - 1]).unit()
      for side in [1.0, -1.0] {
        outward = Point { x: -along.y, y: along.x } * side
        at = street.line[i] + outward * 39.0
        if not (is_clear(at, taken, 47.0) and is_clear(at, paved, 36.0)) { continue }
        taken.push(at)
        if rng.chance(0.2) { continue }
        degrees = outward.angle().to_degrees() - 90.0
        @houses.push(Prop { at, degrees, scale: 0.5 + 0.08 * rng.float(), shade: rng.below(4) })
      }
    }
  }
}

// Some trees stand outside the frame, for a window of another shape.
fn Scenery.plant_trees(edit self, paved: [Point], edit rng: Rng) {
  var taken = @houses.map(house => house.at)
  for _ in 0..420 {
    offset = Point {
      x: @frame.size.x * (rng.float() - 0.5),
      y: @frame.size.y * (rng.float() - 0.5),
    }

    at = @frame.middle + offset * 1.5
    if is_clear(at, taken, 33.0) and is_clear(at, paved, 40.0) {
      taken.push(at)
      scale = 0.55 + 0.5 * rng.float()
      @trees.push(Prop { at, degrees: 0.0, scale, shade: rng.below(4) })
    }
  }
}

// The line of the street that leaves by this exit, in the direction of travel.
pub fn Scenery.line_from(self, exit: Exit) -> List<Point> {
  for street in @streets {
    if street.from == exit { return street.line }
    if street.to == exit { return street.line.reversed() }
  }

  panic("every exit of a town has a street")
}
