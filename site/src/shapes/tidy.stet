// Rearranges a sketch so that it's easy to read. It tries a few layouts, and keeps the neatest.
import math { tau }
import ../rules/sketch { Sketch, max_corners, says_the_same }
import ../rules/streets { Exit, exits_of }
import ./diagram { Curve, Diagram, spread, street_length }
import ./point { Point }

// A place for every letter, whether or not it's in use.
type Places = List<Point>

pub fn tidied(sketch: Sketch) -> Sketch {
  claim says_the_same(result, sketch)

  current = List.filled_by(max_corners, corner => sketch.corners.get(corner) else Point {})
  var layouts: List<Places> = [current]
  for index, block in blocks(sketch).sorted_by(block => -block.size) {
    if index < 5 { layouts.push(pegged_out(sketch, block)) }
  }

  // Relaxing for long can pull a good layout inside out, so a brief try competes with it.
  options = layouts.flat_map(layout => {
    [15, 150].map(steps => arranged(sketch, relaxed(sketch, layout, steps)))
  })

  options.min_by(option => mess(option, sketch)) else sketch
}

// The corners that are passed in going round each block of houses, by always taking exit 1. The
// outside counts as a block, and it's gone round clockwise.
fn blocks(sketch: Sketch) -> List<List<Size>> {
  var passed = Set<Exit>(), found = List<List<Size>>()
  for first in sketch.corners.keys().flat_map(corner => exits_of(corner, sketch.ways)) {
    var block = List<Size>(), exit = first
    while not passed.has(exit) {
      passed.add(exit)
      block.push(exit.corner)
      exit = (sketch.streets.far_end(exit) else exit).turned(1, sketch.ways)
    }

    if not block.is_empty() { found.push(block) }
  }

  found
}

// Pegs one block out in a circle, and lets each other corner settle among its neighbors. That
// tends to leave no crossings (Tutte, 1963).
fn pegged_out(sketch: Sketch, rim: [Size]) -> Places {
  radius = street_length * 0.65 * F64(sketch.corners.size).sqrt()
  var places = List.filled(max_corners, Point {})
  for index, corner in rim {
    peg = Point.toward(tau * F64(index) / F64(rim.size)) * radius
    places[corner] += peg * (1.0 / F64(rim.count(other => other == corner)))
  }

  inner = sketch.streets.ends.filter((near, _) => not rim.has(near.corner))
  for _ in 0..40 {
    for near, far in inner {
      places[near.corner] = places[near.corner].blend(places[far.corner], 0.15)
    }
  }

  places
}

// Streets act as springs, and corners push each other away.
fn relaxed(sketch: Sketch, layout: Places, steps: Int) -> Places {
  corners = sketch.corners.keys()
  links = sketch.streets.ends.filter_map((near, far) => {
    if near.corner != far.corner { Link.new(sketch, near, far) } else { none }
  })

  // The nudge separates corners that have landed on the very same spot.
  var places = List.filled_by(max_corners, corner => layout[corner] + Point.toward(F64(corner)))
  for _ in 0..steps {
    pull_together(edit places, links)
    push_apart(edit places, corners)
  }

  places
}

// A street, seen from one end. `spread` is the angle from that corner's first exit to this one.
data Link { near: Size, far: Size, spread: F64 }

fn Link.new(sketch: Sketch, near: Exit, far: Exit) -> Link {
  Link { near: near.corner, far: far.corner, spread: spread(near, sketch.ways) }
}

// Each street also swings its far corner a little toward where its exit points, and is longer if it
// has to bend.
fn pull_together(edit places: Places, links: [Link]) {
  var facings = List.filled(max_corners, Point {})
  for link in links {
    facings[link.near] += (places[link.far] - places[link.near]).unit().rotated(-link.spread)
  }

  for link in links {
    offset = places[link.far] - places[link.near]
    pointing = facings[link.near].unit().rotated(link.spread)
    length = street_length * (0.85 + 0.6 * min(1.0, 1.0 - pointing.dot(offset.unit())))
    shift = (offset.unit().blend(pointing, 0.1).unit() * length - offset) * 0.04
    places[link.far] += shift
    places[link.near] -= shift
  }
}

fn push_apart(edit places: Places, corners: [Size]) {
  for index, a in corners {
    for b in corners[..index] {
      offset = places[b] - places[a]
      overlap = max(0.0, 1.0 - offset.length() / (street_length * 2.0))
      shift = offset.unit() * (overlap * overlap * 14.0)
      places[b] += shift
      places[a] -= shift
    }
  }
}

// Moves the corners to a layout, which is first slid and turned to lie close to where they were.
fn arranged(sketch: Sketch, layout: Places) -> Sketch {
  claim says_the_same(result, sketch)

  old_middle = middle(sketch.corners.values())
  new_middle = middle(sketch.corners.keys().map(corner => layout[corner]))
  var twist = Point {}
  for corner, place in sketch.corners {
    (from, to) = (layout[corner] - new_middle, place - old_middle)
    twist += Point { x: from.dot(to), y: from.cross(to) }
  }

  var moved = sketch
  for corner, _ in sketch.corners {
    moved.move_corner(corner, old_middle + (layout[corner] - new_middle).rotated(twist.angle()))
  }

  moved
}

fn middle(points: [Point]) -> Point {
  var total = Point {}
  for point in points { total += point }
  total * (1.0 / F64(points.size))
}

// Crossings count most, then crowding and sharp bends, and then how far the corners have had to
// move.
fn mess(option: Sketch, before: Sketch) -> Int {
  diagram = Diagram(option)
  var total = 1000.0 * F64(crossings(diagram))
  for near, far in option.streets.ends { total += 100.0 * diagram.bend(near, far).powi(2) }
  for corner, place in option.corners {
    total += 0.1 * place.distance_to(before.corners[corner])
    for other, there in option.corners {
      if other < corner {
        total += 0.3 * max(0.0, 125.0 - place.distance_to(there)).powi(2)
      }
    }
  }

  total.to_int_clamped()
}

fn crossings(diagram: Diagram) -> Int {
  curves = diagram.sketch.streets.pairs().map(((near, far)) => diagram.curve(near, far).line(6))
  var count = 0
  for index, curve in curves {
    count += curves[..index].count(other => lines_cross(curve, other))
  }

  count
}

fn lines_cross(first: [Point], second: [Point]) -> Bool {
  for i in 1..first.size {
    for j in 1..second.size {
      (a, b, c, d) = (first[i - 1], first[i], second[j - 1], second[j])
      if separates(a, b, c, d) and separates(c, d, a, b) { return true }
    }
  }

  false
}

// Whether the line through a and b has c on one side and d on the other.
fn separates(a: Point, b: Point, c: Point, d: Point) -> Bool {
  (b - a).cross(c - a) * (b - a).cross(d - a) < 0.0
}
