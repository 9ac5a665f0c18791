// How a sketch looks. A corner's exits are always evenly spaced in their clockwise order, and the
// corner swivels as a whole to face its neighbors. So no arrangement can show a false order.
import math { pi, tau }
import ../rules/sketch { Sketch }
import ../rules/streets { Exit, Ways, exits_of }
import ./frame { Frame }
import ./point { Point, path_through }

pub const corner_radius = 20.0
pub const loose_length = 58.0
pub const street_length = 150.0

// `facings` has the angle of each corner's first exit.
pub type Diagram { pub readonly sketch: Sketch, facings: Map<Size, F64> }

pub fn Diagram.new(take sketch: Sketch) -> Diagram {
  facings = Map.of(sketch.corners.keys(), corner => (corner, facing(sketch, corner)))
  Diagram { sketch, facings }
}

// The angle from a corner's first exit round to this one.
pub fn spread(exit: Exit, ways: Ways) -> F64 { tau * F64(exit.slot) / F64(ways) }

// Each street pulls its own exit toward the corner at its far end.
fn facing(sketch: Sketch, corner: Size) -> F64 {
  var pull = Point {}
  for near in exits_of(corner, sketch.ways) {
    far = sketch.streets.far_end(near) else continue
    direction = (sketch.corners[far.corner] - sketch.corners[corner]).unit()

    // Pulls can cancel out. This small bias settles that, and is the same at a street's two ends.
    bias = 1.0 + 0.01 * F64(min(near, far).slot)
    pull += direction.rotated(-spread(near, sketch.ways)) * bias
  }

  if pull.length() == 0.0 { pi / 2.0 } else { pull.angle() }
}

pub fn Diagram.angle(self, exit: Exit) -> F64 { @facings[exit.corner] + spread(exit, @sketch.ways) }

// The angle halfway between this exit and the next, where there's room to draw something.
pub fn Diagram.gap_angle(self, exit: Exit) -> F64 { @angle(exit) + pi / F64(@sketch.ways) }

// The point at this distance from a corner's middle, in the direction of one of its exits.
pub fn Diagram.along(self, exit: Exit, distance: F64) -> Point {
  @sketch.corners[exit.corner] + Point.toward(@angle(exit)) * distance
}

// A cubic Bézier curve, whose middle is then pushed aside by `detour`.
pub data Curve { from: Point, leaving: Point, arriving: Point, to: Point, detour: Point }

pub fn Curve.at(self, part: F64) -> Point {
  middle = @leaving.blend(@arriving, part)
  first = @from.blend(@leaving, part).blend(middle, part)
  last = middle.blend(@arriving.blend(@to, part), part)
  first.blend(last, part) + @detour * (pi * part).sin().powi(2)
}

// The curve as this many straight pieces.
pub fn Curve.line(self, pieces: Size) -> List<Point> {
  List.filled_by(pieces + 1, step => @at(F64(step) / F64(pieces)))
}

pub fn Curve.path(self) -> Text {
  if @detour.length() > 0.0 { return path_through(@line(48)) }
  "M{@from.svg()}C{@leaving.svg()} {@arriving.svg()} {@to.svg()}"
}

pub fn Diagram.curve(self, near: Exit, far: Exit) -> Curve {
  Curve {
    from: @along(near, corner_radius),
    leaving: @along(near, @reach(near, far)),
    arriving: @along(far, @reach(far, near)),
    to: @along(far, corner_radius),
    detour: @detour(near, far),
  }
}

// How far a street has to turn, from 0 if this exit points straight at the far corner to 2 if it
// points away.
pub fn Diagram.bend(self, near: Exit, far: Exit) -> F64 {
  direction = (@sketch.corners[far.corner] - @sketch.corners[near.corner]).unit()
  1.0 - direction.dot(Point.toward(@angle(near)))
}

// A street that has far to turn swings out wide, to clear its own corner.
fn Diagram.reach(self, near: Exit, far: Exit) -> F64 {
  if near.corner == far.corner { return 125.0 }
  distance = @sketch.corners[near.corner].distance_to(@sketch.corners[far.corner])
  corner_radius + 12.0 + distance * 0.24 + @bend(near, far) * (30.0 + distance * 0.1)
}

// A street that sets off the wrong way goes round to one side, and not back through its own corner.
fn Diagram.detour(self, near: Exit, far: Exit) -> Point {
  if near.corner == far.corner { return @loop_detour(near, far) }
  span = @sketch.corners[far.corner] - @sketch.corners[near.corner]
  worst = if @bend(near, far) >= @bend(far, near) { near } else { far }
  excess = max(@bend(near, far), @bend(far, near)) - 1.6
  if excess <= 0.0 { return Point {} }
  side = if span.cross(Point.toward(@angle(worst))) < 0.0 { -1.0 } else { 1.0 }
  span.unit().rotated(side * pi / 2.0) * (excess * (100.0 + span.length()))
}

// A loop between opposite exits goes round one of the others, and round a loose end if it can.
fn Diagram.loop_detour(self, near: Exit, far: Exit) -> Point {
  if 2 * near.turn_to(far, @sketch.ways) != @sketch.ways { return Point {} }
  (one, other) = (near.turned(1, @sketch.ways), far.turned(1, @sketch.ways))
  Point.toward(@angle(if @sketch.is_loose(one) { one } else { other })) * (loose_length + 34.0)
}

pub fn Diagram.frame(self, least: F64 = 460.0) -> Frame {
  bulges = @sketch.streets.pairs().flat_map(((near, far)) => @curve(near, far).line(4))
  Frame.around(@sketch.corners.values() + bulges, 76.0, least: least)
}

// The frame round one corner and its neighbors.
pub fn Diagram.close_up(self, corner: Size) -> Frame {
  lines = exits_of(corner, @sketch.ways).flat_map(near => match @sketch.streets.far_end(near) {
    some(far) => @curve(near, far).line(4)
    none => [@along(near, loose_length)]
  })

  Frame.around(lines, 90.0)
}

// Where to draw the corner that a loose end leads to: straight ahead, unless that's crowded.
pub fn Diagram.room_beyond(self, loose: Exit) -> Point {
  var places = List<Point>()
  for stretch in [1.0, 1.4, 1.9] {
    for swerve in [0.0, 0.35, -0.35, 0.7, -0.7] {
      offset = Point.toward(@angle(loose) + swerve) * (street_length * stretch)
      places.push(@sketch.corners[loose.corner] + offset)
    }
  }

  @roomiest(places)
}

// Where to draw a corner that isn't joined to anything yet.
pub fn Diagram.free_room(self) -> Point {
  middle = @frame().middle
  @roomiest(List.filled_by(80, i => middle + Point.toward(F64(i) * 2.4) * (12.0 * F64(i))))
}

// The first of these places that has enough room, or else the one that has most.
fn Diagram.roomiest(self, places: [Point]) -> Point {
  best = places.min_by(place => -min(@clearance(place), street_length * 0.9).to_int_clamped())
  best else panic("there are always places to try")
}

fn Diagram.clearance(self, place: Point) -> F64 {
  var nearest = F64.infinity()
  for _, other in @sketch.corners { nearest = min(nearest, place.distance_to(other)) }
  nearest
}
