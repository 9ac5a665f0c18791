// The map as it's shown. Its corners glide to their places, or follow the pointer that drags them.
import ../rules/sketch { Sketch }
import ../shapes/diagram { Diagram, loose_length }
import ../shapes/point { Point }
import ./desk { Mark }
import ./play

const glide_ms = 450.0

// A press that moves fewer pixels than this is a tap.
const tap_slack = 6.0

// How near a mark has to be dropped to land on another.
const drop_range = 32.0

// `at` is where on the sheet the mark has been dragged to, and is none while it may still be a tap.
pub data Grip { mark: Mark, pointer: Int, pressed_at: Point, at: Point? = none }

var grip: Grip? = none
var places = play.sketch.corners
pub var frame = Diagram(play.sketch).frame()

// The browser ends a drag with a click, which mustn't count as a tap.
var has_dragged = false

pub live dragged: (Mark, Point)? = if @grip is some(grip) and grip.at is some(at) {
  (grip.mark, at)
} else {
  none
}

pub live diagram = Diagram(shown(play.sketch, @places, @dragged))

// The mark that the dragged one would land on.
pub live target: Mark? = if @dragged is some((mark, at)) {
  mark_under(@diagram, mark, at)
} else {
  none
}

fn shown(sketch: Sketch, spots: Map<Size, Point>, held: (Mark, Point)?) -> Sketch {
  var moved = sketch
  for corner, place in spots { moved.move_corner(corner, place) }
  if held is some((:corner(corner), at)) { moved.move_corner(corner, at) }
  moved
}

fn mark_under(drawn: Diagram, held: Mark, at: Point) -> Mark? {
  marks: List<(Mark, Point)> = if held is :corner(_) {
    drawn.sketch.corners.map((corner, place) => (Mark.corner(corner), place))
  } else {
    drawn.sketch.loose_ends().map(exit => (Mark.loose_end(exit), drawn.along(exit, loose_length)))
  }

  near = marks.filter(((mark, place)) => mark != held and place.distance_to(at) < drop_range)
  near.min_by(((_, place)) => place.distance_to(at).to_int_clamped()).map(found => found.0)
}

task glide {
  restart on play.sketch

  // What was being dragged may have gone.
  @grip = none
  (from, to) = (copy @places, copy play.sketch.corners)
  (old_frame, new_frame) = (copy @frame, Diagram(play.sketch).frame())
  if not Window.matches_media("(prefers-reduced-motion: reduce)") {
    began = await Window.next_frame()
    loop {
      left = 1.0 - (await Window.next_frame() - began) / glide_ms
      if left <= 0.0 { break }
      part = 1.0 - left * left * left
      @places = Map.of(to.keys(), it => (it, (from.get(it) else to[it]).blend(to[it], part)))
      @frame = old_frame.blend(new_frame, part)
    }
  }

  @places = to
  @frame = new_frame
}

fn on_screen(event: PointerEvent) -> Point { Point { x: event.client_x, y: event.client_y } }

pub fn press(mark: Mark, event: PointerEvent) {
  @has_dragged = false
  if event.button != 0 or mark is :street(_) { return }
  event.stop_propagation()
  @grip = Grip { mark, pointer: event.id, pressed_at: on_screen(event) }
}

pub fn click(mark: Mark) {
  if not @has_dragged { desk.tap(mark) }
  @has_dragged = false
}

// The event has to be that of the map's `<svg>`.
pub fn move(event: PointerEvent) {
  held = copy @grip else return
  if held.pointer != event.id { return }
  if held.at is none and on_screen(event).distance_to(held.pressed_at) < tap_slack { return }
  size = Point { x: event.width, y: event.height }
  pixel = Point { x: event.x.clamp(0.0, size.x), y: event.y.clamp(0.0, size.y) }
  @grip = Grip { ..held, at: @frame.point_at(pixel, size) }
  @has_dragged = true
}

pub fn let_go() { @grip = none }

pub fn release(event: PointerEvent) {
  if @grip?.pointer != event.id { return }
  (landing, under) = (copy @dragged, copy @target)
  let_go()
  (mark, at) = landing else return
  match (mark, under) {
    (:corner(gone), some(:corner(kept))) => desk.begin_merge(gone, kept)
    (:corner(corner), _) => {
      @places[corner] = at
      desk.draw(:move(corner, at))
    }
    (:loose_end(a), some(:loose_end(b))) => desk.draw(:join(a, b))
    (:loose_end(exit), _) => if is_blank(at) { desk.draw(:extend_to(exit, at)) }
    else => {}
  }
}

// Whether there's room here for a new corner.
pub fn is_blank(at: Point) -> Bool {
  @diagram.sketch.corners.all((_, place) => place.distance_to(at) > loose_length + drop_range)
}
