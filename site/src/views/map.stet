// The player's map, with marks to pick and drag.
import extra/zoomable { Zoom, Zoomable }
import ../rules/sketch { letter }
import ../rules/streets { Exit }
import ../shapes/diagram { corner_radius, loose_length }
import ../shapes/point { Point }
import ../state/checker
import ../state/desk { Mark }
import ../state/easel
import ../state/play
import ./ink { CornerInk, Legible, LooseInk, StreetInk, TrailInk }

// For a screen reader, a corner's roads are numbered clockwise.
pub fn road_name(exit: Exit) -> Text { "road {exit.slot + 1} of {letter(exit.corner)}" }

pub view MapView() {
  var zoom = Zoom()

  <Zoomable label="Map sheet" fills most={4.0} zoom={edit @zoom}>
    <Marks zoom={@zoom.scale}/>
  </Zoomable>
}

view Marks(zoom: F64) {
  <svg
    id="map"
    class.joining={desk.picked is some(:loose_end(_)) or easel.dragged is some((:loose_end(_), _))}
    viewBox={easel.frame.view_box()}
    role="group"
    aria-label="Corners and streets"
    tabindex="-1"
    on.pointermove={easel.move(event)}
    on.pointerup={easel.release(event)}
    on.pointercancel={easel.let_go()}
  >
    <circle class="backdrop" r="100000" role="presentation" on.click={desk.put_down()}/>
    for (near, far) in easel.diagram.sketch.streets.pairs() key near {
      <Pickable mark={:street(near)} label="Street from {road_name(near)} to {road_name(far)}">
        <StreetInk curve={easel.diagram.curve(near, far)}/>
      </Pickable>
    }
    for exit in easel.diagram.sketch.loose_ends() key exit {
      tip = easel.diagram.along(exit, loose_length)
      <Pickable mark={:loose_end(exit)} label="Loose end, {road_name(exit)}">
        <circle class="reach" cx={tip.x} cy={tip.y} r="22"/>
        <LooseInk diagram={easel.diagram} exit={exit}/>
      </Pickable>
    }
    <Legible frame={easel.frame} zoom={zoom}>
      for corner, at in easel.diagram.sketch.corners {
        <Pickable mark={:corner(corner)} label="Corner {letter(corner)}">
          <CornerInk corner={corner} at={at}/>
        </Pickable>
      }
      // A map that's in doubt may only fit from another start than the trail's.
      if checker.pictures is some((map, _)) {
        <TrailInk diagram={easel.diagram} cart={map.stop.arrival} bottles={map.stop.bottles}/>
      } else {
        <TrailInk diagram={easel.diagram} cart={play.trail.cart()} bottles={play.trail.bottles}/>
      }
    </Legible>
    if easel.dragged is some((:loose_end(exit), at)) and play.sketch.has(exit) {
      <Stroke from={easel.diagram.along(exit, loose_length)} to={at}/>
    }
  </svg>
}

// The street that's being drawn, and the corner that it would make if it were let go here.
view Stroke(from: Point, to: Point) {
  <g class="stroke">
    <path d="M{from.svg()}L{to.svg()}"/>
    if easel.target is none and easel.is_blank(to) and not play.sketch.is_full() {
      <circle cx={to.x} cy={to.y} r={corner_radius}/>
    }
  </g>
}

// A mark that has a `pointermove` handler, even an empty one, keeps the pointer that pressed it, so
// a drag can leave the sheet. Its moves bubble up to the `<svg>`, which does the work.
//
// `touch-action` does nothing on a part of an `<svg>`, so scrolling is stopped at `touchmove`.
view Pickable(mark: Mark, label: Str, children: view()) {
  <g
    class="mark"
    class.street-mark={mark is :street(_)}
    class.loose-mark={mark is :loose_end(_)}
    class.target={easel.target == mark}
    role="button"
    tabindex="0"
    aria-label={label}
    aria-pressed={desk.picked == mark}
    on.pointerdown={easel.press(mark, event)}
    on.pointermove={}
    on.touchmove.prevent={}
    on.click={easel.click(mark)}
    on.keydown.enter.prevent={desk.tap(mark)}
    on.keydown.space.prevent={desk.tap(mark)}
  >
    children()
  </g>
}
