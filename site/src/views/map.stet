// The player's map, with marks to pick.
import ../rules/sketch { letter }
import ../rules/streets { Exit }
import ../shapes/diagram { Diagram, loose_length }
import ../state/desk { Mark }
import ../state/play
import ./ink { CornerInk, LooseInk, StreetInk, TrailInk }

// For a screen reader, a corner's roads are numbered clockwise.
fn road_name(exit: Exit) -> Text { "road {exit.slot + 1} of {letter(exit.corner)}" }

pub view MapView() {
  live diagram = Diagram(play.sketch)

  <svg
    id="map"
    class.joining={desk.picked is some(:loose_end(_))}
    viewBox={@diagram.frame().view_box()}
    role="group"
    aria-label="Corners and streets"
    tabindex="-1"
    on.click={if event.target_is_self { desk.put_down() }}
  >
    for (near, far) in @diagram.sketch.streets.pairs() key near {
      <Pickable mark={:street(near)} label="Street from {road_name(near)} to {road_name(far)}">
        <StreetInk curve={@diagram.curve(near, far)}/>
      </Pickable>
    }
    for exit in @diagram.sketch.loose_ends() key exit {
      tip = @diagram.along(exit, loose_length)
      <Pickable mark={:loose_end(exit)} label="Loose end, {road_name(exit)}">
        <circle class="reach" cx={tip.x} cy={tip.y} r="22"/>
        <LooseInk diagram={@diagram} exit={exit}/>
      </Pickable>
    }
    for corner, at in @diagram.sketch.corners {
      <Pickable mark={:corner(corner)} label="Corner {letter(corner)}">
        <CornerInk corner={corner} at={at}/>
      </Pickable>
    }
    <TrailInk diagram={@diagram} trail={play.trail}/>
  </svg>
}

view Pickable(mark: Mark, label: Str, children: view()) {
  <g
    class="mark"
    class.street-mark={mark is :street(_)}
    class.loose-mark={mark is :loose_end(_)}
    role="button"
    tabindex="0"
    aria-label={label}
    aria-pressed={desk.picked == mark}
    on.click={desk.tap(mark)}
    on.keydown.enter.prevent={desk.tap(mark)}
    on.keydown.space.prevent={desk.tap(mark)}
  >
    children()
  </g>
}
