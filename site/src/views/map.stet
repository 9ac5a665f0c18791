// The player's map.
import ../rules/sketch { letter }
import ../shapes/diagram { Diagram }
import ../state/play
import ./ink { CornerInk, LooseInk, StreetInk, TrailInk }

pub view MapView() {
  live diagram = Diagram(play.sketch)

  <svg id="map" viewBox={@diagram.frame().view_box()} role="group" aria-label="Corners and streets">
    for (near, far) in @diagram.sketch.streets.pairs() key near {
      <g class="street-mark" aria-label="Street from {letter(near.corner)} to {letter(far.corner)}">
        <StreetInk curve={@diagram.curve(near, far)}/>
      </g>
    }
    for exit in @diagram.sketch.loose_ends() key exit {
      <LooseInk diagram={@diagram} exit={exit}/>
    }
    for corner, at in @diagram.sketch.corners {
      <g class="corner-mark"><CornerInk corner={corner} at={at}/></g>
    }
    <TrailInk diagram={@diagram} trail={play.trail}/>
  </svg>
}
