// The player's map, and beside it the rival, while the map is in doubt.
import extra/zoomable { Zoom, Zoomable }
import ../checking/picture { Picture }
import ../checking/shape { count_corners }
import ../rules/round { Bottle, start }
import ../rules/sketch { Sketch, letter }
import ../rules/streets { Exit, Streets, Ways }
import ../shapes/diagram { Diagram, street_length }
import ../shapes/point { Point }
import ../shapes/tidy { tidied }
import ../state/checker
import ../state/play
import ./ink { CornerInk, Legible, StreetInk, TrailInk }
import ./map { MapView, road_name }

pub view Pictures() {
  <div class="pictures">
    <div class="paper">
      <MapView key={play.game.seed}/>
      if checker.pictures is some((map, _)) {
        <Caption is_ruled_out={checker.progress is some(:ended(:map | :both))}>
          <b>"Your map"</b>
          if map.start != start { ", setting out from {road_name(map.start)}" }
        </Caption>
      }
    </div>
    if checker.pictures is some((_, rival)) {
      <div class="paper rival">
        <Rival picture={rival}/>
        <Caption is_ruled_out={checker.progress is some(:ended(:rival | :both))}>
          <b>"The rival"</b>
        </Caption>
      </div>
    }
  </div>
}

view Caption(is_ruled_out: Bool, children: view()) {
  <p class="caption">
    children() if is_ruled_out { " " <strong>"Ruled out"</strong> }
  </p>
}

view Rival(picture: Picture) {
  var zoom = Zoom()

  // Tidying is slow, and this keeps it from being done again as the cart moves.
  live streets = picture.streets
  live diagram = Diagram(laid_out(play.district.ways, @streets))
  live frame = @diagram.frame()

  <Zoomable label="The rival's sheet" fills most={4.0} zoom={edit @zoom}>
    <svg id="rival" viewBox={@frame.view_box()} role="img" aria-label={in_words(picture)}>
      for (near, far) in @streets.pairs() key near {
        <StreetInk curve={@diagram.curve(near, far)}/>
      }
      <Legible frame={@frame} zoom={@zoom.scale}>
        for corner, at in @diagram.sketch.corners { <CornerInk corner={corner} at={at}/> }
        <TrailInk diagram={@diagram} cart={picture.stop.arrival} bottles={picture.stop.bottles}/>
      </Legible>
    </svg>
  </Zoomable>
}

// A rival's corners are lettered from A, with none skipped.
fn laid_out(ways: Ways, streets: Streets) -> Sketch {
  var sketch = Sketch(ways)
  for corner in 1..count_corners(streets) {
    _ = sketch.add_corner(Point.toward(F64(corner)) * street_length)
  }

  for (near, far) in streets.pairs() { _ = sketch.join(near, far) }
  tidied(sketch)
}

// For a screen reader, as in "A2-C1", which is a street from A's road 2 to C's road 1.
fn in_words(picture: Picture) -> Text {
  streets = picture.streets.pairs().map(((near, far)) => {
    "{letter(near.corner)}{near.slot + 1}-{letter(far.corner)}{far.slot + 1}"
  })

  bottles = Bottle.all.map(bottle => match picture.stop.bottles.place(bottle) {
    :on_cart => "The {bottle.name} top is on the cart."
    :at(corner) => "The {bottle.name} top is at {letter(corner)}."
  })

  "The rival's streets are {streets.join(" ")}. The cart came in by {road_name(picture.stop.arrival)}. "
    + bottles.join(" ")
}
