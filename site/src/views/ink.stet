// The marks that a sketch is drawn with.
import ../rules/round { Bottle, Bottles, start }
import ../rules/sketch { letter }
import ../rules/streets { Exit }
import ../shapes/diagram { Curve, Diagram, corner_radius, loose_length }
import ../shapes/frame { Frame }
import ../shapes/point { Point }
import ./art { BottleArt, CartArt }

// The paper-colored gap makes one street pass over another where they cross.
pub view StreetInk(curve: Curve) {
  <path class="gap" d={curve.path()}/>
  <path class="curb" d={curve.path()}/>
  <path class="road" d={curve.path()}/>
}

pub view LooseInk(diagram: Diagram, exit: Exit) {
  live tip = diagram.along(exit, loose_length)

  <path class="stub" d="M{diagram.along(exit, corner_radius).svg()}L{@tip.svg()}"/>
  <circle class="knob" cx={@tip.x} cy={@tip.y} r="7"/>
}

pub view CornerInk(corner: Size, at: Point) {
  <g transform="translate({at.svg()})">
    <circle class="ring" class.start={corner == start.corner} r={corner_radius}/>
    <text class="letter">{letter(corner)}</text>
  </g>
}

// A sketch that's just to look at. The street that leaves by `stressed` stands out, and in a large
// sketch only the part round it is shown.
pub view Thumbnail(diagram: Diagram, stressed: Exit? = none) {
  live frame = match stressed {
    some(exit) if diagram.sketch.corners.size > 5 => diagram.close_up(exit.corner)
    else => diagram.frame(least: 300.0)
  }

  <svg class="thumbnail" viewBox={@frame.view_box()} aria-hidden="true">
    for (near, far) in diagram.sketch.streets.pairs() key near {
      <g class.stressed={stressed == near or stressed == far}>
        <StreetInk curve={diagram.curve(near, far)}/>
      </g>
    }
    for exit in diagram.sketch.loose_ends() key exit {
      <g class.stressed={stressed == exit}><LooseInk diagram={diagram} exit={exit}/></g>
    }
    for corner, at in diagram.sketch.corners { <CornerInk corner={corner} at={at}/> }
  </svg>
}

// However small a sketch is drawn, this keeps its corners, cart and bottles large enough to read.
// `frame` has to fill the nearest size container, inside its `--sheet-margin` and before any zoom.
pub view Legible(frame: Frame, zoom: F64, children: view()) {
  <g
    class="legible"
    style.--across="{frame.size.x / zoom}px"
    style.--down="{frame.size.y / zoom}px"
  >
    children()
  </g>
}

// The cart and the bottles, where the sketch has them. The exits at the cart's corner are numbered
// as they are in the street.
pub view TrailInk(diagram: Diagram, cart: Exit?, bottles: Bottles) {
  <g class="trail">
    for bottle in Bottle.all {
      :at(corner) = bottles.place(bottle) else continue
      middle = diagram.sketch.corners.get(corner) else continue
      gap = diagram.gap_angle(Exit { corner, slot: Int(bottle) })
      <g transform="translate({middle.svg()})">
        <g class="beside marker" style.--angle="{gap}rad"><BottleArt bottle={bottle}/></g>
      </g>
    }
    if cart is some(arrival) {
      <g transform="translate({diagram.sketch.corners[arrival.corner].svg()})">
        <g class="beside token" style.--angle="{diagram.angle(arrival)}rad"><CartArt/></g>
        for turn in 1..diagram.sketch.ways {
          exit = arrival.turned(turn, diagram.sketch.ways)
          <g
            class="beside exit-number"
            class.loose={diagram.sketch.is_loose(exit)}
            style.--angle="{diagram.angle(exit)}rad"
          >
            <circle r="8"/>
            <text>"{turn}"</text>
          </g>
        }
      </g>
    }
  </g>
}
