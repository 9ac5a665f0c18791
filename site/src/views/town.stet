// The real neighborhood, as the fog rolls off it. The cart then drives its round again.
import icons { Icon }
import math { tau }
import ../planning/plan { Plan }
import ../planning/scenery { Prop, Scenery, Street }
import ../rules/hindsight { real_letters }
import ../rules/round { Bottle, Move, Stop, real_stops }
import ../rules/sketch { Sketch }
import ../shapes/point { Point, path_through }
import ./art { BottleArt, CartArt, HouseArt, TreeArt }

const clearing_time = 2500ms

// How far the cart goes in a millisecond.
const cart_speed = 0.3

type Paving = sidewalk | asphalt

pub view TownView(plan: Plan, seed: Int, sketch: Sketch, moves: List<Move>) {
  var replays = 0
  live scenery = Scenery(plan, seed)
  live stops = real_stops(plan.town, moves)

  <section class="town" aria-label="The real neighborhood">
    <svg viewBox={@scenery.frame.view_box()} role="img" aria-label="The streets in sunlight">
      <Neighborhood scenery={@scenery}/>
      <Replay
        key={@replays}
        plan={plan}
        scenery={@scenery}
        stops={@stops}
        is_first={@replays == 0}
      />
      for corner, name in real_letters(plan.town, sketch, moves) key corner {
        if not name.is_empty() { <Signpost name={name} at={@scenery.sites[corner]}/> }
      }
    </svg>
    <Clouds/>
    if @stops.size > 1 {
      <button class="small" on.click={@replays += 1}>
        <Icon name={icons.play}/>"Replay my drive"
      </button>
    }
  </section>
}

fn placed(prop: Prop) -> Text {
  "translate({prop.at.svg()}) rotate({prop.degrees.to_fixed(0)}) scale({prop.scale.to_fixed(2)})"
}

// A name is written from left to right, whichever way its street was laid.
fn lettering(street: Street) -> List<Point> {
  middle = street.line.size / 2
  if street.line[middle - 1].x < street.line[middle].x {
    street.line
  } else {
    street.line.reversed()
  }
}

view Neighborhood(scenery: Scenery) {
  for layer in Paving.all {
    <g class={layer.name}>
      for index, street in scenery.streets key index { <path d={path_through(street.line)}/> }
      for corner, site in scenery.sites key corner { <circle cx={site.x} cy={site.y} r="13"/> }
    </g>
  }
  for index, street in scenery.streets key index {
    <path id="street-{index}" fill="none" d={path_through(lettering(street))}/>
    <text class="street-name">
      <textPath href="#street-{index}" startOffset="50%">{street.name}</textPath>
    </text>
  }
  for index, house in scenery.houses key index {
    <g class="shade-{house.shade}" transform={placed(house)}><HouseArt/></g>
  }
  for index, tree in scenery.trees key index {
    <g class="shade-{tree.shade}" transform={placed(tree)}><TreeArt/></g>
  }
}

view Signpost(name: Str, at: Point) {
  live width = 16.0 + 14.0 * F64(name.size)

  <g class="signpost" transform="translate({at.svg()})">
    <rect x={-@width / 2.0} y="-15" width={@width} height="30" rx="15"/>
    <text>{name}</text>
  </g>
}

// The point at this distance along a line, and the way that the line is heading there.
fn travel(line: [Point], distance: F64) -> (Point, Point)? {
  var left = distance
  for i in 1..line.size {
    step = line[i] - line[i - 1]
    if left <= step.length() { return (line[i - 1] + step.unit() * left, step) }
    left -= step.length()
  }

  none
}

view Replay(plan: Plan, scenery: Scenery, stops: List<Stop>, is_first: Bool) {
  // The cart is this far along the street that follows this stop.
  var stop = 0
  var distance = 0.0
  live street = stops.get(@stop + 1).map(next => scenery.line_from(plan.town.across(next.arrival)))

  task drive {
    if is_first and Window.matches_media("(prefers-reduced-motion: reduce)") {
      @stop = stops.size - 1
    }

    if is_first { await sleep(clearing_time) }
    var last_frame = await Window.next_frame()
    while @street is not none {
      now = await Window.next_frame()
      @distance += min(now - last_frame, 50.0) * cart_speed
      last_frame = now
      if @street is some(line) and travel(line, @distance) is none {
        @stop += 1
        @distance = 0.0
      }
    }
  }

  here = stops.get(@stop) else return

  if @street is some(line) and travel(line, @distance) is some((at, heading)) {
    <Cart at={at} heading={heading}/>
  } else if travel(scenery.line_from(here.arrival), 36.0) is some((at, away)) {
    <Cart at={at} heading={away * -1.0}/>
  }
  for bottle in Bottle.all {
    :at(corner) = here.bottles.place(bottle) else continue
    beside = Point { x: if bottle == :gold { -22.0 } else { 22.0 }, y: -26.0 }
    <g
      class="left-out {bottle.name}"
      transform="translate({(scenery.sites[corner] + beside).svg()}) scale(0.75)"
    >
      <BottleArt bottle={bottle}/>
    </g>
  }
}

view Cart(at: Point, heading: Point) {
  <g
    class="replayed"
    transform="translate({at.svg()}) rotate({heading.angle().to_degrees() + 90.0}) scale(0.6)"
  >
    <CartArt/>
  </g>
}

// A ring of clouds, each of which drifts off its own way.
view Clouds() {
  <div class="clouds">
    for index in 0..9 {
      way = Point.toward(tau * F64(index) / 9.0)
      <div style.--x={way.x} style.--y={way.y} style.animation-delay="{index * 4 % 9 * 70}ms"></div>
    }
  </div>
}
