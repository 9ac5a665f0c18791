// The corner where the cart stands, seen from above. It's drawn from the driver's notes alone, with
// the road just used at the bottom, so it can't give away where the cart is or which way it faces.
import ../rules/round { Bottle, Move, Note, Sight, both_on_cart, last_sight, streets_driven }
import ../rules/streets { Turn, Ways }
import ../views/art { BottleArt, CartArt, HouseArt, TreeArt }

// The latest drive, and what could be seen just before it.
data Departure { turn: Turn, sight: Sight }

fn last_departure(notes: [Note]) -> Departure? {
  index = try notes.find_last_where(note => note.move is :drive(_))
  :drive(turn) = notes[index].move else return none
  Departure { turn, sight: last_sight(notes[..index]) }
}

pub fn exit_name(turn: Turn) -> Text {
  if turn == 0 { "Go back" } else { "Exit {turn}" }
}

// Degrees clockwise from the road just used.
fn bearing(turn: Turn, ways: Ways) -> Int { turn * 360 / ways }

// `next` is the move to mark, if a test drive is under way.
pub view Corner(ways: Ways, notes: List<Note>, next: Move?, on.drive: Turn) {
  live stop = streets_driven(notes)
  live sight = last_sight(notes)
  live arrival = notes.last_where(note => note.move is :drive(_))?.sight else both_on_cart
  live found = Bottle.all.filter(bottle => @arrival.of(bottle) == :here)

  <div class="corner">
    <svg viewBox="-200 -190 400 400" role="img" aria-label="A foggy corner with {ways} roads">
      <Gradients/>
      // The key starts the animations again at each stop.
      <g key={@stop} class.driving={@stop > 0}>
        if last_departure(notes) is some(left) {
          <g class="behind" style.--swing="{180 - bearing(left.turn, ways)}deg">
            <Junction ways={ways} sight={left.sight}/>
          </g>
        }
        <g class="ahead"><Junction ways={ways} sight={@sight}/></g>
        <g class="driver"><Driver sight={@sight}/></g>
      </g>
      <Fog/>
    </svg>
    <p class="news" class.find={not @found.is_empty()} role="status">
      <span key={@stop}>
        <span class="sr-only">"Stop {@stop}. "</span>
        match @found {
          [] => <span class="sr-only">"No bottle was waiting."</span>
          [bottle] => "You found the {bottle.name} top!"
          else => "You found both bottles!"
        }
      </span>
    </p>
    for turn in 1..=ways {
      <ExitSign
        turn={turn % ways}
        ways={ways}
        is_next={next == :drive(turn % ways)}
        on.choose={on.drive(turn % ways)}
      />
    }
  </div>
}

view ExitSign(turn: Turn, ways: Ways, is_next: Bool, on.choose) {
  <button
    class="plain sign"
    class.back={turn == 0}
    class.next={is_next}
    style.--bearing="{bearing(turn, ways)}deg"
    aria-label={exit_name(turn)}
    on.click={on.choose()}
  >
    if turn == 0 { "Go back" } else { "{turn}" }
  </button>
}

view Junction(ways: Ways, sight: Sight) {
  for turn in 0..ways {
    <g transform="rotate({bearing(turn, ways) + 180 / ways})"><Garden is_wide={ways == 3}/></g>
  }
  for layer in Paving.all {
    <g class="paving {layer.name}">
      for turn in 0..ways {
        <path d="M0 64V130C0 190-20 230-70 300" transform="rotate({bearing(turn, ways)})"/>
      }
      <circle r={layer.radius}/>
    </g>
  }
  <circle r="130" fill="url(#lamplight)"/>
  <circle class="island" r="36"/>
  for bottle in Bottle.all if sight.of(bottle) == :here {
    <g transform="translate({if bottle == :gold { -15 } else { 15 }} -3) scale(1.15)">
      <g class="standing"><BottleArt bottle={bottle}/></g>
    </g>
  }
}

table Paving | radius: Int {
  sidewalk   | 82
  asphalt    | 72
  markings   | 54
}

// What stands between two roads. Every gap at every corner has the same.
view Garden(is_wide: Bool) {
  <path class="garden-path" d="M0 80V125"/>
  <circle cy="118" r="34" fill="url(#lamplight)"/>
  <g transform="translate(0 146)"><HouseArt/></g>
  if is_wide {
    <g transform="translate(-66 112)"><TreeArt/></g>
    <g transform="translate(62 104) scale(0.7)"><TreeArt/></g>
    <g transform="translate(80 150)"><TreeArt/></g>
  }
  <g transform="translate(-52 190)"><TreeArt/></g>
  <g transform="translate(36 205) scale(1.2)"><TreeArt/></g>
}

view Driver(sight: Sight) {
  <path d="M-10-26L-42-100H42L10-26z" fill="url(#headlight)"/>
  <CartArt/>
  for bottle in Bottle.all if sight.of(bottle) == :on_cart {
    <circle
      class="loaded top-{bottle.name}"
      cx={if bottle == :gold { -5 } else { 5 }}
      cy="12"
      r="4"
    />
  }
}

view Fog() {
  <rect x="-200" y="-190" width="400" height="400" fill="url(#fog)"/>
  <ellipse class="wisp" cx="-70" cy="-110" rx="190" ry="70" fill="url(#wisp)"/>
  <ellipse class="wisp slow" cx="90" cy="90" rx="200" ry="80" fill="url(#wisp)"/>
}

view Gradients() {
  <defs>
    <radialGradient id="fog" r="0.62">
      <stop offset="0.25" stop-color="#b9c6d2" stop-opacity="0.04"/>
      <stop offset="0.6" stop-color="#b9c6d2" stop-opacity="0.42"/>
      <stop offset="0.88" stop-color="#c3ced8" stop-opacity="0.95"/>
      <stop offset="1" stop-color="#c9d3dc"/>
    </radialGradient>
    <radialGradient id="wisp">
      <stop offset="0" stop-color="#e6ecf1" stop-opacity="0.45"/>
      <stop offset="1" stop-color="#e6ecf1" stop-opacity="0"/>
    </radialGradient>
    <radialGradient id="lamplight">
      <stop offset="0" stop-color="#ffdf94" stop-opacity="0.6"/>
      <stop offset="1" stop-color="#ffdf94" stop-opacity="0"/>
    </radialGradient>
    <linearGradient id="headlight" x1="0" y1="1" x2="0" y2="0">
      <stop offset="0" stop-color="#fff3c9" stop-opacity="0.6"/>
      <stop offset="1" stop-color="#fff3c9" stop-opacity="0"/>
    </linearGradient>
  </defs>
}
