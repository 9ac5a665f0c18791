// Small drawings that several views share. Each is drawn round the origin.
import ../rules/round { Bottle }

// It's 44 units tall. The star and the drop are for anyone who can't tell the colors apart.
pub view BottleArt(bottle: Bottle) {
  <g class="bottle top-{bottle.name}">
    <path
      class="glass"
      d="M-5-18h10v5c0 5 6 7 6 14v17a4 4 0 0 1-4 4h-14a4 4 0 0 1-4-4v-17c0-7 6-9 6-14z"
    />
    <rect class="foil" x="-6.5" y="-22" width="13" height="6" rx="2"/>
    <rect class="foil" x="-11" y="2" width="22" height="14"/>
    <path
      class="emblem"
      d={match bottle {
        :gold => "M0 3.8l1.5 3.4 3.7.4-2.8 2.5.8 3.6L0 11.8l-3.2 1.9.8-3.6-2.8-2.5 3.7-.4z"
        :blue => "M0 4l2.8 4.6a3.3 3.3 0 1 1-5.6 0z"
      }}
    />
  </g>
}

pub view BottleIcon(bottle: Bottle) {
  <svg class="bottle-icon" viewBox="-13 -24 26 48" aria-hidden="true">
    <BottleArt bottle={bottle}/>
  </svg>
}

// The milk cart from above, facing up.
pub view CartArt() {
  <g class="cart">
    <path class="tires" d="M-16-17v9M16-17v9M-16 12v9M16 12v9"/>
    <rect class="body" x="-15" y="-28" width="30" height="56" rx="7"/>
    <path class="windshield" d="M-11-20q11-7 22 0v4h-22z"/>
    <rect class="cab" x="-12" y="-14" width="24" height="11" rx="2"/>
    <rect class="crate" x="-11" y="1" width="22" height="23" rx="2"/>
  </g>
}

// A house from above, with its front door toward the top.
pub view HouseArt() {
  <g class="house">
    <rect class="shadow" x="-29" y="-19" width="64" height="46" rx="3"/>
    <rect class="porch" x="-8" y="-29" width="16" height="9" rx="1"/>
    <rect class="roof" x="-31" y="-22" width="62" height="44" rx="2"/>
    <path class="slope" d="M-31 22l17-22h28l17 22z"/>
    <path class="hip" d="M-31-22l17 22-17 22zM31-22l-17 22 17 22z"/>
    <rect class="chimney" x="6" y="-5" width="9" height="9" rx="1"/>
  </g>
}

pub view TreeArt() {
  <g class="tree">
    <circle class="shadow" cx="3" cy="4" r="19"/>
    <path
      class="leaves"
      d="M0-16a9 9 0 0 1 14 8a9 9 0 0 1 0 16a9 9 0 0 1-14 8a9 9 0 0 1-14-8a9 9 0 0 1 0-16a9 9 0 0 1 14-8z"
    />
    <circle class="crown" cx="-3" cy="-3" r="9"/>
  </g>
}
