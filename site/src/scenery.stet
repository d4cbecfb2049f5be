// The parts of the shop that never move.
import ./geometry { hub, rail_radius }

// The counter runs far beyond the picture, to reach both sides of any window.
pub view Counter() {
  <linearGradient id="counter-top" x2="0" y2="1">
    <stop offset="0" stop-color="#462412"/>
    <stop offset="1" stop-color="#70401f"/>
  </linearGradient>
  <rect x="-4000" y="650" width="8600" height="124" fill="url(#counter-top)"/>
  <path class="planks" d="M -4000 672 h 8600 M -4000 700 h 8600 M -4000 734 h 8600"/>
  <rect class="apron" x="-4000" y="780" width="8600" height="67"/>
  <rect class="lip" x="-4000" y="772" width="8600" height="9"/>
}

pub view Stand() {
  <Leg/>
  <g transform="translate(600 0) scale(-1 1)"><Leg/></g>
  <circle class="channel" cx={hub.x} cy={hub.y} r={rail_radius + 2.0}/>

  // The rail has a gap at the bottom, for the trap.
  <path class="rail" d="M 260 551 A 268 268 0 1 1 340 551"/>
  for rivet in 1..24 {
    place = geometry.on_wheel(F64(rivet) / 24.0, rail_radius + 6.0)
    <circle class="rivet" cx={place.x} cy={place.y} r="2.4"/>
  }
}

view Leg() {
  <ellipse class="shadow" cx="122" cy="668" rx="34" ry="7"/>
  <path
    class="leg"
    d="M 140 502 C 92 560 136 600 122 660 M 121 545 c 30 -34 62 0 40 16 c -12 7 -20 -6 -11 -11"
  />
  <path class="brass" d="M 98 667 q 24 -30 48 0 z"/>
}

// Only a wide window has room for the jars that stand outside the picture.
pub view Sweets() {
  <Jar x={-116} color="#7fb069"/>
  <Jar x={-36} color="#e8b440"/>
  <Jar x={44} color="#d4604f"/>
}

view Jar(x: Int, color: Literal) {
  <g transform="translate({x} 670)">
    <ellipse class="shadow" rx="36" ry="6"/>
    for sweet in 0..14 {
      row = sweet / 4
      <circle
        class="sweet"
        cx={sweet % 4 * 12 - 20 + row % 2 * 4}
        cy={-9 - row * 11}
        r="6.5"
        fill={color}
      />
    }
    <rect class="glass" x="-30" y="-68" width="60" height="68" rx="12"/>
    <path class="glint" d="M -21 -55 v 22"/>
    <path class="brass" d="M -22 -68 v -8 h 16 a 7 7 0 1 1 12 0 h 16 v 8 z"/>
  </g>
}
