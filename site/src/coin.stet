// A coin, which is silver until it's proved good or fake. Each mark has a shape as well as a color.
import ./evidence { Mark }
import ./poses { Pose }

// A coin is drawn with this radius, and then scaled.
const drawn_radius = 30.0

pub view Coin(
  number: Size,
  mark: Mark,
  pose: Pose,
  is_next: Bool = false,
  is_hinted: Bool = false,
) {
  <g
    class="coin {mark.name}"
    class.next={is_next}
    class.hinted={is_hinted}
    transform="translate({pose.center.text()}) scale({(pose.radius / drawn_radius).to_fixed(3)})"
  >
    if is_hinted { <circle class="spotlight" r="38"/> }
    <circle class="halo" r="33"/>
    <circle class="edge" r={drawn_radius}/>
    <circle class="milling" r="27.5" pathLength="48" transform="rotate({pose.spin.to_fixed(1)})"/>
    <circle class="face" r="24"/>
    if mark == :fake {
      <path class="crack" d="M -8 -29 l 4 8 l -7 5 l 2 5 M -20 22 l 7 -4 l 2 -6"/>
    }
    <text y="9">"{number}"</text>
    match mark {
      :unknown => {}
      :good => <Seal shape="M -5 0 l 3.5 4 l 6.5 -8"/>
      :fake => {
        <Seal shape="M -4 -4 l 8 8 m 0 -8 l -8 8"/>
        <Nail/>
      }
    }
  </g>
}

// It goes in above the number, and at a slant, so that its shank shows.
view Nail() {
  <g transform="translate(4 -19) rotate(68)">
    <circle class="hole" r="4.5"/>
    <path class="nail" d="M -2.2 1 L -3 -19 H -8 Q -8 -25 0 -25 T 8 -19 H 3 L 2.2 1 Z"/>
  </g>
}

view Seal(shape: Str) {
  <g transform="translate(18 19)">
    <g class="seal"><circle r="10"/><path d={shape}/></g>
  </g>
}

// The page draws these once, and every coin and fitting refers to them.
pub view Metals() {
  <Metal id="silver" light="#ffffff" dark="#aab4bb"/>
  <Metal id="gold" light="#ffeaa6" dark="#dc9f2a"/>
  <Metal id="lead" light="#6a5f66" dark="#2f282e"/>
  <Metal id="brass" light="#f3cf7a" dark="#93621c"/>
}

view Metal(id: Literal, light: Literal, dark: Literal) {
  <linearGradient id={id} x2="0.7" y2="1">
    <stop offset="0" stop-color={light}/>
    <stop offset="1" stop-color={dark}/>
  </linearGradient>
}
