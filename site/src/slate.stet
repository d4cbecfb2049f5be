// The slate wheel, which turns with the coins.
import ./geometry { hub }
import ./shop

pub view Slate() {
  live coin_count = shop.day.coin_count
  live radius = geometry.slate_radius(@coin_count) - 3.0

  <g
    class="slate"
    transform="rotate({(geometry.laps(shop.track) * 360.0).to_fixed(2)} {hub.text()})"
  >
    <circle class="stone" cx={hub.x} cy={hub.y} r={@radius}/>
    for coin in 0..@coin_count {
      rim = geometry.on_wheel(geometry.starting_place(coin, @coin_count), @radius)
      <path class="spoke" d="M {hub.text()} L {rim.text()}"/>
    }
  </g>
}
