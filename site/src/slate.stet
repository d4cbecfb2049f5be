// The slate wheel, which turns with the coins, and the clues that are chalked on it.
import math { tau }
import ./clues { open_clues }
import ./geometry { hub }
import ./handful { Handful }
import ./shop
import ./vault

const widest_lane = 22.0
const room_for_lanes = 58.0
const stroke_length = 9.0
const widest_chalk = 3.5

// A zigzag runs this much of a space beyond its first coin and its last.
const overhang = 0.3

live coin_count = vault.game.day.coin_count
live radius = geometry.slate_radius(@coin_count) - 3.0

pub view Slate() {
  <g
    class="slate"
    transform="rotate({(geometry.laps(vault.game.track) * 360.0).to_fixed(2)} {hub.text()})"
  >
    <Stone/>
    <Clues/>
  </g>
}

view Stone() {
  <circle class="stone" cx={hub.x} cy={hub.y} r={@radius}/>
  for coin in 0..@coin_count {
    rim = geometry.on_wheel(geometry.starting_place(coin, @coin_count), @radius)
    <path class="spoke" d="M {hub.text()} L {rim.text()}"/>
  }
}

view Clues() {
  live chalked = open_clues(vault.game.round.evidence.drops, shop.marks)
  live lane_count = (@chalked.map(clue => clue.lane).max() else 0) + 1
  live lane_width = min(widest_lane, room_for_lanes / F64(@lane_count))

  // A zigzag swings over half of its lane, and its chalk has to fit in the rest.
  live chalk_width = min(widest_chalk, 0.4 * @lane_width)

  for index, clue in @chalked key index {
    middle = @radius - 8.0 - (F64(clue.lane) + 0.5) * @lane_width
    <path
      class="clue"
      stroke-width={@chalk_width}
      d={zigzag(clue.stretch, middle, @lane_width / 4.0)}
    />
  }
}

fn zigzag(stretch: Handful, middle: F64, swing: F64) -> Text {
  start =
    geometry.starting_place(stretch.first, stretch.coin_count) - overhang / F64(stretch.coin_count)
  laps = (F64(stretch.span - 1) + 2.0 * overhang) / F64(stretch.coin_count)
  strokes = (laps * tau * middle / stroke_length).to_int_clamped(2, 200)
  corners = List.filled_by(strokes + 1, corner => {
    reach = if corner % 2 == 0 { middle + swing } else { middle - swing }
    geometry.on_wheel(start + laps * F64(corner) / F64(strokes), reach).text()
  })

  "M {corners.join(" L ")}"
}
