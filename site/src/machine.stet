// The picture of the whole machine.
import ./coin { Coin, Metals }
import ./geometry
import ./poses
import ./scenery
import ./shop
import ./slate { Slate }

pub view Machine() {
  <svg
    class="machine"
    viewBox="0 0 {geometry.width} {geometry.height}"
    role="img"
    aria-label="{shop.day.coin_count} coins roll round a track, over a trap"
  >
    <defs><Metals/></defs>
    <scenery.Counter/>
    <scenery.Stand/>
    <Slate/>
    <Coins/>
  </svg>
}

view Coins() {
  for index, mark in shop.marks key index {
    <Coin
      number={index + 1}
      mark={mark}
      pose={poses.on_track(index, shop.track)}
      is_next={index == shop.track.next_coin()}
    />
  }
}
