// A run of consecutive coins, and how it rings. Coins are counted from 0 in the code, and from 1 on
// the page.
import json { Json }

// Says of each coin on the track, in order, whether it's a fake.
pub type Layout = List<Bool>

// The track is a loop of `coin_count` coins, so a handful may run past the last to the first. It
// covers `span` places.
pub data Handful { first: Size, span: Size, coin_count: Size }
  where first < coin_count and 1 <= span <= coin_count

pub Handful is Json { span as "size" }

// The coin that's reached by counting this many places round the loop, from the handful's first.
pub spec fn Handful.counting(self, places: Int) -> Int { (@first + places) % @coin_count }

pub fn Handful.has(self, coin: Size) -> Bool {
  claim result == any place in 0..@span { @counting(place) == coin }

  spec its_place = if coin >= @first { coin - @first } else { coin + @coin_count - @first }
  prove if coin < @coin_count { @counting(its_place) == coin }
  coin < @coin_count and (@first <= coin < @first + @span or coin + @coin_count < @first + @span)
}

// The coin that comes `place` coins after the handful's first.
pub fn Handful.coin_at(self, place: Size) -> Size {
  require place < @span
  claim result == @counting(place)
  claim @has(result)

  if @first + place < @coin_count { @first + place } else { @first + place - @coin_count }
}

// How many of the handful's coins come before this one, or none if it isn't in the handful.
pub fn Handful.place_of(self, coin: Size) -> Size? {
  claim (result is not none) == @has(coin)
  claim if result is some(place) { place < @span and @coin_at(place) == coin }

  if not @has(coin) { return none }
  if coin >= @first { coin - @first } else { coin + @coin_count - @first }
}

pub fn Handful.coins(self) -> List<Size> {
  claim result.size == @span
  claim every place, coin in result { coin == @counting(place) }

  // No coin is named that wasn't dropped, and none is left out or named twice.
  claim every coin: Size { result.has(coin) == @has(coin) }
  claim result.all_distinct(coin => coin)

  List.filled_by(@span, place => @coin_at(place))
}

pub fn Handful.rings_false(self, layout: [Bool]) -> Bool {
  claim result == any coin in 0..layout.size { layout[coin] and @has(coin) }

  for coin, is_fake in layout {
    if is_fake and @has(coin) { return true }
  }

  false
}
