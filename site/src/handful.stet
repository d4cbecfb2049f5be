// The coins from some consecutive places on the track, and how they ring. Coins are counted from 0
// in the code, and from 1 on the page.
import json { Json }

// Says of each coin on the track, in order, whether it's a fake.
pub type Layout = List<Bool>

// The track is a loop of `coin_count` places, so a handful may run past the last to the first. It
// has the coins of `span` places, except any that were `nailed` to the counter at the time.
pub data Handful { first: Size, span: Size, coin_count: Size, nailed: List<Size> = [] }
  where first < coin_count and 1 <= span <= coin_count and not nailed.has(first)

// Saved runs have called the span "size" since before there were empty places, when the two were
// the same. Another name would make those runs unreadable.
pub Handful is Json { span as "size" }

// The coin that's reached by counting this many places round the loop, from the handful's first.
pub spec fn Handful.counting(self, places: Int) -> Int { (@first + places) % @coin_count }

pub fn Handful.has(self, coin: Size) -> Bool {
  claim result == (not @nailed.has(coin) and any place in 0..@span { @counting(place) == coin })

  spec its_place = if coin >= @first { coin - @first } else { coin + @coin_count - @first }
  prove if coin < @coin_count { @counting(its_place) == coin }
  coin < @coin_count
    and (@first <= coin < @first + @span or coin + @coin_count < @first + @span)
    and not @nailed.has(coin)
}

// The coin that belongs `place` places after the handful's first.
fn Handful.coin_at(self, place: Size) -> Size {
  require place < @span
  claim result == @counting(place)

  if @first + place < @coin_count { @first + place } else { @first + place - @coin_count }
}

// The coin that belongs in each of its places, even if that's empty.
pub fn Handful.places(self) -> List<Size> {
  claim result.size == @span
  claim every place, coin in result { coin == @counting(place) }

  List.filled_by(@span, place => @coin_at(place))
}

pub fn Handful.coins(self) -> List<Size> {
  claim result == @places().filter(coin => not @nailed.has(coin))

  // No coin is named that wasn't dropped, and none is left out or named twice.
  claim every coin: Size { result.has(coin) == @has(coin) }
  claim result.all_distinct(coin => coin)

  @places().filter(coin => not @nailed.has(coin))
}

pub fn Handful.size(self) -> Size { @coins().size }

// How many of the handful's coins come before this one, or none if it isn't in the handful.
pub fn Handful.place_of(self, coin: Size) -> Size? {
  claim (result is not none) == @has(coin)
  claim if result is some(place) { place < @size() and @coins()[place] == coin }

  if not @has(coin) { return none }
  @coins().find(coin)
}

// What these places hold once some coins have been nailed, or none if they're all empty.
pub fn Handful.without(self, nailed: [Size]) -> Handful? {
  require @nailed.is_empty()
  claim every coin: Size {
    (result is some(rest) and rest.has(coin)) == (@has(coin) and not nailed.has(coin))
  }

  claim if result is some(rest) {
    rest.coin_count == @coin_count
      and rest.coins() == @places().filter(coin => not nailed.has(coin))
  }

  places = @places()
  skipped = try places.find_where(coin => not nailed.has(coin))
  rest = Handful { first: places[skipped], span: @span - skipped, coin_count: @coin_count, nailed }
  prove every place in 0..rest.span { rest.counting(place) == places[skipped + place] }
  prove if rest.places() returns later { later == places[skipped..] }
  prove places[..skipped].filter(coin => not nailed.has(coin)).is_empty()
  rest
}

pub fn Handful.rings_false(self, layout: [Bool]) -> Bool {
  claim result == any coin in 0..layout.size { layout[coin] and @has(coin) }

  for coin, is_fake in layout {
    if is_fake and @has(coin) { return true }
  }

  false
}
