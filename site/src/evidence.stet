// What the player knows, and all that follows from it. This file is never told where the fakes are,
// so a mark can't give away more than the results do.
import ./handful { Handful, Layout }
import ./layouts { all_layouts, hides }

pub data Drop { handful: Handful, rang_false: Bool }
pub type Mark = unknown | good | fake

// `nailed` has the fakes that have been exposed, in the order that they were.
pub type Evidence {
  pub readonly coin_count: Size,
  pub readonly fake_count: Size,
  pub readonly drops: List<Drop>,
  pub readonly possible: List<Layout>,
  pub readonly nailed: List<Size>,
}
  // `possible` has every layout that fits the evidence, and no other.
  claim every layout in @possible { fits(layout, @coin_count, @fake_count, @drops) }
  claim every layout: Layout {
    if fits(layout, @coin_count, @fake_count, @drops) { @possible.has(layout) }
  }
  // None is listed twice, so counting the list counts the possible answers.
  claim @possible.all_distinct(layout => layout)
  // A coin is nailed once, as soon as no layout that fits has it good.
  claim every coin: Size {
    @nailed.has(coin) == (coin < @coin_count and every layout in @possible { layout[coin] })
  }
  claim @nailed.all_distinct(coin => coin)

// A layout fits if it has the stated number of fakes, and each drop would have rung as it did.
pub spec fn fits(layout: Layout, coin_count: Size, fake_count: Size, drops: [Drop]) -> Bool {
  hides(layout, coin_count, fake_count)
    and every drop in drops { drop.handful.rings_false(layout) == drop.rang_false }
}

pub spec fn Evidence.allows(self, layout: Layout) -> Bool {
  fits(layout, @coin_count, @fake_count, @drops)
}

pub fn Evidence.new(coin_count: Size, fake_count: Size) -> Evidence {
  possible = all_layouts(coin_count, fake_count)
  Evidence {
    coin_count,
    fake_count,
    drops: [],
    possible,
    nailed: fake_in_all(possible, coin_count),
  }
}

pub fn Evidence.add(edit self, drop: Drop) {
  claim @drops == old @drops + [drop]
  claim @nailed[..old @nailed.size] == old @nailed

  @drops.push(drop)
  @possible.retain(layout => drop.handful.rings_false(layout) == drop.rang_false)
  @nailed += fake_in_all(@possible, @coin_count).filter(coin => not @nailed.has(coin))
}

fn fake_in_all(layouts: [Layout], coin_count: Size) -> List<Size> {
  coins = List.filled_by(coin_count, coin => Size(coin))
  coins.filter(coin => layouts.all(layout => layout[coin]))
}

pub fn Evidence.could_be(self, coin: Size, is_fake: Bool) -> Bool {
  require coin < @coin_count
  claim result == any layout: Layout { @allows(layout) and layout[coin] == is_fake }

  @possible.any(layout => layout[coin] == is_fake)
}

pub fn Evidence.mark(self, coin: Size) -> Mark {
  require coin < @coin_count
  claim if result == :good {
    every layout: Layout {
      if @allows(layout) { not layout[coin] }
    }
  }

  claim if result == :fake {
    every layout: Layout {
      if @allows(layout) { layout[coin] }
    }
  }

  // A coin is left unmarked only while it could still be either.
  claim if result == :unknown {
    any layout: Layout { @allows(layout) and layout[coin] }
  }

  claim if result == :unknown {
    any layout: Layout { @allows(layout) and not layout[coin] }
  }

  if not @could_be(coin, true) { return :good }
  if not @could_be(coin, false) { return :fake }
  :unknown
}

pub fn Evidence.marks(self) -> List<Mark> {
  claim result.size == @coin_count
  claim every coin, mark in result { mark == @mark(coin) }

  List.filled_by(@coin_count, coin => @mark(coin))
}

pub fn Evidence.coins_marked(self, wanted: Mark) -> List<Size> {
  claim every coin in result { coin < @coin_count and @mark(coin) == wanted }
  claim every coin in 0..@coin_count {
    if @mark(coin) == wanted { result.has(coin) }
  }

  claim every later in 0..result.size {
    every earlier in 0..later { result[earlier] < result[later] }
  }

  List.filled_by(@coin_count, coin => Size(coin)).filter(coin => @mark(coin) == wanted)
}
