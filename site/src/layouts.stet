// The ways to hide some fakes among some coins.
import random
import ./handful { Layout }

pub fn hides(layout: [Bool], coin_count: Size, fake_count: Size) -> Bool {
  layout.size == coin_count and layout.count(is_fake => is_fake) == fake_count
}

pub fn random_layout(coin_count: Size, fake_count: Size, seed: Int) -> Layout {
  require fake_count <= coin_count
  claim hides(result, coin_count, fake_count)

  var fakes = List.filled(fake_count, true) + List.filled(coin_count - fake_count, false)
  var rng = random.new(seed)
  rng.shuffle(edit fakes)
  fakes
}

pub fn all_layouts(coin_count: Size, fake_count: Size) -> List<Layout> {
  claim every layout in result { hides(layout, coin_count, fake_count) }
  claim every layout: Layout {
    if hides(layout, coin_count, fake_count) { result.has(layout) }
  }

  claim result.all_distinct(layout => layout)

  if fake_count > coin_count { return [] }
  if coin_count == 0 { return [Layout()] }
  last_is_good = each_ending_in(all_layouts(coin_count - 1, fake_count), false)
  if fake_count == 0 { return last_is_good }
  last_is_good + each_ending_in(all_layouts(coin_count - 1, fake_count - 1), true)
}

fn each_ending_in(layouts: [Layout], is_fake: Bool) -> List<Layout> {
  layouts.map(layout => layout + [is_fake])
}
