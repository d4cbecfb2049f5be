const round_the_end = Handful { first: 4, span: 3, coin_count: 6 }

test "a handful runs on from the last coin to the first" {
  expect round_the_end.coins() == [4, 5, 0]
  expect round_the_end.place_of(0) == 2
  expect round_the_end.place_of(1) is none
  expect not round_the_end.has(6)
}

test "a handful rings false only if the fake is one of its coins" {
  fake = each(0..6)
  layout = List.filled_by(6, coin => coin == fake)
  expect round_the_end.rings_false(layout) == (fake is 4 | 5 | 0)
}
