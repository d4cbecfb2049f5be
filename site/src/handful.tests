const round_the_end = Handful { first: 4, span: 3, coin_count: 6 }

test "a handful runs on from the last coin to the first" {
  expect round_the_end.coins() == [4, 5, 0]
  expect round_the_end.place_of(0) == 2
  expect round_the_end.place_of(1) is none
  expect not round_the_end.has(6)
}

test "a handful rings false only if the fake is one of its coins" {
  fake = each(0..6)
  layout = List.filled_by(6, coin => coin == fake)
  expect round_the_end.rings_false(layout) == (fake is 4 | 5 | 0)
}

test "a handful that reaches across an empty place doesn't have its coin, or ring for it" {
  handful = round_the_end.without([5, 2]) else panic("two coins are left")
  expect handful.coins() == [4, 0] and handful.size() == 2
  expect handful.place_of(0) == 1 and handful.place_of(5) is none
  fake = each(0..6)
  expect handful.rings_false(List.filled_by(6, coin => coin == fake)) == (fake is 4 | 0)
}

test "a handful begins with a coin, and empty places alone make none" {
  expect round_the_end.without([4, 5])?.coins() == [0]
  expect round_the_end.without([0, 4, 5]) is none
}

test "a handful that was saved before fakes were nailed has all of its coins" {
  expect json.decode<Handful>(`{"first":4,"size":3,"coin_count":6}`).coins() == [4, 5, 0]
}

test "a saved handful that has no coins can't be read" {
  expect json.try_decode<Handful>(`{"first":4,"size":1,"coin_count":6,"nailed":[4]}`) is none
}
