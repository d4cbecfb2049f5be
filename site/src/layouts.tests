test "each layout is listed once" {
  (coins, fakes, ways) = each((8, 1, 8), (10, 2, 45), (18, 3, 816), (3, 0, 1), (2, 3, 0))
  layouts = all_layouts(coins, fakes)
  expect layouts.size == ways and Set.of(layouts).size == ways
}
