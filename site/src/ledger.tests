test "each day keeps its own best score" {
  var ledger = Ledger()
  ledger.enter(:wednesday, 2)
  for drops in [6, 4, 5] { ledger.enter(:monday, drops) }
  expect ledger.best(:monday) == 4 and ledger.best(:wednesday) == 2
  expect ledger.first_unfinished_day() == :tuesday
}

test "a finished week starts again on Monday" {
  var ledger = Ledger()
  for day in Day.all { ledger.enter(day, 9) }
  expect ledger.first_unfinished_day() == :monday
}

test "the best run only rises, and a ledger from before there were runs keeps its scores" {
  var ledger = json.decode<Ledger>(`{"fewest_drops": {"monday": 4}}`)
  expect ledger.best_run == 0
  for score in [2, 5, 3] { ledger.enter_run(score) }
  expect ledger.best_run == 5 and ledger.best(:monday) == 4
}
