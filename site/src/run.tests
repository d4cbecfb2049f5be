import ./helpers { run_at, take_par, whole_purse, winning_cuts }

fn pay_in_week(week: Size) -> List<Size> { List.filled_by(7, day => pay_of((week - 1) * 7 + day)) }

test "a purse pays its par, and one less each week, but always at least 1" {
  expect pay_in_week(1) == [3, 4, 6, 7, 8, 11, 15]
  expect pay_in_week(2) == [2, 3, 5, 6, 7, 10, 14]
  expect pay_in_week(4) == [1, 1, 3, 4, 5, 8, 12]
  expect pay_in_week(1000) == [1, 1, 1, 1, 1, 1, 1]
}

test "a player who takes par solves the second Friday with their last drop, and no more" {
  var run = Run(1), left = List<Size>()
  loop {
    take_par(edit run)
    left.push(run.drops_left)
    if not run.go_on(left.size) { break }
  }

  expect left == [5, 5, 5, 5, 5, 5, 5, 4, 3, 2, 1, 0, 0]
  expect run.is_over() and run.solved.size == 12
  expect run.day() == :saturday and week_of(run.purse()) == 2
  expect run.accounts()[11..] == [Account { paid: 7, took: 8 }, Account { paid: 10, took: 10 }]
}

test "a purse can't be skipped, and a run that was ended can't go on" {
  var run = Run(1)
  expect not run.go_on(2)
  take_par(edit run)
  run.end()
  expect run.is_over() and not run.can_spend() and not run.go_on(2)
}

type Move = waste | cut_well | solve | go_on | reload

test "the drops left follow a plain count, through any moves" (seed: u8, moves: [Move; 12]) {
  pars = [3, 4, 6, 7, 8, 11, 15]
  var run = Run(seed), purse = 0, left = 8
  for move in moves {
    cuts = winning_cuts(run)
    dropped: List<Handful> = match move {
      :waste => [whole_purse(run)]
      :cut_well => cuts[..min(1, cuts.size)]
      :solve => cuts
      :go_on | :reload => []
    }

    expect run.is_over() == (left == 0 and not cuts.is_empty())
    for handful in dropped {
      expect run.can_spend() == (left > 0)
      if not run.can_spend() { break }
      run.spend(handful)
      left -= 1
    }

    if move == :reload { run = json.decode<Run>(json.encode(run)) }
    if move == :go_on {
      expect run.go_on(seed) == cuts.is_empty()
      if cuts.is_empty() {
        purse += 1
        left += pars[purse]
      }
    }

    expect run.drops_left == left and run.purse() == purse
  }
}

test "a run that doesn't add up, or doesn't fit its day, can't be read" {
  var run = run_at(1)
  run.spend(whole_purse(run))
  text = json.encode(run)
  expect json.try_decode<Run>(text) == run
  (good, bad) = each(
    (`"drops_left":8`, `"drops_left":9`),
    (`"paid":3,"took":3`, `"paid":4,"took":4`),
    (`"coin_count":16`, `"coin_count":17`),
    (`"first":0`, `"first":16`),
    ("true", "false"),
  )
  expect json.try_decode<Run>(text.replace(good, bad)) is none
}
