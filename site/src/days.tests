import ./advice { most_even_cut }
import ./evidence { Drop, Evidence }

// Follows the advice down both results of every drop, which covers every layout of the fakes.
fn most_drops_needed(evidence: Evidence) -> Size {
  handful = most_even_cut(evidence) else {
    expect evidence.possible.size == 1
    return evidence.drops.size
  }

  var most: Size = 0
  for rang_false in [false, true] {
    var after = copy evidence
    after.add(Drop { handful, rang_false })
    most = max(most, most_drops_needed(after))
  }

  most
}

test "even cuts make par wherever the fakes are, with no drop to spare" {
  set_time_limit(120s)
  day = each(Day.all)
  expect most_drops_needed(Evidence(day.coin_count, day.fake_count)) == day.par
}

test "each drop speeds the track up, as far as a limit" {
  expect [0, 1, 2, 28, 29, 500].map(drops => Day.monday.pace(drops))
    == [120, 134, 148, 512, 520, 520]
}

test "par earns three stars, and up to two drops more earn two" {
  expect [2, 3, 4, 5, 6, 40].map(drops => Day.monday.stars(drops)) == [3, 3, 2, 2, 1, 1]
}
