import json
import ./advice { most_even_cut }
import ./evidence { Drop, Evidence }
import ./handful { Handful }
import ./run { Run, day_of, pay_of, starting_drops }

// Builds evidence from pictures of its drops. In "..xxx." three coins rang false, and in "o....o"
// the last and the first rang true. A dash is an empty place that the handful reaches across.
pub fn evidence_from(fake_count: Size, pictures: [Str]) -> Evidence {
  var evidence = Evidence(pictures[0].size, fake_count)
  for picture in pictures {
    evidence.add(Drop { handful: handful_from(picture), rang_false: picture.has('x') })
  }

  evidence
}

pub fn handful_from(picture: Str) -> Handful {
  coin_count = picture.size
  span = picture.bytes.count(coin => coin != '.')
  nailed = List.filled_by(coin_count, coin => Size(coin)).filter(coin => picture[coin] == '-')
  for first in 1..coin_count {
    if picture[first] != '.' and picture[first - 1] == '.' {
      return Handful { first, span, coin_count, nailed }
    }
  }

  Handful { first: 0, span, coin_count, nailed }
}

// A run that's on this purse, with these fakes, having spent what each earlier purse paid. The
// first few fakes have been exposed, by a drop each.
pub fn run_with_fakes(purse: Size, fakes: [Size], exposed: Size = 0) -> Run {
  coin_count = day_of(purse).coin_count
  pays = List.filled_by(purse, earlier => pay_of(earlier))

  // A run's fakes are private and dealt at random, so only a saved run can have chosen ones.
  saved = json.fill(
    `{"id": 1, "solved": ?, "fakes": ?, "handfuls": [], "drops_left": ?, "was_ended": false}`,
    pays.map(pay => json.fill_raw(`{"paid": ?, "took": ?}`, pay, pay)),
    List.filled_by(coin_count, coin => fakes.has(coin)),
    starting_drops + pay_of(purse),
  )
  var run = json.decode<Run>(saved)
  for first in fakes[..exposed] { run.spend(Handful { first, span: 1, coin_count }) }
  run
}

// Its fakes are coins 3 and 8.
pub fn wednesday_run() -> Run { run_with_fakes(2, [2, 7]) }

pub fn whole_purse(run: Run) -> Handful {
  Handful { first: 0, span: run.day().coin_count, coin_count: run.day().coin_count }
}

// The even cuts that would solve the run's latest purse.
pub fn winning_cuts(run: Run) -> List<Handful> {
  var round = run.round(), cuts = List<Handful>()
  while most_even_cut(round.evidence) is some(handful) {
    _ = round.drop(handful)
    cuts.push(handful)
  }

  cuts
}

// Wastes any drops that luck would have saved, and stops early if there are none left.
pub fn take_par(edit run: Run) {
  cuts = winning_cuts(run)
  for handful in List.filled(run.day().par - cuts.size, whole_purse(run)) + cuts {
    if run.can_spend() { run.spend(handful) }
  }
}

// A run that has just been dealt this purse, having taken par on all the earlier ones.
pub fn run_at(purse: Size) -> Run {
  var run = Run(1)
  for seed in 0..purse {
    take_par(edit run)
    expect run.go_on(seed)
  }

  run
}
