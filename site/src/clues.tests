import ./helpers { evidence_from, handful_from }
import ./round { Round }

fn clues_after(pictures: [Str]) -> List<Clue> {
  evidence = evidence_from(3, pictures)
  open_clues(evidence.drops, evidence.marks())
}

fn chalked(picture: Str, lane: Size) -> Clue { Clue { stretch: handful_from(picture), lane } }

test "a clue shrinks as its ends are cleared, and goes once a fake explains it" {
  expect clues_after(["xx....xx", "......o."]) == [chalked("xx.....x", 0)]
  expect clues_after(["xx....xx", "x......."]).is_empty()
}

test "a fake that was nailed doesn't explain a handful that reached across its place" {
  expect clues_after(["..x.....", "xx-xx...", "o......."]) == [chalked(".x-xx...", 0)]
  expect clues_after(["..x.....", ".x-xx...", ".o......"]).map(clue => clue.stretch.places())
    == [[3, 4]]
}

test "a clue isn't repeated, or kept beside a sharper one" {
  expect clues_after(["xxxx....", ".xx.....", ".xx....."]) == [chalked(".xx.....", 0)]
}

test "only clues that cross take different lanes" {
  expect clues_after(["xx......", ".xx.....", "....xx.."])
    == [chalked("xx......", 0), chalked(".xx.....", 1), chalked("....xx..", 0)]
}

test "the marks and the clues say exactly what the drops did" (seed: u8, cuts: List<(u8, u8)>) {
  // A run that was saved before fakes were nailed may have dropped them after they were exposed.
  skips_nailed = each(true, false)
  var round = Round.deal(9, 3, seed)
  every_layout = copy round.evidence.possible
  for (first, size) in cuts {
    places = Handful { first: first % 9, span: size % 4 + 1, coin_count: 9 }
    _ = round.drop(
      if skips_nailed { places.without(round.evidence.nailed) else continue } else { places }
    )
    marks = round.marks()
    clues = open_clues(round.evidence.drops, marks)
    expect every_layout.filter(layout => agrees(layout, marks, clues)) == round.evidence.possible
  }
}

fn agrees(layout: [Bool], marks: [Mark], clues: [Clue]) -> Bool {
  for coin, mark in marks {
    if mark != :unknown and layout[coin] != (mark == :fake) { return false }
  }

  clues.all(clue => clue.stretch.coins().any(coin => layout[coin]))
}
