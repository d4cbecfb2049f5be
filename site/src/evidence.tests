import ./helpers { evidence_from }

table letter(mark: Mark) -> Str {
  :unknown => "?"
  :good    => "o"
  :fake    => "x"
}

fn marks_after(fake_count: Size, pictures: [Str]) -> Text {
  evidence_from(fake_count, pictures).marks().map(letter).join("")
}

test "a true ring clears its coins" { expect marks_after(2, ["o....o"]) == "o????o" }

test "a false ring marks nothing while a second fake could be anywhere" {
  expect marks_after(2, ["xxx..."]) == "??????"
}

test "coins that were never dropped are cleared once every fake is known to be elsewhere" {
  expect marks_after(1, ["xxx..."]) == "???ooo"
  expect marks_after(2, ["xx....", "...xx."]) == "??o??o"
}

test "the last suspect in a false handful is a fake" {
  expect marks_after(2, ["xxx...", "oo...."]) == "oox???"
}

test "a coin that two false handfuls share is a fake only if there are too few fakes for both" {
  expect marks_after(1, ["xx....", ".xx..."]) == "oxoooo"
  expect marks_after(2, ["xx....", ".xx..."]) == "??????"
  expect marks_after(2, ["xx....", ".xx...", "....xx"]) == "oxoo??"
}

test "fakes are exposed without a false ring if only they are left" {
  expect marks_after(2, [".oooo."]) == "xoooox"
}

test "a fake is nailed as it's exposed, dropped or not, and those before it keep their order" {
  expect evidence_from(3, ["xx...."]).nailed.is_empty()
  expect evidence_from(3, ["xx....", "....x."]).nailed == [4]
  expect evidence_from(3, ["xx....", "....x.", "o....."]).nailed == [4, 1]
  expect evidence_from(2, [".oooo."]).nailed == [0, 5]
}
