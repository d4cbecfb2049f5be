import ./helpers { evidence_from }

test "coins are named by their numbers, in runs" {
  expect name_coins([2]) == "coin 3"
  expect name_coins([2, 3]) == "coins 3 and 4"
  expect name_coins([6, 7, 0, 1, 2]) == "coins 7, 8 and 1–3"
  expect name_coins([0, 2, 4, 6, 8]) == "5 coins"
}

fn last_lesson(fake_count: Size, pictures: [Str]) -> Text {
  lesson(
    evidence_from(fake_count, pictures[..pictures.size - 1]),
    evidence_from(fake_count, pictures),
  )
}

test "a lesson names only what the latest drop proved" {
  expect last_lesson(2, ["o.....", ".oo..."]) == "They’re all good."
  expect last_lesson(2, ["o.....", "ooo..."]) == "That clears coins 2 and 3."
  expect last_lesson(2, ["o.....", ".xx..."]) == "At least one of them is a fake."
  expect last_lesson(2, ["o.....", "xx...."]) == "That exposes coin 2!"
  expect last_lesson(2, ["xx....", "o....."]) == "That clears coin 1, and exposes coin 2!"
  expect last_lesson(2, ["xx....", "xxx..."]) == "That was certain already."
}

test "a score is given against par" {
  expect [4, 6, 9].map(drops => against_par(drops, 6)) == ["2 under par!", "Par!", "3 over par"]
}
