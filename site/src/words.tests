import ./helpers { evidence_from, handful_from }
import ./round { Round }

test "coins are named by their numbers, in ranges" {
  expect list_or_count([2]) == "coin 3"
  expect list_or_count([2, 3]) == "coins 3 and 4"
  expect list_or_count([6, 7, 0, 1, 2]) == "coins 7, 8 and 1–3"
  expect list_or_count([0, 2, 4, 6, 8]) == "5 coins"
}

fn last_lesson(fake_count: Size, pictures: [Str]) -> Text {
  lesson(
    evidence_from(fake_count, pictures[..pictures.size - 1]),
    evidence_from(fake_count, pictures),
  )
}

test "a lesson names only what the latest drop proved" {
  expect last_lesson(2, ["o.....", ".oo..."]) == "They’re all good."
  expect last_lesson(2, ["o.....", "ooo..."]) == "That clears coins 2 and 3."
  expect last_lesson(2, ["o.....", ".xx..."]) == "At least one of them is a fake."
  expect last_lesson(2, ["o.....", "xx...."]) == "That exposes coin 2!"
  expect last_lesson(2, ["xx....", "o....."]) == "That clears coin 1, and exposes coin 2!"
  expect last_lesson(2, ["xx....", "xxx..."]) == "That was certain already."
}

test "a score is given against par" {
  expect [4, 6, 9].map(drops => against_par(drops, 6)) == ["2 under par!", "Par!", "3 over par"]
}

test "the verdict names every fake" {
  expect verdict([4]) == "The fake was coin 5."
  expect verdict([0, 8, 9, 23]) == "The fakes were coins 1, 9, 10 and 24."
  expect verdict([3, 4, 5, 20]) == "The fakes were coins 4–6 and 21."
}

// Reads a name such as "coins 7, 8 and 1–3" as a player would.
fn coins_in(name: Str) -> List<Int> {
  var coins = List<Int>()
  for word in name.replace(",", "").split(' ') {
    (from, to) = word.cut_text("–")
    first = from.to_int() else continue
    for number in first..=(to?.to_int() else first) { coins.push(number - 1) }
  }

  coins
}

test "any choice of ten coins reads back from its name, unless it's long enough to be counted" {
  for bits in 1..1 << 10 {
    coins = List.filled_by(10, coin => Size(coin)).filter(coin => ((bits >> coin) & 1) == 1)
    name = list_or_count(coins)
    if name.starts_with("coin") {
      expect coins_in(name) == coins.map(coin => Int(coin))
    } else {
      expect coins.size > 4 and name == "{coins.size} coins"
    }
  }
}

test "a whole purse is called all its coins, whichever came first" {
  coin_count = each(8, 24)
  for first in 0..coin_count {
    handful = Handful { first, span: coin_count, coin_count }
    expect result_of(Drop { handful, rang_false: true })
      == "A false ring from all {coin_count} coins."
  }
}

test "any other handful of the largest purse reads back from its result, in the order that it fell" {
  for first in 0..24 {
    for size in 1..24 {
      said =
        result_of(Drop { handful: Handful { first, span: size, coin_count: 24 }, rang_false: true })
      expect coins_in(said.replace(".", "")) == List.filled_by(size, place => (first + place) % 24)
    }
  }
}

test "a handful is named without its empty places, and in full" {
  (picture, name) = each(
    ("oo-.......", "coins 1 and 2"),
    (".o-ooo....", "coins 2 and 4–6"),
    ("oo-oo-oo-o.o", "coins 12, 1, 2, 4, 5, 7, 8 and 10"),
    ("oo-ooooooo", "all 9 coins on the track"),
  )
  expect result_of(Drop { handful: handful_from(picture), rang_false: false })
    == "A true ring from {name}."
}

// What a player could say after a drop, from the coins and their marks alone.
fn plain_lesson(before: Evidence, after: Evidence, drop: Drop) -> Text {
  if before.possible.all(layout => drop.handful.rings_false(layout) == drop.rang_false) {
    return "That was certain already."
  }

  var cleared = List<Size>(), exposed = List<Size>(), news = List<Text>()
  for coin, mark in after.marks() {
    if before.mark(coin) != :unknown { continue }
    if mark == :good { cleared.push(coin) }
    if mark == :fake { exposed.push(coin) }
  }

  if drop.rang_false and cleared.size + exposed.size == 0 {
    return "At least one of them is a fake."
  }

  clears_just_these =
    cleared.size == drop.handful.size() and cleared.all(coin => drop.handful.has(coin))
  if not drop.rang_false and clears_just_these and exposed.is_empty() {
    return if drop.handful.size() == 1 { "It’s good." } else { "They’re all good." }
  }

  if not cleared.is_empty() { news.push("clears {list_or_count(cleared)}") }
  if not exposed.is_empty() { news.push("exposes {list_or_count(exposed)}") }
  "That {news.join(", and ")}{if exposed.is_empty() { "." } else { "!" }}"
}

test "each lesson of a round says what a player could" (seed: u8, cuts: List<(u8, u8)>) {
  skips_nailed = each(true, false)
  var round = Round.deal(7, seed % 3 + 1, seed)
  for (first, size) in cuts {
    before = copy round.evidence
    places = Handful { first: first % 7, span: size % 7 + 1, coin_count: 7 }
    drop =
      round.drop(if skips_nailed { places.without(before.nailed) else continue } else { places })
    expect lesson(before, round.evidence) == plain_lesson(before, round.evidence, drop)
  }
}
