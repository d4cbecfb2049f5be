// The false rings that still say something which the marks don't. They're chalked on the wheel.
import ./evidence { Drop, Mark }
import ./handful { Handful }

// At least one coin in `stretch` is a fake. Clues that share a coin have different lanes.
pub data Clue { stretch: Handful, lane: Size }

pub fn open_clues(drops: [Drop], marks: [Mark]) -> List<Clue> {
  stretches = drops.filter_map(drop => unexplained_part(drop, marks))
  var clues = List<Clue>()
  for stretch in stretches.sorted_by(handful => handful.size) {
    // A stretch says nothing new if a shorter one inside it already holds a fake.
    if clues.any(clue => clue.stretch.coins().all(coin => stretch.has(coin))) { continue }
    clues.push(Clue { stretch, lane: free_lane(clues, stretch) })
  }

  clues
}

// A false handful without the good coins at its ends, unless an exposed fake accounts for it.
fn unexplained_part(drop: Drop, marks: [Mark]) -> Handful? {
  coins = drop.handful.coins()
  if not drop.rang_false or coins.any(coin => marks[coin] == :fake) { return none }
  from = try coins.find_where(coin => marks[coin] == :unknown)
  to = try coins.find_last_where(coin => marks[coin] == :unknown)
  Handful { ..drop.handful, first: coins[from], size: to - from + 1 }
}

fn free_lane(clues: [Clue], stretch: Handful) -> Size {
  crossed = clues.filter(clue => clue.stretch.coins().any(coin => stretch.has(coin)))
  var lane: Size = 0
  while crossed.any(clue => clue.lane == lane) { lane += 1 }
  lane
}
