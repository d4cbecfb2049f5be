// The false rings that still say something which the marks don't. They're chalked on the wheel.
import ./evidence { Drop, Mark }
import ./handful { Handful }
import ./round { Round }

// At least one coin in `stretch` is a fake. Clues that share a coin have different lanes.
pub data Clue { stretch: Handful, lane: Size }

// The drop rang false, and the stretch has all of its coins that haven't been cleared.
pub spec fn follows_from(stretch: Handful, drop: Drop, marks: [Mark]) -> Bool {
  drop.rang_false and every coin, mark in marks {
    if drop.handful.has(coin) and mark != :good { stretch.has(coin) }
  }
}

pub spec fn share_a_coin(one: Handful, other: Handful) -> Bool {
  any coin: Size { one.has(coin) and other.has(coin) }
}

pub fn open_clues(drops: [Drop], marks: [Mark]) -> List<Clue> {
  claim every clue in result {
    any drop in drops { follows_from(clue.stretch, drop, marks) }
  }

  claim every later, clue in result {
    every earlier in 0..later {
      if share_a_coin(result[earlier].stretch, clue.stretch) { result[earlier].lane != clue.lane }
    }
  }

  stretches = drops.filter_map(drop => unexplained_part(drop, marks))
  var clues = List<Clue>()
  for stretch in stretches.sorted_by(handful => handful.span) {
    // A stretch says nothing new if a shorter one inside it already holds a fake.
    if clues.any(clue => clue.stretch.coins().all(coin => stretch.has(coin))) { continue }
    clues.push(Clue { stretch, lane: free_lane(clues, stretch) })
  }

  clues
}

// No zigzag sends the player after a fake that isn't there.
pub proof fn each_clue_hides_a_fake(round: Round) {
  claim if open_clues(round.evidence.drops, round.marks()) returns clues {
    every clue in clues { round.would_ring_false(clue.stretch) }
  }
}

// A false handful without the good coins at its ends, unless an exposed fake accounts for it.
fn unexplained_part(drop: Drop, marks: [Mark]) -> Handful? {
  claim if result is some(stretch) { follows_from(stretch, drop, marks) }

  if not drop.rang_false or drop.handful.coins().any(coin => marks[coin] == :fake) { return none }
  places = drop.handful.places()
  from = try places.find_where(coin => drop.handful.has(coin) and marks[coin] == :unknown)
  to = try places.find_last_where(coin => drop.handful.has(coin) and marks[coin] == :unknown)
  Handful { ..drop.handful, first: places[from], span: to - from + 1 }
}

fn free_lane(clues: [Clue], stretch: Handful) -> Size {
  claim every clue in clues {
    if share_a_coin(clue.stretch, stretch) { clue.lane != result }
  }

  crossed = clues.filter(clue => clue.stretch.coins().any(coin => stretch.has(coin)))
  var lane: Size = 0
  while crossed.any(clue => clue.lane == lane) { lane += 1 }
  lane
}
