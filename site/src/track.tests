test "a coin is caught just as it reaches the open trap" {
  var track = Track(8)
  track.open()
  track.roll(spacing - 1)
  expect track.caught([]) is none
  track.roll(1)
  expect track.caught([]) == Handful { first: 0, span: 1, coin_count: 8 }
  expect track.rolled_since_catch(0) == 0 and track.next_coin([]) == 1
}

type Tenths = Int where 0 <= it <= 70
type Step = roll(Tenths) | open | close

test "the trap catches the same coins as a model that moves them one by one" (
  steps: List<Step>,
  is_empty: [Bool; 5],
) {
  nailed = List.filled_by(5, coin => Size(coin)).filter(coin => is_empty[coin])
  var track = Track(5)
  var line: List<Size> = [0, 1, 2, 3, 4], caught = List<Size>(), is_open = false, gap = 10
  for step in steps {
    match step {
      :open => {
        track.open()
        is_open = true
      }
      :close => {
        track.close()
        is_open = false
        caught.clear()
      }
      :roll(tenths) => {
        track.roll(tenths * spacing / 10)
        gap -= tenths
        while gap <= 0 {
          coin = line.remove(0)
          line.push(coin)
          if is_open and not is_empty[coin] and not caught.has(coin) { caught.push(coin) }
          gap += 10
        }
      }
    }

    expect track.next_coin(nailed) == line.first_where(coin => not is_empty[coin])
    expect (track.caught(nailed)?.coins() else []) == caught
  }
}
