// The state of the game, and everything that changes it.
import ./days { Day }
import ./round { Round }
import ./track { Track }

// A frame that comes later than this many milliseconds moves the game on by only this much, so that
// a stutter or a hidden tab can't sweep coins into the trap unseen.
const longest_frame = 100

pub var day = Day.monday
pub var round = deal(@day)
pub var track = Track(@day.coin_count)

pub live marks = @round.marks()
pub live drop_count = @round.evidence.drops.size
pub live speed = @day.speed(@drop_count)
pub live caught = @track.caught()

fn deal(chosen: Day) -> Round {
  Round.deal(chosen.coin_count, chosen.fake_count, Random.below(1 << 48))
}

pub fn open_trap() { @track.open() }

// Lets the handful fall. A trap that caught nothing costs no drop.
pub fn close_trap() {
  if @track.caught() is some(handful) { _ = @round.drop(handful) }
  @track.close()
}

pub fn put_back() { @track.close() }

task keep_rolling {
  var last_frame = (await Window.next_frame()).round()
  loop {
    now = (await Window.next_frame()).round()
    advance((now - last_frame).to_int_clamped(0, longest_frame))
    last_frame = now
  }
}

fn advance(milliseconds: Size) { @track.roll(milliseconds * @speed) }
