// Keeps the browser's one run, whether it's being played or has been set aside.
import json
import ./run { Run }
import ./warnings { warn }

// A tab may go on running an earlier page, which would misread a newer run and save it back. So a
// page that adds to what's saved needs a key that no earlier one uses.
pub const storage_key = "r2"
pub const older_key = "run"

// This key is there, and empty, once this page has had a run. It outlasts that run's removal.
// Together it and `storage_key` are no longer than `older_key`, so a run can be carried over even
// when storage is full.
const mark_key = "r"

const unsaved_notice =
  "This browser can’t save your run. You can play on, but leaving the page will lose it."

const unreadable_notice = "Your saved run couldn’t be read, so it was discarded."

// What the browser held when this tab last read or wrote it.
var last_seen = stored()

pub var run: Run? = decode(@last_seen else older_copy())
pub live unfinished: Run? = if @run is some(run) and not run.is_over() { run } else { none }

// The browser has refused to keep the run, so only this tab has it.
var has_failed = false
pub live is_at_risk = @has_failed and @unfinished is not none

fn stored() -> Text? { Storage.get(:local, storage_key) }

// What an earlier page has saved only counts until this page has had a run.
fn older_copy() -> Text? {
  if Storage.get(:local, mark_key) is none { Storage.get(:local, older_key) } else { none }
}

fn decode(text: Text?) -> Run? { json.try_decode<Run>(try text) }

task check_first_reading {
  carry_over()
  discard_if_unreadable()
}

// The older copy goes first, to make room. If the save still fails, the run plays on unsaved, since
// a copy that was left there could be changed by an older tab.
fn carry_over() {
  text = older_copy() else return
  _ = Storage.set(:local, older_key, none)
  older = decode(text) else return warn(unreadable_notice)
  if not older.is_over() { save(older, text) }
}

fn discard_if_unreadable() {
  if @run is not none or @last_seen is none { return }
  remove_last_seen()
  warn(unreadable_notice)
}

fn remove_last_seen() {
  if stored() == @last_seen and Storage.set(:local, storage_key, none) { @last_seen = none }
}

// Takes in whatever another tab has done, unless that would lose a run that's only here.
pub fn read_again() {
  if not @is_at_risk { carry_over() }
  text = stored()
  if text == @last_seen or @is_at_risk { return }
  if text is none and @unfinished is not none {
    // Storage that's refused looks empty too, but then even a removal fails.
    if not Storage.set(:local, storage_key, none) {
      @has_failed = true
      return warn(unsaved_notice)
    }

    warn("Your run is no longer saved in this browser.")
  }

  @run = decode(text)
  @last_seen = text
  @has_failed = false
  discard_if_unreadable()
}

pub fn keep(latest: Run) {
  if @run != latest { save(latest, json.encode(latest)) }
}

fn save(latest: Run, text: Str) {
  has_warned = @is_at_risk
  @run = latest
  _ = Storage.set(:local, mark_key, "")
  @has_failed = not Storage.set_if_unchanged(:local, storage_key, @last_seen, text)
  if not @has_failed {
    @last_seen = text
    return
  }

  // After a reload, the last copy would give drops back or revive a finished run.
  remove_last_seen()
  if @is_at_risk and not has_warned { warn(unsaved_notice) }
}
