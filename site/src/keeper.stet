// Keeps the browser's one run, whether it's being played or has been set aside.
import json
import widgets/toasts
import ./run { Run }

pub const storage_key = "run"

const unsaved_notice =
  "This browser can’t save your run. You can play on, but leaving the page will lose it."

// What the browser held when this tab last read or wrote it.
var last_seen = stored()

pub var run: Run? = decode(@last_seen)
pub live unfinished: Run? = if @run is some(run) and not run.is_over() { run } else { none }

// The browser has refused to keep the run, so only this tab has it.
var has_failed = false
pub live is_at_risk = @has_failed and @unfinished is not none

fn stored() -> Text? { Storage.get(:local, storage_key) }

fn decode(text: Text?) -> Run? { json.try_decode<Run>(try text) }

fn warn(notice: Str) { toasts.show(notice, kind: :warning, duration: 10s) }

task check_first_reading { discard_if_unreadable() }

fn discard_if_unreadable() {
  if @run is not none or @last_seen is none { return }
  remove_last_seen()
  warn("Your saved run couldn’t be read, so it was discarded.")
}

fn remove_last_seen() {
  if stored() == @last_seen and Storage.set(:local, storage_key, none) { @last_seen = none }
}

// Takes in whatever another tab has done, unless that would lose a run that's only here.
pub fn read_again() {
  text = stored()
  if text == @last_seen or @is_at_risk { return }
  if text is none and @unfinished is not none {
    // Storage that's refused looks empty too, but then even a removal fails.
    if not Storage.set(:local, storage_key, none) {
      @has_failed = true
      return warn(unsaved_notice)
    }

    warn("Your run is no longer saved in this browser.")
  }

  @run = decode(text)
  @last_seen = text
  @has_failed = false
  discard_if_unreadable()
}

pub fn keep(latest: Run) {
  if @run == latest { return }
  (text, has_warned) = (json.encode(latest), @is_at_risk)
  @run = latest
  @has_failed = not Storage.set_if_unchanged(:local, storage_key, @last_seen, text)
  if not @has_failed {
    @last_seen = text
    return
  }

  // After a reload, the older copy would give drops back or revive a finished run.
  remove_last_seen()
  if @is_at_risk and not has_warned { warn(unsaved_notice) }
}
