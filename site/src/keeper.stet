// Keeps the browser's one run, whether it's being played or has been set aside.
import json
import widgets/toasts
import ./run { Run }

pub const storage_key = "run"

// What the browser held when this tab last read or wrote it.
var last_seen = stored()

pub var run: Run? = decode(@last_seen)
pub live unfinished: Run? = if @run is some(run) and not run.is_over() { run } else { none }

fn stored() -> Text? { Storage.get(:local, storage_key) }

fn decode(text: Text?) -> Run? { json.try_decode<Run>(try text) }

fn warn(notice: Str) { toasts.show(notice, kind: :warning, duration: 15s) }

task check_first_reading { discard_if_unreadable() }

fn discard_if_unreadable() {
  if @run is not none or @last_seen is none { return }
  remove_last_seen()
  warn("Your saved run couldn’t be read, so it was discarded.")
}

fn remove_last_seen() {
  if stored() == @last_seen and Storage.set(:local, storage_key, none) { @last_seen = none }
}

// Takes in whatever another tab has done.
pub fn read_again() {
  text = stored()
  if text == @last_seen { return }
  if text is none and @unfinished is not none {
    warn("Your run is no longer saved in this browser.")
  }

  @run = decode(text)
  @last_seen = text
  discard_if_unreadable()
}

pub fn keep(latest: Run) {
  if @run == latest { return }
  @run = latest
  text = json.encode(latest)
  if Storage.set_if_unchanged(:local, storage_key, @last_seen, text) { @last_seen = text }
}
