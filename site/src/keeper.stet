// Keeps the browser's one run, whether it's being played or has been set aside.
import json
import widgets/toasts
import ./run { Run }

const storage_key = "run"

pub var run: Run? = read_stored()
pub live unfinished: Run? = if @run is some(run) and not run.is_over() { run } else { none }

fn read_stored() -> Run? { json.try_decode<Run>(try Storage.get(:local, storage_key)) }

task discard_if_unreadable {
  if @run is not none or Storage.get(:local, storage_key) is none { return }
  _ = Storage.set(:local, storage_key, none)
  toasts.show("Your saved run couldn’t be read, so it was discarded.", kind: :warning, duration: 15s)
}

pub fn keep(latest: Run) {
  if @run == latest { return }
  @run = latest
  _ = Storage.set(:local, storage_key, json.encode(latest))
}
