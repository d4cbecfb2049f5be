// Keeps the browser's one run, whether it's being played or has been set aside.
import json
import storage
import ./run { Run }
import ./warnings { warn }

// A tab may go on running an earlier page, which would misread a newer run and save it back. So a
// page that adds to what's saved needs a key that no earlier one uses.
pub const storage_key = "r2"
const older_key = "run"

// This key is there, and empty, once this page has had a run. It outlasts that run's removal.
// Together it and `storage_key` are no longer than `older_key`, so a run can be carried over even
// when storage is full.
const has_had_run_key = "r"

table Notice | text: Str {
  unsaved    | "This browser can’t save your run. You can play on, but leaving the page will lose it."
  unreadable | "Your saved run couldn’t be read, so it was discarded."
  gone       | "Your run is no longer saved in this browser."
}

// The browser has refused an unsaved run, so only this tab has it. Once a run is finished there's
// nothing to lose, whether or not it was saved.
type Kept = nothing | saved(Run) | unsaved(Run) | finished(Run)

type Keeper {
  kept: Kept = :nothing,
  // What `storage_key` held when this tab last read or wrote it. Any other text is another tab's.
  last_seen: Text? = none,
  // These wait to be shown, since the first reading comes before the page can show one.
  notices: List<Notice> = [],
}

var keeper = Keeper()

pub live run: Run? = match @keeper.kept {
  :nothing => none
  :saved(run) | :unsaved(run) | :finished(run) => run
}

pub live unfinished: Run? = if @keeper.kept is :finished(_) { none } else { @run }
pub live is_at_risk = @keeper.kept is :unsaved(_)

// Takes in whatever another tab has done, unless that would lose a run that's only here.
pub fn read_again() {
  if not @is_at_risk { @keeper.carry_over() }
  if not @is_at_risk { @keeper.follow_other_tabs() }
  show_notices()
}

pub fn keep(latest: Run) {
  if @run != latest { @keeper.save(latest, json.encode(latest)) }
  show_notices()
}

// Tells its owner when another tab may have left something to read.
pub helper watch(on.change) {
  live other_tabs = storage.watch(storage_key, on.outside_change: on.change())
  live older_tabs = storage.watch(older_key, on.outside_change: on.change())
}

fn show_notices() {
  while not @keeper.notices.is_empty() { warn(@keeper.notices.remove(0).text) }
}

task show_first_notices { show_notices() }

fn stored() -> Text? { Storage.get(:local, storage_key) }

fn Keeper.new() -> Keeper {
  var first = Keeper {}
  if stored() is some(text) { first.take_in(text) } else { first.carry_over() }
  first
}

fn Keeper.follow_other_tabs(edit self) {
  text = stored()
  if text == @last_seen { return }
  if text is none and @kept is :saved(run) {
    if is_storage_refused() { return @play_on_unsaved(run) }
    @notices.push(:gone)
  }

  @take_in(text)
}

// Storage that's refused looks empty, but then even removing a key that isn't there fails.
fn is_storage_refused() -> Bool { not Storage.set(:local, storage_key, none) }

fn Keeper.take_in(edit self, text: Text?) {
  @last_seen = text
  @kept = :nothing
  found = text else return
  if @decode(found) is some(run) { @kept = as_saved(run) } else { @remove_last_seen() }
}

// What an earlier page has saved only counts until this page has had a run. That copy is removed
// first, to make room, and stays removed if the save fails, since an older tab could change it.
fn Keeper.carry_over(edit self) {
  if Storage.get(:local, has_had_run_key) is not none { return }
  text = Storage.get(:local, older_key) else return
  _ = Storage.set(:local, older_key, none)
  if @decode(text) is some(run) and not run.is_over() { @save(run, text) }
}

fn Keeper.decode(edit self, text: Str) -> Run? {
  decoded = json.try_decode<Run>(text)
  if decoded is none { @notices.push(:unreadable) }
  decoded
}

fn Keeper.save(edit self, run: Run, text: Str) {
  _ = Storage.set(:local, has_had_run_key, "")
  if Storage.set_if_unchanged(:local, storage_key, @last_seen, text) {
    @last_seen = text
    @kept = as_saved(run)
  } else {
    // After a reload, the last copy would give drops back or revive a finished run.
    @remove_last_seen()
    if run.is_over() { @kept = :finished(run) } else { @play_on_unsaved(run) }
  }
}

fn as_saved(run: Run) -> Kept {
  if run.is_over() { :finished(run) } else { :saved(run) }
}

fn Keeper.play_on_unsaved(edit self, run: Run) {
  if @kept is not :unsaved(_) { @notices.push(:unsaved) }
  @kept = :unsaved(run)
}

fn Keeper.remove_last_seen(edit self) {
  if stored() == @last_seen and Storage.set(:local, storage_key, none) { @last_seen = none }
}
