// The player's best scores, which are kept in the browser.
import storage
import ./days { Day }
import ./ledger { Ledger }

live saved = storage.slot("ledger", Ledger())
pub live records = @saved.value

pub fn record(finished: Day, drops: Size) { @saved.change(it => it.enter(finished, drops)) }

pub fn record_run(score: Size) {
  if score > @records.best_run { @saved.change(it => it.enter_run(score)) }
}
