// The player's best scores, which are kept in the browser.
import storage
import ./days { Day }
import ./ledger { Ledger }

live saved = storage.slot("ledger", Ledger())
pub live records = @saved.value

pub fn record(finished: Day, drops: Size) { @saved.change(it => it.enter(finished, drops)) }
