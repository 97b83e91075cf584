// The stored data, and the rules that every change follows. Rows are only ever added.
import server/saved_state { Tx }
import server/store { OnDisk, Table }
import ./access
import ./money { Currency, ExchangeRate }

// Who sent a row, and when it arrived.
pub data Receipt { sender: Text, at: Moment }

// The currency, the timestamp and the number.
pub type RateKey = (Text, Moment, Int)
pub data RateRow { aed_per_unit: ExchangeRate, receipt: Receipt }

pub type State {
  pub readonly rates: Table<RateKey, RateRow, OnDisk> = Table(),

  // Rows are numbered as they arrive, which settles the order of two with the same timestamp.
  last_number: Int = 0,
}

pub State is store.Tables

pub const database = saved_state.Database<State>.new()

pub fn receipt(tx: Tx) -> Receipt { Receipt { sender: tx.user_id, at: tx.now } }

pub fn State.add_rate(edit self, currency: Currency, at: Moment, take row: RateRow) {
  @last_number += 1
  @rates.insert((currency, at, @last_number), row)
}

pub State is saved_state.Stored {
  fn rules(before: State, after: State, edit tx: Tx) {
    State { rates, last_number: _ } = after

    only_added = rates.all_old_rows(before.rates, _ => false)
    tx.guard_rule("nothing that was accepted is altered or removed", only_added)

    by_feed = tx.role == access.feed_role or rates.all_changes(before.rates, (_, _, _) => false)
    tx.guard_rule("only a feed posts quotes and rates", by_feed)
  }
}
