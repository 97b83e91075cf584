// The routes for the firm's own trades.
import error
import format { Flat }
import json { Json }
import server/http { Created, Reply, Request, Response }
import server/verbs { Verbs }
import ./access { Clerk }
import ./gold { Terms }
import ./market { Direction, Receipt, Trade }
import ./state { database, receipt }
import ./times { SentTime }

pub fn add_routes(edit router: http.Router<Text>) { router.write("POST /trades", record) }

const reference_characters =
  ascii_set_where(byte => byte is 'A'..='Z' | 'a'..='z' | '0'..='9' | '-' | '_')

// The firm's own name for a trade. It's stored in capitals, so that t-1 can't be a second T-1.
type Reference = Text
  where 1 <= it.size <= 64 and it.bytes.all(byte => reference_characters.has(byte)),
    "must be 1 to 64 letters, digits, dashes or underscores"

data NewTrade is Json {
  reference: Reference,
  direction: Direction,
  terms: Flat<Terms>,
  at: SentTime,
}

data TradeView is Json {
  reference: Text,
  direction: Direction,
  terms: Flat<Terms>,
  at: Moment,
  receipt: Receipt,
}

fn TradeView.of(reference: Str, trade: Trade) -> TradeView {
  Trade { direction, terms, at, receipt } = trade
  TradeView { reference, direction, terms: Flat(terms), at, receipt }
}

fn record(clerk: Clerk, request: Request, new: NewTrade) -> Response {
  database.write(request, clerk.caller, (state, tx) => {
    at = times.not_in_future("at", new.at, tx.now)
    reference = new.reference.upper_ascii()
    if state.trades.has(reference) {
      fail error.conflict("a trade already has that reference", code: "reference_taken")
    }

    trade = Trade { direction: new.direction, terms: new.terms.value, at, receipt: receipt(tx) }
    state.trades.insert(reference, trade)
    Created(TradeView.of(reference, trade)).respond()
  })
}
