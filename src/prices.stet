// The routes that clerks and supervisors read prices from.
import json { Json }
import server/http { Request }
import server/verbs { Verbs }
import ./access { Reader }
import ./lookup
import ./state { database }
import ./times { SentTime }
import ./views { BookView }

pub fn add_routes(edit router: http.Router<Text>) { router.read("GET /best", best) }

data When is http.Query { at: SentTime? = none }
data BestPrices is Json { at: Moment, bid: BookView, ask: BookView }

fn best(_: Reader, request: Request, when: When) -> BestPrices {
  now = Clock.now()
  at = if when.at is some(sent) { times.not_in_future("at", sent, now) } else { now }
  database.read(request, state => BestPrices {
    at,
    bid: BookView.of(lookup.book_at(state, :bid, at)),
    ask: BookView.of(lookup.book_at(state, :ask, at)),
  })
}
