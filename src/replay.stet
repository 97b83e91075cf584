// Moves one side's book forward through the stored quotes and rates.
import ./book { Book }
import ./lookup
import ./market { Side }
import ./state { State }
import ./walks { QuoteWalk, RateWalk }

pub type Replay { pub readonly book: Book, quotes: QuoteWalk, rates: RateWalk }

pub fn Replay.new(state: State, side: Side, from: Moment) -> Replay {
  Replay {
    book: lookup.book_at(state, side, from),
    quotes: QuoteWalk.after(state, side, from),
    rates: RateWalk.after(state, from),
  }
}

// Goes to the next moment at which anything may happen, or to `limit` if that's sooner. All that
// shares a timestamp happens at once, so a book that's partway through those changes is never seen.
pub fn Replay.advance(edit self, limit: Moment) {
  var until = min(limit, @book.next_expiry else limit)
  if @quotes.next is some((key, _)) { until = min(until, key.3) }
  if @rates.next is some((key, _)) { until = min(until, key.1) }
  @book.advance(until)
  add_rates(edit @book, edit @rates)
  add_quotes(edit @book, edit @quotes)
}

fn add_rates(edit book: Book, edit rates: RateWalk) {
  while rates.next is some((key, row)) and key.1 == book.now {
    book.add_rate(row.rate(key))
    rates.step()
  }
}

fn add_quotes(edit book: Book, edit quotes: QuoteWalk) {
  while quotes.next is some((key, row)) and key.3 == book.now {
    book.add_quote(row.quote(key))
    quotes.step()
  }
}
