// Moves one side's book forward through the stored quotes and rates.
import ./book { Book }
import ./keys { QuoteKey, RateKey, currency_of, quote_time, rate_time, side_of, slot_of }
import ./lookup
import ./market { Side }
import ./state { State }
import ./walks { QuoteWalk, RateWalk }

pub type Replay { pub readonly book: Book, quotes: QuoteWalk, rates: RateWalk }

pub spec fn Replay.is_faithful(self) -> Bool { @quotes.is_faithful and @rates.is_faithful }

// The book is just what stood at its moment, and all that's later is still to be read.
pub spec fn Replay.is_in_step(self, state: State) -> Bool {
  lookup.has_only_latest(@book, state)
    and lookup.has_all_latest(@book, state)
    and lookup.knows_every_rate(@book, state)
    and @quotes.side == @book.side
    and @quotes.is_after(state, @book.now)
    and @rates.is_after(state, @book.now)
}

pub fn Replay.new(state: State, side: Side, from: Moment) -> Replay {
  claim result.book.side == side and result.book.now == from
  claim if result.is_faithful() { result.is_in_step(state) }

  // A later quote may be in any currency.
  var book = lookup.book_at(state, side, from)
  lookup.add_latest_rates(edit book, state, state.currencies.all().keys())
  Replay { book, quotes: QuoteWalk.after(state, side, from), rates: RateWalk.after(state, from) }
}

// Goes to the next moment at which anything may happen, or to `limit` if that's sooner. All that
// shares a timestamp happens at once, so a book that's partway through those changes is never seen.
pub fn Replay.advance(edit self, state: State, limit: Moment) {
  require limit > @book.now
  claim @book.side == old @book.side and old @book.now <= @book.now <= limit
  claim if @is_faithful() { (old self).is_faithful() }
  claim if @is_faithful() and (old self).is_in_step(state) {
    @is_in_step(state) and @book.now > old @book.now
  }

  // It skips over no change.
  claim if @is_faithful() and (old self).is_in_step(state) and state.is_valid() {
    every other: Book {
      if lookup.stood(other, state, @book.side, old @book.now, @book.now) {
        other.is_like(old @book)
      }
    }
  }

  spec was_in_step = @is_in_step(state)
  var until = min(limit, @book.next_expiry else limit)
  if @quotes.next is some((key, _)) { until = min(until, quote_time(key)) }
  if @rates.next is some((key, _)) { until = min(until, rate_time(key)) }
  prove every other: Book {
    if was_in_step
        and state.is_valid()
        and lookup.stood(other, state, @book.side, @book.now, until) {
      other.is_like(@book)
    }
  } by {
    nothing_changes(@book, other, state)
  }

  @book.advance(until)
  prove if was_in_step { awaits_rates(@book, @rates, state) }
  prove if was_in_step { awaits_quotes(@book, @quotes, state) }
  add_rates(edit @book, edit @rates, state)
  prove if was_in_step { awaits_quotes(@book, @quotes, state) }
  add_quotes(edit @book, edit @quotes, state)
}

// With no quote, rate or expiry between two moments, their books have the same contents.
proof fn nothing_changes(earlier: Book, later: Book, state: State) {
  require state.is_valid() and earlier.side == later.side and earlier.now <= later.now
  require lookup.has_only_latest(earlier, state) and lookup.has_all_latest(earlier, state)
  require lookup.has_only_latest(later, state) and lookup.has_all_latest(later, state)
  require every _, quote in earlier.quotes { later.now < quote.expires }
  require every key: QuoteKey {
    if state.quotes.row(key) is not none and side_of(key) == later.side.name {
      not (earlier.now < quote_time(key) <= later.now)
    }
  }

  require every key: RateKey {
    if state.rates.row(key) is not none { not (earlier.now < rate_time(key) <= later.now) }
  }

  claim later.is_like(earlier)

  // The same quotes are the last at both moments, and so are the same rates.
  prove every key: QuoteKey {
    if side_of(key) == later.side.name {
      state.is_last_quote(key, earlier.now) == state.is_last_quote(key, later.now)
    }
  }

  prove every slot, quote in earlier.quotes { later.quotes.get(slot) == quote }

  prove every key: RateKey {
    state.is_last_rate(key, earlier.now) == state.is_last_rate(key, later.now)
  }

  prove every slot, quote in later.quotes { earlier.quotes.get(slot) == quote }

  book.contents_decide(later, earlier)
}

// The book's rates are right, apart from those of its own moment that the walk has still to give.
spec fn awaits_rates(book: Book, walk: RateWalk, state: State) -> Bool {
  walk.is_on_a_row(state)
    and (every key: RateKey {
      if state.rates.row(key) is not none and rate_time(key) != book.now {
        walk.has_left(state, key) == (rate_time(key) > book.now)
      }
    })
    and (every currency, rate in book.rates {
      rate.currency == currency and any key: RateKey {
        (state.is_last_rate(key, book.now) and state.stored_rate(key) == rate)
          or (currency_of(key) == currency
            and rate_time(key) == book.now
            and walk.has_left(state, key))
      }
    })
    and every key: RateKey {
      if state.currencies.row(currency_of(key)) is not none and not walk.has_left(state, key) {
        lookup.has_last_rate(book, state, key)
      }
    }
}

fn add_rates(edit book: Book, edit walk: RateWalk, state: State) {
  claim book.side == old book.side and book.now == old book.now
  claim identical(book.quotes, old book.quotes)
  claim if walk.is_faithful { old walk.is_faithful }
  claim if walk.is_faithful and awaits_rates(old book, old walk, state) {
    awaits_rates(book, walk, state) and walk.is_after(state, book.now)
  }

  spec first_book = book
  spec first_walk = walk
  while walk.next is some((key, row)) and rate_time(key) == book.now {
    invariant book.side == first_book.side and book.now == first_book.now
    invariant identical(book.quotes, first_book.quotes)
    invariant if walk.is_faithful { first_walk.is_faithful }
    invariant if walk.is_faithful and awaits_rates(first_book, first_walk, state) {
      awaits_rates(book, walk, state)
    }

    book.add_rate(row.rate(key))
    walk.step(state)
  }
}

// The same for its quotes.
spec fn awaits_quotes(book: Book, walk: QuoteWalk, state: State) -> Bool {
  walk.side == book.side
    and walk.is_on_a_row(state)
    and (every key: QuoteKey {
      if state.quotes.row(key) is not none
          and side_of(key) == book.side.name
          and quote_time(key) != book.now {
        walk.has_left(state, key) == (quote_time(key) > book.now)
      }
    })
    and (every slot, quote in book.quotes {
      any key: QuoteKey {
        side_of(key) == book.side.name
          and ((state.is_last_quote(key, book.now)
              and not state.is_struck(key)
              and state.stored_quote(key) == quote)
            or (slot_of(key) == slot and quote_time(key) == book.now and walk.has_left(state, key)))
      }
    })
    and every key: QuoteKey {
      if state.lists(key) and not walk.has_left(state, key) {
        lookup.has_standing_quote(book, state, key)
      }
    }
}

fn add_quotes(edit book: Book, edit walk: QuoteWalk, state: State) {
  claim book.side == old book.side and book.now == old book.now
  claim identical(book.rates, old book.rates)
  claim if walk.is_faithful { old walk.is_faithful }
  claim if walk.is_faithful and awaits_quotes(old book, old walk, state) {
    awaits_quotes(book, walk, state) and walk.is_after(state, book.now)
  }

  spec first_book = book
  spec first_walk = walk
  while walk.next is some((key, row)) and quote_time(key) == book.now {
    invariant book.side == first_book.side and book.now == first_book.now
    invariant identical(book.rates, first_book.rates)
    invariant if walk.is_faithful { first_walk.is_faithful }
    invariant if walk.is_faithful and awaits_quotes(first_book, first_walk, state) {
      awaits_quotes(book, walk, state)
    }

    // A struck quote still replaces the one before it.
    quote = row.quote(key)
    if state.strikes.has(key) { book.withdraw(quote.slot()) } else { book.add_quote(quote) }
    walk.step(state)
  }
}
