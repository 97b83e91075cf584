// The rules that every change to the stored data follows.
part of state

pub State is saved_state.Stored {
  fn rules(before: State, after: State, edit tx: Tx) {
    State { quotes, rates, trades, voids, signoffs, strikes, series, currencies, last_number: _ } =
      after

    only_added = quotes.all_old_rows(before.quotes, _ => false)
      and rates.all_old_rows(before.rates, _ => false)
      and trades.all_old_rows(before.trades, _ => false)
      and voids.all_old_rows(before.voids, _ => false)
      and signoffs.all_old_rows(before.signoffs, _ => false)
      and strikes.all_old_rows(before.strikes, _ => false)
      and series.all_changes(before.series, (_, was, span) => {
        earlier = was else return true
        span is some(later) and later.follows(earlier)
      })
      and currencies.all_old_rows(before.currencies, _ => false)
    kept_only_added = tx.keeps_rule("nothing that was accepted is altered or removed", only_added)
    proved require kept_only_added

    // A search for the best price goes through these lists, and would miss any other row.
    listed = quotes.all_changes(before.quotes, (key, _, row) => {
      after.is_listed(key, row else return true)
    })
      and series.all_changes(before.series, (name, _, span) => {
        key = quote_key(name, span?.last else return true)
        quotes.get(key) is some(row) and after.is_listed(key, row)
      })
      and rates.all_changes(before.rates, (key, _, _) => currencies.has(currency_of(key)))

    tx.guard_rule("every series and currency is listed", listed)

    is_feed = tx.role == access.feed_role
    by_feed = quotes.all_changes(before.quotes, (_, _, _) => is_feed)
      and rates.all_changes(before.rates, (_, _, _) => is_feed)
    tx.guard_rule("only a feed posts quotes and rates", by_feed)

    is_clerk = tx.role == access.clerk_role
    by_clerk = trades.all_changes(before.trades, (_, _, _) => is_clerk)
      and voids.all_changes(before.voids, (_, _, _) => is_clerk)
    tx.guard_rule("only a clerk records or voids trades", by_clerk)

    is_supervisor = tx.role == access.supervisor_role
    by_supervisor = signoffs.all_changes(before.signoffs, (_, _, _) => is_supervisor)
      and strikes.all_changes(before.strikes, (_, _, _) => is_supervisor)
    tx.guard_rule("only a supervisor signs a day off or strikes a quote", by_supervisor)

    if not tx.skips_proof {
      proved require if before.is_valid() { after.is_valid() }
      proved require if before.is_valid() { listed }
    }
  }
}
