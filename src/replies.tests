// Asks the running server for prices and days, and reads its replies.
import server/scenarios { Reply }
import ./client { clerk, supervisor, today }
import ./judging

pub fn is_refused(reply: Reply, field: Str) -> Bool {
  reply.status() == 400 and reply.text_at("field") == field
}

// ## Prices

// The query for the hour before the server starts.
pub fn morning() -> Text { "from={today("08:00:00")}&to={today("09:00:00")}" }

pub fn best_at(at: Str) -> Reply { clerk().get("/best?at={client.whole_time(at)}") }

// The best ask's price per gram, or "none".
pub fn best_ask(at: Str) -> Text {
  best = best_at(at)
  if best.json_at("ask.best") == "null" { "none" } else { best.text_at("ask.best.aed_per_gram") }
}

// ## Trades and days

// The references of a list of reports, such as a page's trades or a check's exceptions.
pub fn references(reply: Reply, list: Str = "trades") -> List<Text> {
  List.filled_by(
    reply.int_at("{list}.size"),
    index => reply.text_at("{list}.{index}.trade.reference"),
  )
}

pub fn check_of(date: Str, query: Str = "") -> Reply { supervisor().get("/days/{date}{query}") }

pub fn version_of(date: Str) -> Text { check_of(date).text_at("version") }

// The numbers that are better, equal, worse, no_rate and no_quote.
pub fn counts(reply: Reply, field: Str = "counts") -> List<Int> {
  judging.Verdict.all.map(verdict => reply.int_at("{field}.{verdict.name}"))
}

// The dealer and the side of each strike.
pub fn struck(check: Reply) -> List<Text> {
  List.filled_by(check.int_at("strikes.size"), index => {
    ["quote.dealer", "side"].map(name => check.text_at("strikes.{index}.{name}")).join(" ")
  })
}

// The status, and then each change as its reference, what it was and what it is now.
pub fn standing(check: Reply) -> List<Text> {
  changes = List.filled_by(check.int_at("changes.size"), index => {
    (was, now) = (outcome(check, "changes.{index}.was"), outcome(check, "changes.{index}.now"))
    "{check.text_at("changes.{index}.reference")}: {was} to {now}"
  })

  [check.text_at("status")] + changes
}

fn outcome(check: Reply, field: Str) -> Text {
  if check.json_at(field) == "null" { return "null" }
  if check.json_at(field) == `{"void":true,"verdict":null,"gain":null}` { return "void" }
  expect check.json_at("{field}.void") == "false"
  "{check.text_at("{field}.verdict")} {check.json_at("{field}.gain").trim_chars(`"`)}"
}
