// These tests run the real server.
import server/scenarios
import ./client { buy, gram_at, supervisor, today }
import ./scenes { with_server }
import ./model { Few }
import ./replies { is_refused, references }

with scenarios

fn page(
  cursor: Str,
  limit: Int = 1,
  from: Str = "08:00:00",
  to: Str = "09:00:00",
) -> scenarios.Reply {
  period = "from={today(from)}&to={today(to)}"
  supervisor().get("/trades?{period}&limit={limit}&cursor={cursor.percent_encode()}")
}

// Each way to cut the cursor short, to lose or alter one of its characters, or to add to it.
fn damaged(cursor: Str, noise: Str) -> List<Text> {
  var found: List<Text> = [noise, "{cursor}{noise}", "{noise}{cursor}"]
  for at in 0..cursor.size {
    (start, rest) = (cursor[..at], cursor[at + 1..])
    found.extend([start, start + rest, "{start}x{rest}"])
  }

  found.filter(text => not text.is_empty() and text != cursor)
}

// A reference's length and a minute, so that many are alike.
type Trades = List<(Few, Few)> where it.size <= 6

test "each trade is on one page, and a damaged cursor gives no other page" (
  trades: Trades,
  limit: Few,
  noise: Text,
) {
  set_time_limit(120s)
  with_server(() => {
    for index, (length, minute) in trades {
      buy("{index}".repeat(length), gram_at("300"), "08:0{minute}:00")
    }

    expect noise.is_empty() or is_refused(page(noise), "cursor")

    var reply = page("", limit), listed = references(reply)
    while reply.json_at("next") != "null" {
      cursor = copy reply.text_at("next")
      reply = page(cursor, limit)
      listed.extend(references(reply))
      for bad in damaged(cursor, noise) {
        // The last character can have bits to spare, which change nothing.
        answer = page(bad, limit)
        is_harmless = bad == "{cursor[..cursor.size - 1]}x" and answer.body == reply.body
        expect is_refused(answer, "cursor") or is_harmless
      }
    }

    expect listed == references(page("", 1000)) and listed.size == trades.size
  })
}

test "a cursor stays good when earlier trades arrive, and in another period" {
  with_server(() => {
    for (reference, at) in [("B", "08:10:00"), ("C", "08:20:00"), ("D", "08:30:00")] {
      buy(reference, gram_at("300"), at)
    }

    cursor = copy page("").text_at("next")
    buy("A", gram_at("300"), "08:05:00")
    buy("BB", gram_at("300"), "08:10:00")
    expect references(page(cursor, 9)) == ["BB", "C", "D"]
    expect references(page(cursor, 9, from: "08:25:00")) == ["D"]
    expect references(page(cursor, 9, to: "08:07:00")) == []
  })
}
