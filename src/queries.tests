// These tests run the real server.
import server/scenarios { anonymous }
import ./client { clerk, feed, supervisor }
import ./sample_days
import ./scenes { with_server }
import ./replies { is_refused }

with scenarios

const period = "from=2027-03-01T08:00:00Z&to=2027-03-01T09:00:00Z"

// Each route that takes a query, and a good one that has all of its names.
table Route | path: Str          | query: Str {
  best      | "/best"            | "at=2027-03-01T08:00:00Z"
  history   | "/history"         | "{period}&step=600"
  trades    | "/trades"          | "{period}&verdict=worse&limit=5&cursor="
  day       | "/days/2027-03-01" | "tolerance=5"
  days      | "/days"            | "from=2027-03-01&to=2027-03-02"
}

fn Route.names(self) -> List<Text> { @query.split('&').map(pair => copy pair.cut('=').0) }

test "a route takes its own names, and refuses any other" (route: Route, drawn: Text) {
  with_server(() => {
    expect supervisor().get("{route.path}?{route.query}").status() == 200
    for name in Route.all.flat_map(other => other.names())
        + [drawn, "date", "at[]", "x".repeat(2000)] {
      if route.names().has(name) or name.is_empty() { continue }
      sent = name.percent_encode()
      for query in ["{sent}=1&{route.query}", "{route.query}&{sent}=", "{route.query}&{sent}"] {
        expect is_refused(supervisor().get("{route.path}?{query}"), name)
      }
    }
  })
}

test "a mistyped name is the field, even if the name that was meant is required" {
  route = each(Route.all)
  with_server(() => {
    for name in route.names() {
      for typo in [name.upper_ascii(), "{name}s", copy name[1..]] {
        query = "&{route.query}".replace("&{name}=", "&{typo}=")
        expect is_refused(supervisor().get("{route.path}?{query[1..]}"), typo)
      }
    }
  })
}

test "each route refuses a likely slip in a name, and refuses a feed first" {
  with_server(() => {
    for (path, field) in [
      ("/best?time=2026-12-30T07:00:00Z", "time"),
      ("/history?{period}&steps=1800", "steps"),
      ("/trades?{period}&verdit=worse", "verdit"),
      ("/days/2026-12-30?tolerence=0", "tolerence"),
      ("/days?from=2026-12-30&to=2026-12-31&tolerance=5", "tolerance"),
    ] {
      expect is_refused(supervisor().get(path), field)
      expect feed().get(path).status() == 403
    }
  })
}

test "a name may be escaped, and an empty pair is no name, but a value needs one" {
  with_server(() => {
    expect clerk().get("/best?&%61t=2027-03-01T08:00:00Z&&").text_at("at")
      == "2027-03-01T08:00:00.000Z"
    expect clerk().get("/best?").status() == 200
    for bad in ["=5", "%ff=1", "%zz=1"] { expect clerk().get("/best?{bad}").status() == 400 }
  })
}

test "a name that's sent twice is refused" {
  with_server(() => {
    expect is_refused(supervisor().get("/days/2026-12-27?tolerance=0&tolerance=100"), "tolerance")
  })
}

test "a route that takes no query ignores one" {
  with_server(() => {
    sample_days.trade_in_three_currencies()
    report = supervisor().get("/trades/U?x=1")
    expect report.status() == 200 and report.body == supervisor().get("/trades/U").body
  })
}

test "a stranger or the wrong role is refused before a query is read" {
  route = each(Route.all)
  with_server(() => {
    path = "{route.path}?{route.query}&typo=1"
    expect anonymous().get(path).status() == 401 and feed().get(path).status() == 403
    if route is not :best | :history { expect clerk().get(path).status() == 403 }
  })
}
