// Helpers that write and store comparables and rule sets.
import json
import server/scenarios { Reply, TestClient }
import ./office { example_rules }

// The JSON of a German distributor, which has the same figures in each of `years`.
pub fn distributor(
  name: Str,
  years: [Int] = [2026],
  revenue: Int = 2_000_000,
  costs: Int = 1_960_000,
) -> Text {
  accounts = years.map(year => {
    json.object().put("year", year).put("revenue", revenue).put("costs", costs).finish()
  })

  json.object()
    .put("name", name)
    .put("country", "DE")
    .put("activity", "distribution")
    .put("largest_holding", 10)
    .raw_list("accounts", accounts)
    .finish()
}

// Each of `firms` is an id and a comparable's JSON.
pub fn import_comparables(senior: TestClient, firms: [(Text, Text)]) -> Reply {
  items = firms.map(((id, firm)) => "\{\"id\":\"{id}\",{firm[1..]}")
  senior.post("/comparables", json.object().raw_list("items", items).finish())
}

// A stored comparable's years and their costs, as in "2026 1960000.00, 2027 1950000.00".
pub fn costs_by_year(client: TestClient, id: Str) -> Text {
  firm = client.get("/comparables/{id}")
  years = List.filled_by(firm.int_at("accounts.size"), at => {
    "{firm.int_at("accounts.{at}.year")} {firm.json_at("accounts.{at}.costs")}"
  })

  years.join(", ")
}

// README.md's rule set, with these screens after its own three.
pub fn example_rules_and(screens: [Text]) -> Text {
  own = example_rules.cut_last(']').0
  "{own}{screens.map(screen => ",{screen}").join("")}]\}"
}

pub fn exclusion(ids: [Str]) -> Text {
  json.object().put("screen", "manual").put("ids", ids).put("reason", "owns brands").finish()
}

pub const benchmark_for_2026 = "/benchmark?rule_set=distributors&country=DE&year=2026"

// Stores Germany's method, and a rule set that leaves margins of 1% to 5%. That's a range of 2% to
// 4%, with a median of 3%. Unlike README.md's example, it's easy to work with by hand.
pub fn store_range_2_to_4(senior: TestClient) {
  rules = `{"screens":[{"screen":"activity","allowed":["distribution"]},{"screen":"losses","max_years":0}]}`
  expect senior.put("/rule-sets/distributors", rules).status() < 300
  expect senior.put("/countries/DE", `{"quartiles":"inclusive"}`).status() < 300
  for margin in 1..=5 {
    firm = distributor("Firm {margin}", revenue: 100, costs: 100 - margin)
    expect senior.put("/comparables/firm-{margin}", firm).status() < 300
  }

  loser = distributor("Loser", revenue: 100, costs: 109)
  expect senior.put("/comparables/loser", loser).status() < 300
}
