// Helpers that write a group, and sum up its report.
import json
import server/scenarios { Reply }

// A small group, written out as a user would send it. The shop's margin is 1%, so it needs 20 more
// to reach a median of 3%.
pub const acme = `{"name":"Acme","year":2026,"companies":[{"id":"hq","country":"CH","revenue":900,"costs":700,"principal":true},{"id":"shop","country":"DE","revenue":1000,"costs":990,"rule_set":"distributors"}],"sales":[{"seller":"hq","buyer":"shop","amount":800}]}`

pub const by_default: Str? = none
pub const pro_rata: Str? = "pro_rata"

// The JSON of a group for 2026. An option that's none is left out. The numbers are given as text,
// so that a test can send a bad one.
pub fn group_of(
  sales: [Str],
  allocation: Str? = by_default,
  max_change: Str? = none,
  min_share: Str? = none,
  companies: [Text] = usual_companies(),
) -> Text {
  var group = json.object()
    .put("name", "Acme")
    .put("year", 2026)
    .raw_list("companies", companies.map(it => company_json(it)))
    .raw_list("sales", sales.map(sale_json))
  if allocation is some(name) { group = group.put("allocation", name) }
  if max_change is some(number) { group = group.raw("max_change", number) }
  if min_share is some(number) { group = group.raw("min_share", number) }
  group.finish()
}

// Three principals, `h`, which is at README.md's median, and `d`. By default, `d` needs 1,600,000
// off its costs.
pub fn usual_companies(costs_of_d: Int = 21_000_000) -> List<Text> {
  ["p1", "p2", "p3", "h 10000000 9700000", "d 20000000 {costs_of_d}"]
}

// A tested company is written with its revenue and costs, as in `d 1000 990`. A principal is just
// its id.
fn company_json(company: Str) -> Text {
  words = company.words().list()
  named = json.object().put("id", words[0]).put("country", "DE")
  if words.size == 1 {
    named.put("revenue", 50_000_000).put("costs", 40_000_000).put("principal", true).finish()
  } else {
    named.raw("revenue", words[1]).raw("costs", words[2]).put("rule_set", "distributors").finish()
  }
}

// A sale is written as `p1 d 8000000` or, with a `max_change`, `p1 d 8000000 5`.
fn sale_json(sale: Str) -> Text {
  words = sale.words().list()
  fields = json.object().put("seller", words[0]).put("buyer", words[1]).raw("amount", words[2])
  if words.size > 3 { fields.raw("max_change", words[3]).finish() } else { fields.finish() }
}

pub const partly_fixed: List<Str> = ["p1 d 9000000 0", "p1 d 1000000", "p2 d 3000000"]
pub const three_suppliers: List<Str> = ["p1 d 1000000", "p2 d 1000000", "p3 d 1000000"]

// As in "d: p1>d -30.00", where `d` had the price that it pays `p1` cut by 30. Any conflicts
// follow.
pub fn summary(reply: Reply) -> Text {
  changes = List.filled_by(reply.int_at("report.adjustments.size"), at => {
    path = "report.adjustments.{at}"
    trade = "{reply.text_at("{path}.seller")}>{reply.text_at("{path}.buyer")}"
    "{reply.text_at("{path}.triggered_by")}: {trade} {reply.json_at("{path}.change")}"
  })

  conflicts = List.filled_by(reply.int_at("report.conflicts.size"), at => {
    reply.json_at("report.conflicts.{at}")
  })

  (changes + conflicts).join(", ")
}

// The conflict of `d`, when it has no workable price. `limited` is that list's JSON, if it has one.
pub fn stuck(obstacle: Str, limited: Str = "") -> Text {
  listed = if limited.is_empty() { "" } else { ",\"limited\":{limited}" }
  "\{\"company\":\"d\",\"obstacle\":\"{obstacle}\",\"partners\":[]{listed}}"
}
