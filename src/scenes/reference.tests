// Storing countries and comparables one at a time, and the benchmarks that they give.
import server/scenarios { Reply, anonymous, kill, start }
import ./office { bad_field, hire, log_in, office_with_readme_range, with_server }
import ./reference_data { benchmark_for_2026, distributor, store_range_2_to_4 }

test "a country's method survives a crash" with scenarios {
  with_server(() => {
    root = log_in("root")
    expect anonymous().put("/countries/US", `{"quartiles":"irs"}`).status() == 401
    expect root.put("/countries/us", `{"quartiles":"irs"}`).status() == 404
    expect root.put("/countries/US", `{"quartiles":"guess"}`).status() == 400
    expect root.put("/countries/US", `{"quartiles":"irs"}`).status() == 201

    kill()
    start([])
    expect root.get("/countries/US").body == `{"quartiles":"irs","years":1}`
    expect root.put("/countries/US", `{"quartiles":"irs","years":3}`).status() == 200
  })
}

test "senior advisers keep the comparables, and analysts read them" with scenarios {
  with_server(() => {
    (sue, ann) = (hire("sue", :senior_adviser).client, hire("ann", :analyst).client)
    expect ann.put("/comparables/a", distributor("Alt")).status() == 403
    expect sue.put("/comparables/a", distributor("Alt")).status() == 201
    expect sue.put("/comparables/a", distributor("Alt", costs: 97)).status() == 200
    expect sue.put("/comparables/b", distributor("Berg")).status() == 201
    expect ann.get("/comparables/a").json_at("accounts.0.costs") == "97.00"
    expect anonymous().get("/comparables/a").status() == 401

    first = ann.get("/comparables?limit=1")
    expect first.text_at("items.0.id") == "a" and first.int_at("items.size") == 1
    expect ann.get("/comparables?from={first.text_at("next")}").text_at("items.0.name") == "Berg"

    expect ann.delete("/comparables/a").status() == 403
    expect sue.delete("/comparables/a").status() == 204
    expect sue.delete("/comparables/a").status() == 404
    expect ann.get("/comparables/a").status() == 404
  })
}

test "a list comes in pages of 1 to 200, and the last has no next" with scenarios {
  with_server(() => {
    ann = office_with_readme_range().ann.client
    for limit in [0, 201] {
      expect bad_field(ann.get("/comparables?limit={limit}")) == "400 limit"
    }

    var page = ann.get("/comparables?limit=3")
    for expected in ["alt berg costa", "dijk ehn faber"] {
      expect ids_in(page) == expected
      page = ann.get("/comparables?limit=3&from={page.text_at("next")}")
    }

    expect ids_in(page) == "gallo horn" and page.json_at("next") == "null"
  })
}

fn ids_in(page: Reply) -> Text {
  List.filled_by(page.int_at("items.size"), at => page.text_at("items.{at}.id")).join(" ")
}

test "a comparable with impossible figures is refused" with scenarios {
  firm = distributor("Alt", revenue: 100, costs: 98)
  with_server(() => {
    root = log_in("root")
    for (good, bad) in [
      (`"costs":98`, `"costs":-1`),
      (`"costs":98`, `"costs":98.001`),
      (`"costs":98`, `"costs":10000000000000`),
      (`"largest_holding":10`, `"largest_holding":101`),
      (`"DE"`, `"de"`),
      (`}]`, `},{"year":2026,"revenue":1,"costs":1}]`),
    ] {
      expect root.put("/comparables/a", firm.replace(good, bad)).status() == 400
    }
  })
}

test "a benchmark has the range by its country's method, and lists what was rejected"
    with scenarios {
  with_server(() => {
    (sue, ann) = (hire("sue", :senior_adviser).client, hire("ann", :analyst).client)
    store_range_2_to_4(sue)
    german = ann.get(benchmark_for_2026)
    expect german.json_at("range") == `{"lower":2.0000,"median":3.0000,"upper":4.0000}`
    expect german.int_at("accepted.size") == 5
    expect german.json_at("rejected") == `[{"id":"loser","screen":"losses","step":1}]`

    expect sue.put("/countries/FR", `{"quartiles":"exclusive","years":3}`).status() == 201
    french = ann.get("/benchmark?rule_set=distributors&country=FR&year=2028")
    expect french.json_at("range") == `{"lower":1.5000,"median":3.0000,"upper":4.5000}`

    too_late = ann.get("/benchmark?rule_set=distributors&country=FR&year=2029")
    expect too_late.json_at("range") == "null" and too_late.int_at("rejected.size") == 6
  })
}

test "a benchmark needs a stored country and rule set" with scenarios {
  with_server(() => {
    root = log_in("root")
    store_range_2_to_4(root)
    path = "/benchmark?rule_set=distributors&year=2026&country="
    expect root.get("{path}JP").text_at("error") == "unknown_country"
    expect root.delete("/rule-sets/distributors").status() == 204
    expect root.get("{path}DE").text_at("error") == "unknown_rule_set"
  })
}
