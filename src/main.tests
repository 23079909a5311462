// These tests run the real server on a simulated network, disk and clock.
import tasks
import server/access_test { Customer }
import server/private_rows { Private }
import server/request_search
import server/rules as server_rules
import server/scenarios { Reply, TestClient, anonymous, kill, start }
import server/two_worlds
import ./scenes/groups {
  by_default, group_of, partly_fixed, pro_rata, stuck, summary, three_suppliers, usual_companies,
}
import ./scenes/office {
  bad_field, example_shared_group, hire, log_in, office_with_readme_range, server_settings,
  with_server,
}
import ./scenes/reference_data { distributor, import_comparables, store_range_2_to_4 }
import ./state { Summary }

// The shop's margin is 1%, so it needs 20 more to reach the median of 3%.
const acme = `{"name":"Acme","year":2026,"companies":[{"id":"hq","country":"CH","revenue":900,"costs":700,"principal":true},{"id":"shop","country":"DE","revenue":1000,"costs":990,"rule_set":"distributors"}],"sales":[{"seller":"hq","buyer":"shop","amount":800}]}`

test "a report outlasts a crash, and later changes to the reference data" with scenarios {
  with_server(() => {
    (sue, ann) = (hire("sue", :senior_adviser).client, hire("ann", :analyst).client)
    store_range_2_to_4(sue)
    made = ann.with_header("idempotency-key", "k").post("/analyses", acme)
    expect made.status() == 201
    expect made.json_at("report.adjustments.0.price_after") == "780.00"
    expect made.text_at("report.searches.0.rejected.0.screen") == "losses"
    expect made.text_at("report.comparable_names.loser") == "Loser"

    expect sue.delete("/comparables/firm-1").status() == 204
    expect sue.delete("/countries/DE").status() == 204
    kill()
    start([])
    expect ann.get("/analyses/{made.text_at("id")}").body == made.body
    expect ann.with_header("idempotency-key", "k").post("/analyses", acme).body == made.body

    refused = ann.post("/analyses", acme)
    expect refused.status() == 422 and refused.text_at("field") == "companies[1].country"
    expect ann.get("/analyses").int_at("items.size") == 1
  })
}

// The proofs end at the Report, so this checks every field that's sent. The figures are worked by
// hand.
test "a reader is sent the whole report" with scenarios {
  group = `{"name":"Acme","year":2026,"companies":[{"id":"hq","country":"CH","revenue":900,"costs":700,"principal":true},{"id":"shop","country":"DE","revenue":1000,"costs":990,"rule_set":"distributors"},{"id":"agent","country":"FR","revenue":200,"costs":180,"rule_set":"distributors"}],"sales":[{"seller":"hq","buyer":"shop","amount":500},{"seller":"hq","buyer":"shop","amount":300}]}`
  with_server(() => {
    root = log_in("root")
    store_range_2_to_4(root)
    expect root.put("/countries/FR", `{"quartiles":"exclusive"}`).status() == 201
    made = root.post("/analyses", group)
    shown = root.get("/analyses/{made.text_at("id")}")
    expect shown.body == made.body
    expect shown.text_at("name") == "Acme" and shown.int_at("year") == 2026
    for (path, expected) in [
      ("total_profit_before", "230.00"),
      ("total_profit_after", "230.00"),
      (
        "companies.0",
        `{"id":"hq","country":"CH","before":{"revenue":900.00,"costs":700.00,"profit":200.00,"margin":22.2222},"after":{"revenue":880.00,"costs":700.00,"profit":180.00,"margin":20.4545}}`,
      ),
      (
        "companies.1",
        `{"id":"shop","country":"DE","target":{"range":{"lower":2.0000,"median":3.0000,"upper":4.0000},"quartiles":"inclusive","search":0},"before":{"revenue":1000.00,"costs":990.00,"profit":10.00,"margin":1.0000,"standing":"below"},"after":{"revenue":1000.00,"costs":970.00,"profit":30.00,"margin":3.0000,"standing":"within"}}`,
      ),
      (
        "companies.2.target",
        `{"range":{"lower":1.5000,"median":3.0000,"upper":4.5000},"quartiles":"exclusive","search":0}`,
      ),
      ("companies.2.after.standing", `"above"`),
      (
        "adjustments",
        `[{"triggered_by":"shop","margin_when_tested":1.0000,"follows":[],"seller":"hq","buyer":"shop","price_before":800.00,"change":-20.00,"price_after":780.00}]`,
      ),
      ("conflicts", `[{"company":"agent","obstacle":"no_internal_sales","partners":[]}]`),
      (
        "searches",
        `[{"rule_set":"distributors","period":{"first":2026,"last":2026},"screens":[{"screen":"activity","allowed":["distribution"]},{"screen":"losses","max_years":0},{"screen":"has_margin"}],"accepted":[{"id":"firm-1","margin":1.0000},{"id":"firm-2","margin":2.0000},{"id":"firm-3","margin":3.0000},{"id":"firm-4","margin":4.0000},{"id":"firm-5","margin":5.0000}],"rejected":[{"id":"loser","screen":"losses","step":1}]}]`,
      ),
      (
        "comparable_names",
        `{"firm-1":"Firm 1","firm-2":"Firm 2","firm-3":"Firm 3","firm-4":"Firm 4","firm-5":"Firm 5","loser":"Loser"}`,
      ),
      (
        "submitted",
        `{"name":"Acme","year":2026,"companies":[{"id":"hq","country":"CH","revenue":900.00,"costs":700.00,"principal":true},{"id":"shop","country":"DE","revenue":1000.00,"costs":990.00,"rule_set":"distributors","principal":false},{"id":"agent","country":"FR","revenue":200.00,"costs":180.00,"rule_set":"distributors","principal":false}],"sales":[{"seller":"hq","buyer":"shop","amount":500.00},{"seller":"hq","buyer":"shop","amount":300.00}],"allocation":"largest","min_share":0.00}`,
      ),
    ] {
      expect shown.json_at("report.{path}") == expected
    }
  })
}

test "an analysis is for its author and senior advisers" with scenarios {
  with_server(() => {
    (sue, ann, bo) = (
      hire("sue", :senior_adviser).client,
      hire("ann", :analyst).client,
      hire("bo", :analyst).client,
    )
    store_range_2_to_4(sue)
    path = "/analyses/{ann.post("/analyses", acme).text_at("id")}"
    newest = bo.post("/analyses", acme).text_at("id")
    expect bo.get(path).status() == 404 and bo.delete(path).status() == 404
    expect bo.get("/analyses").int_at("items.size") == 1
    expect sue.get("/analyses").int_at("items.size") == 2
    expect sue.get("/analyses").text_at("items.0.id") == newest
    expect sue.get(path).status() == 200 and sue.delete(path).status() == 204
    expect ann.get(path).status() == 404
  })
}

fn submit(client: TestClient, i: Int) -> Reply {
  client.with_header("idempotency-key", "key-{i}").post("/analyses", acme)
}

test "a retry doesn't show an analysis that has been deleted" with scenarios {
  with_server(() => {
    (sue, ann) = (hire("sue", :senior_adviser).client, hire("ann", :analyst).client)
    store_range_2_to_4(sue)
    expect sue.delete("/analyses/{submit(ann, 0).text_at("id")}").status() == 204
    expect submit(ann, 0).status() == 404
    expect ann.get("/analyses").int_at("items.size") == 0
  })
}

// A report names every comparable, so these take it past the 1 MiB that's kept of a reply. Each
// byte of their names takes six in JSON.
fn store_many_comparables(senior: TestClient) {
  firm = distributor("\u{1}".repeat(300), revenue: 100, costs: 97)
  expect import_comparables(senior, List.filled_by(600, at => ("many-{at}", firm))).status() == 204
}

test "a retry gets the analysis as it's saved now, whatever its size and whatever came between"
    with scenarios {
  set_time_limit(120s)
  is_large = each(false, true)
  between = each("nothing", "a crash", "new comparables", "no method", "its deletion")
  with_server(() => {
    root = log_in("root")
    store_range_2_to_4(root)
    if is_large { store_many_comparables(root) }
    first = submit(root, 0)
    expect (first.body.size > 1 << 20) == is_large
    path = "/analyses/{first.text_at("id")}"
    match between {
      "a crash" => {
        kill()
        start([])
      }
      "new comparables" => expect root.delete("/comparables/firm-1").status() == 204
      "no method" => expect root.delete("/countries/DE").status() == 204
      "its deletion" => expect root.delete(path).status() == 204
      else => {}
    }

    is_saved = between != "its deletion"
    retry = submit(root, 0)
    expect retry.status() == if is_saved { 201 } else { 404 }
    expect retry.body == root.get(path).body
    expect root.get("/analyses").int_at("items.size") == if is_saved { 1 } else { 0 }

    other =
      root.with_header("idempotency-key", "key-0").post("/analyses", acme.replace("Acme", "B"))
    expect other.text_at("error") == "key_reused"
  })
}

// Each run has a different fault: a crash, a power loss, a full disk or a failed sync.
test "whatever fails, an acknowledged report is kept and a retry doesn't save it twice"
    with scenarios {
  set_time_limit(120s)
  with_server(() => {
    root = log_in("root")
    store_range_2_to_4(root)
    replies = simulate(() => tasks.map_index(2, i => submit(root, i)))
    for reply in replies {
      if reply.end is :status(201) {
        expect root.get("/analyses/{reply.text_at("id")}").body == reply.body
      }
    }

    expect tasks.map_index(2, i => submit(root, i)).all(reply => reply.status() == 201)
    expect root.get("/analyses").int_at("items.size") == 2
  })
}

test "a report matches the comparables that it lists, while one is being changed" with scenarios {
  with_server(() => {
    (sue, ann) = (hire("sue", :senior_adviser).client, hire("ann", :analyst).client)
    store_range_2_to_4(sue)
    replies = simulate(only: [], () => tasks.map_index(2, i => {
      if i == 0 { submit(ann, i) } else { sue.delete("/comparables/firm-1") }
    }))

    used = replies[0].int_at("report.searches.0.accepted.size")
    profit = replies[0].json_at("report.companies.1.after.profit")
    expect (used == 5 and profit == "30.00") or (used == 4 and profit == "35.00")
    expect replies[0].contains("Firm 1") == (used == 5)
  })
}

test "when two people delete the same analysis, only one succeeds" with scenarios {
  with_server(() => {
    people = [hire("sue", :senior_adviser).client, hire("ann", :analyst).client]
    store_range_2_to_4(people[0])
    path = "/analyses/{submit(people[1], 0).text_at("id")}"
    statuses = simulate(only: [], () => tasks.map_index(2, i => people[i].delete(path).status()))
    expect statuses.has(204) and statuses.has(404)
  })
}

test "an outlier passes over a trade whose limits are too tight" with scenarios {
  with_server(() => {
    ann = office_with_readme_range().ann.client
    free = ann.post("/analyses", group_of(["p1 d 8000000", "p2 d 7900000"]))
    expect summary(free) == "d: p1>d -1600000.00"
    limited = ann.post("/analyses", group_of(["p1 d 8000000 5", "p2 d 7900000"]))
    expect summary(limited) == "d: p2>d -1600000.00"
    selling = ann.post("/analyses", group_of(["p1 d 10000000 10", "d p2 4000000"]))
    expect summary(selling) == "d: d>p2 1649484.54"
  })
}

test "a fixed sale doesn't make its trade the largest" with scenarios {
  with_server(() => {
    ann = office_with_readme_range().ann.client
    expect summary(ann.post("/analyses", group_of(partly_fixed))) == "d: p2>d -1600000.00"

    // Here either trade could take it all.
    roomy = group_of(["p1 d 9000000 0", "p1 d 2000000", "p2 d 3000000"])
    expect summary(ann.post("/analyses", roomy)) == "d: p2>d -1600000.00"
  })
}

test "an adjustment shows its trade's limits" with scenarios {
  with_server(() => {
    group = group_of(["p1 d 8000000"], max_change: "25")
    expect office_with_readme_range().ann.client
        .post("/analyses", group)
        .json_at("report.adjustments")
      == `[{"triggered_by":"d","margin_when_tested":-5.0000,"follows":[],"seller":"p1","buyer":"d","price_before":8000000.00,"change":-1600000.00,"price_after":6400000.00,"lowest_price":6000000.00,"highest_price":10000000.00}]`
  })
}

test "a conflict says if only limits are in the way" with scenarios {
  allocation = each(by_default, pro_rata)
  with_server(() => {
    ann = office_with_readme_range().ann.client
    tight = group_of(["p1 d 8000000", "p2 d 7900000"], allocation, max_change: "10")
    expect summary(ann.post("/analyses", tight)) == stuck("price_limits", `["p1","p2"]`)
    fee = group_of(["p1 d 1000 50"], allocation, companies: usual_companies(17_000_000))
    expect summary(ann.post("/analyses", fee)) == stuck("price_limits", `["p1"]`)
    fixed = group_of(["p1 d 8000000 0"], allocation)
    expect summary(ann.post("/analyses", fixed)) == stuck("price_limits", `["p1"]`)
  })
}

test "a conflict lists each limited partner once, in the companies' order" with scenarios {
  with_server(() => {
    group = group_of(["p3 d 900 1", "d p3 800 1", "p2 d 700", "p1 d 600", "p1 d 5 0"])
    expect summary(office_with_readme_range().ann.client.post("/analyses", group))
      == stuck("price_limits", `["p1","p3"]`)
  })
}

test "limits aren't blamed if every price would fall to zero anyway" with scenarios {
  with_server(() => {
    ann = office_with_readme_range().ann.client
    free = group_of(three_suppliers, companies: usual_companies(20_400_000))
    expect summary(ann.post("/analyses", free)) == stuck("no_workable_price")
    limited = group_of(three_suppliers, max_change: "30", companies: usual_companies(20_400_000))
    expect summary(ann.post("/analyses", limited)) == stuck("no_workable_price", `["p1","p2","p3"]`)
  })
}

test "a company that limits keep from passing an effect on has a conflict" with scenarios {
  group = group_of(
    ["factory hub 700000 2", "hub shop 800000"],
    each(by_default, pro_rata),
    companies: ["factory", "hub 800000 776000", "shop 1000000 990000"],
  )
  with_server(() => {
    expect summary(office_with_readme_range().ann.client.post("/analyses", group))
      == `shop: hub>shop -20000.00, {"company":"hub","obstacle":"opposing_targets","partners":["shop"],"limited":["factory"]}`
  })
}

test "a conflict judges an unlimited trade from its adjusted price" with scenarios {
  group = group_of(["a b 100"], companies: ["a 1000 1455", "b 5000 4750"])
  with_server(() => {
    expect summary(office_with_readme_range().ann.client.post("/analyses", group))
      == `a: a>b 500.00, {"company":"b","obstacle":"opposing_targets","partners":["a"]}`
  })
}

test "two suppliers share an adjustment in proportion" with scenarios {
  with_server(() => {
    group = group_of(["p1 d 8000000", "p2 d 7900000"], pro_rata)
    reply = office_with_readme_range().ann.client.post("/analyses", group)
    expect reply.json_at("report.adjustments")
      == `[{"triggered_by":"d","margin_when_tested":-5.0000,"follows":[],"seller":"p1","buyer":"d","price_before":8000000.00,"change":-805031.45,"price_after":7194968.55},{"triggered_by":"d","margin_when_tested":-5.0000,"follows":[],"seller":"p2","buyer":"d","price_before":7900000.00,"change":-794968.55,"price_after":7105031.45}]`
    expect reply.json_at("report.companies.4.after.profit") == "600000.00"
    expect reply.json_at("report.conflicts") == "[]"
  })
}

test "a share stops at its limit, and the others take the excess" with scenarios {
  with_server(() => {
    ann = office_with_readme_range().ann.client
    one = ann.post("/analyses", group_of(["p1 d 8000000 5", "p2 d 7900000"], pro_rata))
    expect summary(one) == "d: p1>d -400000.00, d: p2>d -1200000.00"
    expect one.json_at("report.adjustments.0.lowest_price") == "7600000.00"
    expect one.json_at("report.adjustments.0.highest_price") == "8400000.00"

    group = group_of(["p1 d 8000000 10.125", "p2 d 7900000"], pro_rata, max_change: "10")
    both = ann.post("/analyses", group)
    expect summary(both) == "d: p1>d -810000.00, d: p2>d -790000.00"
    for path in ["report.adjustments.0", "report.adjustments.1"] {
      expect both.json_at("{path}.price_after") == both.json_at("{path}.lowest_price")
    }
  })
}

test "three trades do together what none can do alone" with scenarios {
  with_server(() => {
    group = group_of(three_suppliers, pro_rata, companies: usual_companies(20_400_000))
    expect summary(office_with_readme_range().ann.client.post("/analyses", group))
      == "d: p1>d -333333.34, d: p2>d -333333.33, d: p3>d -333333.33"
  })
}

test "limits that stop the trades together leave a conflict, and no partial adjustment"
    with scenarios {
  with_server(() => {
    group =
      group_of(three_suppliers, pro_rata, max_change: "30", companies: usual_companies(20_400_000))
    expect summary(office_with_readme_range().ann.client.post("/analyses", group))
      == stuck("price_limits", `["p1","p2","p3"]`)
  })
}

test "a fixed sale counts in its trade's price, but not in its share" with scenarios {
  with_server(() => {
    reply =
      office_with_readme_range().ann.client.post("/analyses", group_of(partly_fixed, pro_rata))
    expect summary(reply) == "d: p2>d -1200000.00, d: p1>d -400000.00"
    expect reply.json_at("report.adjustments.1")
      == `{"triggered_by":"d","margin_when_tested":-5.0000,"follows":[],"seller":"p1","buyer":"d","price_before":10000000.00,"change":-400000.00,"price_after":9600000.00,"lowest_price":9000000.00}`
  })
}

test "sales do what purchases can't" with scenarios {
  with_server(() => {
    group = group_of(["p1 d 10000000 10", "d p2 4000000"], pro_rata)
    reply = office_with_readme_range().ann.client.post("/analyses", group)
    expect summary(reply) == "d: p1>d -1000000.00, d: d>p2 618556.70"
    expect reply.json_at("report.companies.4.after.revenue") == "20618556.70"
    expect reply.json_at("report.companies.4.after.costs") == "20000000.00"
  })
}

test "an effect is passed along the chain, and shared there" with scenarios {
  sales: List<Str> = ["p1 h 6000000", "p2 h 2000000", "h d 5000000", "p1 d 9000000 0"]
  with_server(() => {
    reply = office_with_readme_range().ann.client
      .post("/analyses", group_of(sales, pro_rata, companies: usual_companies(20_500_000)))
    expect summary(reply) == "d: h>d -1100000.00, h: p1>h -800250.00, h: p2>h -266750.00"
    for path in ["report.adjustments.1", "report.adjustments.2"] {
      expect reply.json_at("{path}.margin_when_tested") == "-8.9888"
      expect reply.json_at("{path}.follows") == `["d"]`
    }
  })
}

test "a company is followed once, though both of its sides reached the next" with scenarios {
  with_server(() => {
    group = group_of(["p1 h 6000000", "h d 5000000 10", "d h 2000000"], pro_rata)
    reply = office_with_readme_range().ann.client.post("/analyses", group)
    expect summary(reply) == "d: h>d -500000.00, d: d>h 1134020.62, h: p1>h -1619020.62"
    expect reply.json_at("report.adjustments.2.follows") == `["d"]`
  })
}

test "README.md's shared adjustment is as it says" with scenarios {
  with_server(() => {
    ann = office_with_readme_range().ann.client
    expect summary(ann.post("/analyses", example_shared_group))
      == "depot: mill>depot -400000.00, depot: works>depot -1200000.00"
    expect summary(ann.post("/analyses", example_shared_group.replace("pro_rata", "largest")))
      == `{"company":"depot","obstacle":"price_limits","partners":[],"limited":["mill","works"]}`
  })
}

const with_minor_fee: List<Str> = ["p1 d 8000000", "p2 d 7990000", "p3 d 10000"]

test "a share under min_share goes to the largest trade, and an equal one stays" with scenarios {
  all_three = "d: p1>d -800000.00, d: p2>d -799000.00, d: p3>d -1000.00"
  cases: List<(Str?, Str)> = [
    (none, all_three),
    ("0", all_three),
    ("1000", all_three),
    ("1000.01", "d: p1>d -801000.00, d: p2>d -799000.00"),
  ]
  with_server(() => {
    ann = office_with_readme_range().ann.client
    for (min_share, expected) in cases {
      reply = ann.post("/analyses", group_of(with_minor_fee, pro_rata, min_share: min_share))
      expect summary(reply) == expected
      expect reply.json_at("report.companies.4.after.profit") == "600000.00"
    }
  })
}

test "the largest trade keeps its own share, and min_share does nothing without pro_rata"
    with scenarios {
  with_server(() => {
    ann = office_with_readme_range().ann.client
    expect summary(ann.post("/analyses", group_of(with_minor_fee, pro_rata, min_share: "2000000")))
      == "d: p1>d -1600000.00"
    given = group_of(with_minor_fee, "largest", min_share: "2000000")
    without = group_of(with_minor_fee, "largest")
    expect ann.post("/analyses", given).json_at("report")
      == ann.post("/analyses", without)
        .json_at("report")
        .replace(`"min_share":0.00`, `"min_share":2000000.00`)
  })
}

test "of two trades as large, the one submitted first takes a small share" with scenarios {
  with_server(() => {
    group = group_of(["p3 d 20000", "p2 d 7990000", "p1 d 7990000"], pro_rata, min_share: "5000")
    expect summary(office_with_readme_range().ann.client.post("/analyses", group))
      == "d: p2>d -801000.00, d: p1>d -799000.00"
  })
}

test "each small share is judged alone" with scenarios {
  with_server(() => {
    group = group_of(["p1 d 15930000", "p2 d 40000", "p3 d 30000"], pro_rata, min_share: "5000")
    expect summary(office_with_readme_range().ann.client.post("/analyses", group))
      == "d: p1>d -1600000.00"
  })
}

test "a small rise in a sale's price moves too" with scenarios {
  sales: List<Str> = ["d p1 6000000", "d p2 3980000", "d p3 20000"]
  with_server(() => {
    ann = office_with_readme_range().ann.client
    expect summary(ann.post("/analyses", group_of(sales, pro_rata)))
      == "d: d>p1 989690.72, d: d>p2 656494.85, d: d>p3 3298.97"
    expect summary(ann.post("/analyses", group_of(sales, pro_rata, min_share: "5000")))
      == "d: d>p1 992989.69, d: d>p2 656494.85"
  })
}

test "no effect is passed along from a share that has moved" with scenarios {
  companies: List<Text> = ["p1", "p2", "p3", "h 20000000 19500000", "d 20000000 21000000"]
  sales: List<Str> = ["p1 h 18000000", "p1 d 15990000", "h d 10000"]
  with_server(() => {
    ann = office_with_readme_range().ann.client
    expect summary(ann.post("/analyses", group_of(sales, pro_rata, companies: companies)))
      == "d: p1>d -1599000.00, d: h>d -1000.00, h: p1>h -100970.00"
    spared =
      ann.post("/analyses", group_of(sales, pro_rata, min_share: "5000", companies: companies))
    expect summary(spared) == "d: p1>d -1600000.00"
    expect spared.json_at("report.companies.3.after") == spared.json_at("report.companies.3.before")
  })
}

test "a small share stays if it would take the largest trade past its limit" with scenarios {
  with_server(() => {
    ann = office_with_readme_range().ann.client
    for (limit, expected) in [
      ("10.0125", "d: p1>d -801000.00, d: p2>d -799000.00"),
      ("10.0124", "d: p1>d -800000.00, d: p2>d -799000.00, d: p3>d -1000.00"),
    ] {
      group = group_of(
        ["p1 d 8000000 {limit}", "p2 d 7990000", "p3 d 10000"],
        pro_rata,
        min_share: "5000",
      )
      expect summary(ann.post("/analyses", group)) == expected
    }
  })
}

test "a max_change is from 0 to 1,000, to four places" with scenarios {
  with_server(() => {
    ann = office_with_readme_range().ann.client
    for bad in ["-1", "1000.0001", "0.00001", "true"] {
      expect bad_field(ann.post("/analyses", group_of(["p1 d 8000000 {bad}"])))
        == "400 sales[0].max_change"
      expect bad_field(ann.post("/analyses", group_of([], max_change: bad))) == "400 max_change"
    }

    for good in ["0", "0.0001", "1000"] {
      group = group_of(["p1 d 8000000 {good}"], max_change: good)
      expect ann.post("/analyses", group).status() == 201
    }
  })
}

test "an allocation is largest, which is the default, or pro_rata" with scenarios {
  with_server(() => {
    ann = office_with_readme_range().ann.client
    expect bad_field(ann.post("/analyses", group_of([], "even"))) == "400 allocation"
    group = group_of(["p1 d 8000000", "p2 d 7900000"], "largest")
    expect summary(ann.post("/analyses", group)) == "d: p1>d -1600000.00"
  })
}

test "a min_share is an amount" with scenarios {
  with_server(() => {
    ann = office_with_readme_range().ann.client
    for bad in ["-1", "0.001", "10000000000000", "true"] {
      expect bad_field(ann.post("/analyses", group_of(with_minor_fee, pro_rata, min_share: bad)))
        == "400 min_share"
    }

    largest = group_of(with_minor_fee, pro_rata, min_share: "9999999999999.99")
    expect summary(ann.post("/analyses", largest)) == "d: p1>d -1600000.00"
  })
}

const even_cuts = "d: h1>d -10000.00, d: h2>d -10000.00"

test "an outlier shares with a supplier behind it, if both suppliers have room" with scenarios {
  // `d` needs 20,000 off its costs. `h1` has room for some 15,000, and so has `h2` unless it's
  // tight. `h2` buys less from the principal than it sells to `d`, so it's behind `d` in the
  // line-up.
  roomy: List<Text> = ["p", "h1 1000000 960000", "h2 1000000 960000", "d 1000000 990000"]
  tight: List<Text> = ["p", "h1 1000000 960000", "h2 1000000 970000", "d 1000000 990000"]
  sales: List<Str> = ["p h1 900000", "p h2 390000", "h1 d 400000 3", "h2 d 400000 3"]
  with_server(() => {
    ann = office_with_readme_range().ann.client
    reply = ann.post("/analyses", group_of(sales, pro_rata, companies: roomy))
    expect summary(reply) == even_cuts
    expect [1, 2, 3].map(at => reply.json_at("report.companies.{at}.after.margin"))
      == ["3.0303", "3.0303", "3.0000"]

    for group in [group_of(sales, companies: roomy), group_of(sales, pro_rata, companies: tight)] {
      expect summary(ann.post("/analyses", group)) == stuck("price_limits", `["h1","h2"]`)
    }
  })
}

test "with no principal, two suppliers share what neither has room for" with scenarios {
  companies: List<Text> = ["h1 1000000 960000", "h2 1000000 960000", "d 1000000 990000"]
  sales: List<Str> = ["h1 d 400000", "h2 d 400000"]
  with_server(() => {
    ann = office_with_readme_range().ann.client
    expect summary(ann.post("/analyses", group_of(sales, pro_rata, companies: companies)))
      == even_cuts
    expect summary(ann.post("/analyses", group_of(sales, companies: companies)))
      == `d: h1>d -20000.00, {"company":"h1","obstacle":"opposing_targets","partners":["d"]}`
  })
}

test "a report has the whole group, which gives an equal report if it's sent again" with scenarios {
  group = group_of(
    ["p h1 900000", "p h2 390000", "h1 d 400000 3", "h2 d 400000 3"],
    pro_rata,
    min_share: "5000",
    companies: ["p", "h1 1000000 960000", "h2 1000000 960000", "d 1000000 990000"],
  )
  with_server(() => {
    ann = office_with_readme_range().ann.client
    made = ann.post("/analyses", group)
    saved = ann.get("/analyses/{made.text_at("id")}")
    for (path, expected) in [
      ("min_share", "5000.00"),
      ("allocation", `"pro_rata"`),
      (
        "sales",
        `[{"seller":"p","buyer":"h1","amount":900000.00},{"seller":"p","buyer":"h2","amount":390000.00},{"seller":"h1","buyer":"d","amount":400000.00,"max_change":3.0000},{"seller":"h2","buyer":"d","amount":400000.00,"max_change":3.0000}]`,
      ),
    ] {
      expect saved.json_at("report.submitted.{path}") == expected
    }

    ids = List.filled_by(saved.int_at("report.submitted.companies.size"), at => {
      saved.text_at("report.submitted.companies.{at}.id")
    })

    expect ids == ["p", "h1", "h2", "d"]
    again = ann.post("/analyses", saved.json_at("report.submitted"))
    expect again.json_at("report") == made.json_at("report")
  })
}

const older_report = `{"total_profit_before":0.00,"total_profit_after":0.00,"companies":[],"adjustments":[],"conflicts":[],"searches":[],"comparable_names":{}}`

fn save_older_report() {
  with saved_state.Store = saved_state_disk.open(database) {
    database.change(server_rules.no_caller(), (stored, tx) => {
      heading = Summary { name: "Acme", year: 2025, created_at: tx.now }
      stored.analyses.insert("older", Private(tx.user_id, heading))
      stored.reports.insert("older", Private(tx.user_id, Text(older_report)))
    })

    database.close()
  }
}

// Starts the server on data that has a report from before there was a `submitted`.
fn main_with_older_report() -> u8 {
  save_older_report() catch _ { panic("the report wasn't saved") }
  main()
}

test "a report that was saved with no submitted comes back as it was" with scenarios {
  scenarios.run(main_with_older_report, settings: server_settings, () => {
    expect log_in("root").get("/analyses/older").json_at("report") == older_report
  })
}

fn with_stocked_server(scenario: fn()) {
  with_server(() => {
    store_range_2_to_4(hire("sue", :senior_adviser).client)
    scenario()
  })
}

// What's kept apart here is each analyst's work.
fn set_up_analyst(name: Str) -> Customer {
  (analyst, spare) = (hire(name, :analyst).client, log_in(name))
  store_range_2_to_4(log_in("sue"))  // Staff may have been sent to change it since the last one.
  expect analyst.post("/analyses", acme.replace("Acme", name)).status() == 201
  Customer {
    people: [analyst],
    staff: [log_in("root"), log_in("sue")],
    staff_only: [
      "/members/*",
      "PUT DELETE /countries/*",
      "POST PUT DELETE /comparables/*",
      "PUT DELETE /rule-sets/*",
    ],
    leavers: [(spare, spare.new_request("POST", "/logout", ""))],
  }
}

test "each route keeps analysts apart" with scenarios {
  set_time_limit(5m)
  access_test.run(with_stocked_server, set_up_analyst, [
    :shared_reply("GET /benchmark"),
    :shared_reply("GET /rule-sets"),
    :shared_reply("GET /rule-sets/:id"),
  ])
}

test "no sequence of requests breaks a rule" (seed: request_search.Seed) with scenarios {
  set_time_limit(120s)
  request_search.run(with_stocked_server, seed, set_up_analyst)
}

// Every word of the scene is tried in every input of every route, so this has no reference data,
// and a group that needs none.
test "another analyst can't tell that Ann has made an analysis" with scenarios {
  set_time_limit(120s)
  group = `{"name":"Acme","year":2026,"companies":[{"id":"hq","country":"CH","revenue":1,"costs":1,"principal":true}],"sales":[]}`
  two_worlds.run(with_server, worlds => {
    (ann, bo) = (hire("ann", :analyst).client, hire("bo", :analyst).client)
    _ = worlds.secretly(
      owner: ann,
      outsiders: [bo, anonymous()],
      () => ann.post("/analyses", group),
    )
  })
}
