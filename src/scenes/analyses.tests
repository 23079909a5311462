// What a report holds, who may see it, and that it survives crashes, retries and races.
import tasks
import server/scenarios { Reply, TestClient, kill, start }
import ./groups { acme, group_of, pro_rata }
import ./office { Office, hire, log_in, office_with_readme_range, with_server }
import ./reference_data { distributor, import_comparables, store_range_2_to_4 }

test "README.md's first report is as it shows" with scenarios {
  with_server(() => {
    Office { ann, analysis, .. } = office_with_readme_range()
    shown = ann.client.get(analysis)
    expect shown.json_at("report.adjustments")
      == `[{"triggered_by":"shop","margin_when_tested":1.0000,"follows":[],"seller":"hub","buyer":"shop","price_before":800000.00,"change":-20000.00,"price_after":780000.00},{"triggered_by":"hub","margin_when_tested":0.5128,"follows":["shop"],"seller":"factory","buyer":"hub","price_before":700000.00,"change":-19400.00,"price_after":680600.00}]`
    expect shown.json_at("report.conflicts") == "[]"
  })
}

// The proofs end at the Report, so this checks every field that's sent. The figures are worked by
// hand.
test "a reader is sent the whole report" with scenarios {
  group = `{"name":"Acme","year":2026,"companies":[{"id":"hq","country":"CH","revenue":900,"costs":700,"principal":true},{"id":"shop","country":"DE","revenue":1000,"costs":990,"rule_set":"distributors"},{"id":"agent","country":"FR","revenue":200,"costs":180,"rule_set":"distributors"}],"sales":[{"seller":"hq","buyer":"shop","amount":500},{"seller":"hq","buyer":"shop","amount":300}]}`
  with_server(() => {
    root = log_in("root")
    store_range_2_to_4(root)
    expect root.put("/countries/FR", `{"quartiles":"exclusive"}`).status() == 201
    made = root.post("/analyses", group)
    shown = root.get("/analyses/{made.text_at("id")}")
    expect shown.body == made.body
    expect shown.text_at("name") == "Acme" and shown.int_at("year") == 2026
    for (path, expected) in [
      ("total_profit_before", "230.00"),
      ("total_profit_after", "230.00"),
      (
        "companies.0",
        `{"id":"hq","country":"CH","before":{"revenue":900.00,"costs":700.00,"profit":200.00,"margin":22.2222},"after":{"revenue":880.00,"costs":700.00,"profit":180.00,"margin":20.4545}}`,
      ),
      (
        "companies.1",
        `{"id":"shop","country":"DE","target":{"range":{"lower":2.0000,"median":3.0000,"upper":4.0000},"quartiles":"inclusive","search":0},"before":{"revenue":1000.00,"costs":990.00,"profit":10.00,"margin":1.0000,"standing":"below"},"after":{"revenue":1000.00,"costs":970.00,"profit":30.00,"margin":3.0000,"standing":"within"}}`,
      ),
      (
        "companies.2.target",
        `{"range":{"lower":1.5000,"median":3.0000,"upper":4.5000},"quartiles":"exclusive","search":0}`,
      ),
      ("companies.2.after.standing", `"above"`),
      (
        "adjustments",
        `[{"triggered_by":"shop","margin_when_tested":1.0000,"follows":[],"seller":"hq","buyer":"shop","price_before":800.00,"change":-20.00,"price_after":780.00}]`,
      ),
      ("conflicts", `[{"company":"agent","obstacle":"no_internal_sales","partners":[]}]`),
      (
        "searches",
        `[{"rule_set":"distributors","period":{"first":2026,"last":2026},"screens":[{"screen":"activity","allowed":["distribution"]},{"screen":"losses","max_years":0},{"screen":"has_margin"}],"accepted":[{"id":"firm-1","margin":1.0000},{"id":"firm-2","margin":2.0000},{"id":"firm-3","margin":3.0000},{"id":"firm-4","margin":4.0000},{"id":"firm-5","margin":5.0000}],"rejected":[{"id":"loser","screen":"losses","step":1}]}]`,
      ),
      (
        "comparable_names",
        `{"firm-1":"Firm 1","firm-2":"Firm 2","firm-3":"Firm 3","firm-4":"Firm 4","firm-5":"Firm 5","loser":"Loser"}`,
      ),
      (
        "submitted",
        `{"name":"Acme","year":2026,"companies":[{"id":"hq","country":"CH","revenue":900.00,"costs":700.00,"principal":true},{"id":"shop","country":"DE","revenue":1000.00,"costs":990.00,"rule_set":"distributors","principal":false},{"id":"agent","country":"FR","revenue":200.00,"costs":180.00,"rule_set":"distributors","principal":false}],"sales":[{"seller":"hq","buyer":"shop","amount":500.00},{"seller":"hq","buyer":"shop","amount":300.00}],"allocation":"largest","min_share":0.00}`,
      ),
    ] {
      expect shown.json_at("report.{path}") == expected
    }
  })
}

test "a report has the whole group, which gives an equal report if it's sent again" with scenarios {
  group = group_of(
    ["p h1 900000", "p h2 390000", "h1 d 400000 3", "h2 d 400000 3"],
    pro_rata,
    min_share: "5000",
    companies: ["p", "h1 1000000 960000", "h2 1000000 960000", "d 1000000 990000"],
  )
  with_server(() => {
    ann = office_with_readme_range().ann.client
    made = ann.post("/analyses", group)
    saved = ann.get("/analyses/{made.text_at("id")}")
    for (path, expected) in [
      ("min_share", "5000.00"),
      ("allocation", `"pro_rata"`),
      (
        "sales",
        `[{"seller":"p","buyer":"h1","amount":900000.00},{"seller":"p","buyer":"h2","amount":390000.00},{"seller":"h1","buyer":"d","amount":400000.00,"max_change":3.0000},{"seller":"h2","buyer":"d","amount":400000.00,"max_change":3.0000}]`,
      ),
    ] {
      expect saved.json_at("report.submitted.{path}") == expected
    }

    ids = List.filled_by(saved.int_at("report.submitted.companies.size"), at => {
      saved.text_at("report.submitted.companies.{at}.id")
    })

    expect ids == ["p", "h1", "h2", "d"]
    again = ann.post("/analyses", saved.json_at("report.submitted"))
    expect again.json_at("report") == made.json_at("report")
  })
}

test "an analysis is for its author and senior advisers" with scenarios {
  with_server(() => {
    (sue, ann, bo) = (
      hire("sue", :senior_adviser).client,
      hire("ann", :analyst).client,
      hire("bo", :analyst).client,
    )
    store_range_2_to_4(sue)
    path = "/analyses/{ann.post("/analyses", acme).text_at("id")}"
    newest = bo.post("/analyses", acme).text_at("id")
    expect bo.get(path).status() == 404 and bo.delete(path).status() == 404
    expect bo.get("/analyses").int_at("items.size") == 1
    expect sue.get("/analyses").int_at("items.size") == 2
    expect sue.get("/analyses").text_at("items.0.id") == newest
    expect sue.get(path).status() == 200 and sue.delete(path).status() == 204
    expect ann.get(path).status() == 404
  })
}

test "a report outlasts a crash, and later changes to the reference data" with scenarios {
  with_server(() => {
    (sue, ann) = (hire("sue", :senior_adviser).client, hire("ann", :analyst).client)
    store_range_2_to_4(sue)
    made = ann.with_header("idempotency-key", "k").post("/analyses", acme)
    expect made.status() == 201
    expect made.json_at("report.adjustments.0.price_after") == "780.00"
    expect made.text_at("report.searches.0.rejected.0.screen") == "losses"
    expect made.text_at("report.comparable_names.loser") == "Loser"

    expect sue.delete("/comparables/firm-1").status() == 204
    expect sue.delete("/countries/DE").status() == 204
    kill()
    start([])
    expect ann.get("/analyses/{made.text_at("id")}").body == made.body
    expect ann.with_header("idempotency-key", "k").post("/analyses", acme).body == made.body

    refused = ann.post("/analyses", acme)
    expect refused.status() == 422 and refused.text_at("field") == "companies[1].country"
    expect ann.get("/analyses").int_at("items.size") == 1
  })
}

fn submit(client: TestClient, i: Int) -> Reply {
  client.with_header("idempotency-key", "key-{i}").post("/analyses", acme)
}

test "a retry doesn't show an analysis that has been deleted" with scenarios {
  with_server(() => {
    (sue, ann) = (hire("sue", :senior_adviser).client, hire("ann", :analyst).client)
    store_range_2_to_4(sue)
    expect sue.delete("/analyses/{submit(ann, 0).text_at("id")}").status() == 204
    expect submit(ann, 0).status() == 404
    expect ann.get("/analyses").int_at("items.size") == 0
  })
}

// A report names every comparable, so these take it past the 1 MiB that's kept of a reply. Each
// byte of their names takes six in JSON.
fn store_many_comparables(senior: TestClient) {
  firm = distributor("\u{1}".repeat(300), revenue: 100, costs: 97)
  expect import_comparables(senior, List.filled_by(600, at => ("many-{at}", firm))).status() == 204
}

test "a retry gets the analysis as it's saved now, whatever its size and whatever came between"
    with scenarios {
  set_time_limit(120s)
  is_large = each(false, true)
  between = each("nothing", "a crash", "new comparables", "no method", "its deletion")
  with_server(() => {
    root = log_in("root")
    store_range_2_to_4(root)
    if is_large { store_many_comparables(root) }
    first = submit(root, 0)
    expect (first.body.size > 1 << 20) == is_large
    path = "/analyses/{first.text_at("id")}"
    match between {
      "a crash" => {
        kill()
        start([])
      }
      "new comparables" => expect root.delete("/comparables/firm-1").status() == 204
      "no method" => expect root.delete("/countries/DE").status() == 204
      "its deletion" => expect root.delete(path).status() == 204
      else => {}
    }

    is_saved = between != "its deletion"
    retry = submit(root, 0)
    expect retry.status() == if is_saved { 201 } else { 404 }
    expect retry.body == root.get(path).body
    expect root.get("/analyses").int_at("items.size") == if is_saved { 1 } else { 0 }

    other =
      root.with_header("idempotency-key", "key-0").post("/analyses", acme.replace("Acme", "B"))
    expect other.text_at("error") == "key_reused"
  })
}

// Each run has a different fault: a crash, a power loss, a full disk or a failed sync.
test "whatever fails, an acknowledged report is kept and a retry doesn't save it twice"
    with scenarios {
  set_time_limit(120s)
  with_server(() => {
    root = log_in("root")
    store_range_2_to_4(root)
    replies = simulate(() => tasks.map_index(2, i => submit(root, i)))
    for reply in replies {
      if reply.end is :status(201) {
        expect root.get("/analyses/{reply.text_at("id")}").body == reply.body
      }
    }

    expect tasks.map_index(2, i => submit(root, i)).all(reply => reply.status() == 201)
    expect root.get("/analyses").int_at("items.size") == 2
  })
}

test "a report matches the comparables that it lists, while one is being changed" with scenarios {
  with_server(() => {
    (sue, ann) = (hire("sue", :senior_adviser).client, hire("ann", :analyst).client)
    store_range_2_to_4(sue)
    replies = simulate(only: [], () => tasks.map_index(2, i => {
      if i == 0 { submit(ann, i) } else { sue.delete("/comparables/firm-1") }
    }))

    used = replies[0].int_at("report.searches.0.accepted.size")
    profit = replies[0].json_at("report.companies.1.after.profit")
    expect (used == 5 and profit == "30.00") or (used == 4 and profit == "35.00")
    expect replies[0].contains("Firm 1") == (used == 5)
  })
}

test "when two people delete the same analysis, only one succeeds" with scenarios {
  with_server(() => {
    people = [hire("sue", :senior_adviser).client, hire("ann", :analyst).client]
    store_range_2_to_4(people[0])
    path = "/analyses/{submit(people[1], 0).text_at("id")}"
    statuses = simulate(only: [], () => tasks.map_index(2, i => people[i].delete(path).status()))
    expect statuses.has(204) and statuses.has(404)
  })
}
