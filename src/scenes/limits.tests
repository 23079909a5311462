// Limits on prices, and what a conflict says of them. The range is README.md's, so the median is
// 3%.
import server/scenarios
import ./groups {
  by_default, group_of, partly_fixed, pro_rata, stuck, summary, three_suppliers, usual_companies,
}
import ./office { bad_field, office_with_readme_range, with_server }

test "a max_change is from 0 to 1,000, to four places" with scenarios {
  with_server(() => {
    ann = office_with_readme_range().ann.client
    for bad in ["-1", "1000.0001", "0.00001", "true"] {
      expect bad_field(ann.post("/analyses", group_of(["p1 d 8000000 {bad}"])))
        == "400 sales[0].max_change"
      expect bad_field(ann.post("/analyses", group_of([], max_change: bad))) == "400 max_change"
    }

    for good in ["0", "0.0001", "1000"] {
      group = group_of(["p1 d 8000000 {good}"], max_change: good)
      expect ann.post("/analyses", group).status() == 201
    }
  })
}

test "an outlier passes over a trade whose limits are too tight" with scenarios {
  with_server(() => {
    ann = office_with_readme_range().ann.client
    free = ann.post("/analyses", group_of(["p1 d 8000000", "p2 d 7900000"]))
    expect summary(free) == "d: p1>d -1600000.00"
    limited = ann.post("/analyses", group_of(["p1 d 8000000 5", "p2 d 7900000"]))
    expect summary(limited) == "d: p2>d -1600000.00"
    selling = ann.post("/analyses", group_of(["p1 d 10000000 10", "d p2 4000000"]))
    expect summary(selling) == "d: d>p2 1649484.54"
  })
}

test "a fixed sale doesn't make its trade the largest" with scenarios {
  with_server(() => {
    ann = office_with_readme_range().ann.client
    expect summary(ann.post("/analyses", group_of(partly_fixed))) == "d: p2>d -1600000.00"

    // Here either trade could take it all.
    roomy = group_of(["p1 d 9000000 0", "p1 d 2000000", "p2 d 3000000"])
    expect summary(ann.post("/analyses", roomy)) == "d: p2>d -1600000.00"
  })
}

test "an adjustment shows its trade's limits" with scenarios {
  with_server(() => {
    group = group_of(["p1 d 8000000"], max_change: "25")
    expect office_with_readme_range().ann.client
        .post("/analyses", group)
        .json_at("report.adjustments")
      == `[{"triggered_by":"d","margin_when_tested":-5.0000,"follows":[],"seller":"p1","buyer":"d","price_before":8000000.00,"change":-1600000.00,"price_after":6400000.00,"lowest_price":6000000.00,"highest_price":10000000.00}]`
  })
}

test "a conflict says if only limits are in the way" with scenarios {
  allocation = each(by_default, pro_rata)
  with_server(() => {
    ann = office_with_readme_range().ann.client
    tight = group_of(["p1 d 8000000", "p2 d 7900000"], allocation, max_change: "10")
    expect summary(ann.post("/analyses", tight)) == stuck("price_limits", `["p1","p2"]`)
    fee = group_of(["p1 d 1000 50"], allocation, companies: usual_companies(17_000_000))
    expect summary(ann.post("/analyses", fee)) == stuck("price_limits", `["p1"]`)
    fixed = group_of(["p1 d 8000000 0"], allocation)
    expect summary(ann.post("/analyses", fixed)) == stuck("price_limits", `["p1"]`)
  })
}

test "a limit that would let a company into its range, but not to its median, stops the adjustment"
    with scenarios {
  companies: List<Text> = ["p", "d 1000000 990000"]
  with_server(() => {
    ann = office_with_readme_range().ann.client
    for limit in ["2", "2.2222"] {
      tight = group_of(["p d 900000 {limit}"], companies: companies)
      expect summary(ann.post("/analyses", tight)) == stuck("price_limits", `["p"]`)
    }

    enough = ann.post("/analyses", group_of(["p d 900000 2.2223"], companies: companies))
    expect summary(enough) == "d: p>d -20000.00"
    expect enough.json_at("report.adjustments.0.lowest_price") == "879999.30"
  })
}

test "if a partner has room for just one of two outliers, the one that's listed first gets it"
    with scenarios {
  (first, second) = each(("a", "b"), ("b", "a"))
  group = group_of(["p a 900000 1", "p b 800000 1", "a h 500000", "b h 400000"], companies: [
    "p",
    "{first} 1000000 990000",
    "{second} 1000000 990000",
    "h 2000000 1920000",
  ])
  conflict = `{"company":"SECOND","obstacle":"opposing_targets","partners":["h"],"limited":["p"]}`
  with_server(() => {
    expect summary(office_with_readme_range().ann.client.post("/analyses", group))
      == "{first}: {first}>h 20618.56, {conflict.replace("SECOND", second)}"
  })
}

test "a conflict lists each limited partner once, in the companies' order" with scenarios {
  with_server(() => {
    group = group_of(["p3 d 900 1", "d p3 800 1", "p2 d 700", "p1 d 600", "p1 d 5 0"])
    expect summary(office_with_readme_range().ann.client.post("/analyses", group))
      == stuck("price_limits", `["p1","p3"]`)
  })
}

test "limits aren't blamed if every price would fall to zero anyway" with scenarios {
  with_server(() => {
    ann = office_with_readme_range().ann.client
    free = group_of(three_suppliers, companies: usual_companies(20_400_000))
    expect summary(ann.post("/analyses", free)) == stuck("no_workable_price")
    limited = group_of(three_suppliers, max_change: "30", companies: usual_companies(20_400_000))
    expect summary(ann.post("/analyses", limited)) == stuck("no_workable_price", `["p1","p2","p3"]`)
  })
}

test "a company that limits keep from passing an effect on has a conflict" with scenarios {
  group = group_of(
    ["factory hub 700000 2", "hub shop 800000"],
    each(by_default, pro_rata),
    companies: ["factory", "hub 800000 776000", "shop 1000000 990000"],
  )
  with_server(() => {
    expect summary(office_with_readme_range().ann.client.post("/analyses", group))
      == `shop: hub>shop -20000.00, {"company":"hub","obstacle":"opposing_targets","partners":["shop"],"limited":["factory"]}`
  })
}

test "a conflict judges an unlimited trade from its adjusted price" with scenarios {
  group = group_of(["a b 100"], companies: ["a 1000 1455", "b 5000 4750"])
  with_server(() => {
    expect summary(office_with_readme_range().ann.client.post("/analyses", group))
      == `a: a>b 500.00, {"company":"b","obstacle":"opposing_targets","partners":["a"]}`
  })
}
