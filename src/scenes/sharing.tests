// Sharing an adjustment by `pro_rata`, and `min_share`. The range is README.md's, so the median is
// 3%.
import server/scenarios
import ./groups {
  group_of, partly_fixed, pro_rata, stuck, summary, three_suppliers, usual_companies,
}
import ./office { bad_field, example_shared_group, office_with_readme_range, with_server }

test "an allocation is largest, which is the default, or pro_rata" with scenarios {
  with_server(() => {
    ann = office_with_readme_range().ann.client
    expect bad_field(ann.post("/analyses", group_of([], "even"))) == "400 allocation"
    group = group_of(["p1 d 8000000", "p2 d 7900000"], "largest")
    expect summary(ann.post("/analyses", group)) == "d: p1>d -1600000.00"
  })
}

test "README.md's shared adjustment is as it says" with scenarios {
  with_server(() => {
    ann = office_with_readme_range().ann.client
    expect summary(ann.post("/analyses", example_shared_group))
      == "depot: mill>depot -400000.00, depot: works>depot -1200000.00"
    expect summary(ann.post("/analyses", example_shared_group.replace("pro_rata", "largest")))
      == `{"company":"depot","obstacle":"price_limits","partners":[],"limited":["mill","works"]}`
  })
}

test "two suppliers share an adjustment in proportion" with scenarios {
  with_server(() => {
    group = group_of(["p1 d 8000000", "p2 d 7900000"], pro_rata)
    reply = office_with_readme_range().ann.client.post("/analyses", group)
    expect reply.json_at("report.adjustments")
      == `[{"triggered_by":"d","margin_when_tested":-5.0000,"follows":[],"seller":"p1","buyer":"d","price_before":8000000.00,"change":-805031.45,"price_after":7194968.55},{"triggered_by":"d","margin_when_tested":-5.0000,"follows":[],"seller":"p2","buyer":"d","price_before":7900000.00,"change":-794968.55,"price_after":7105031.45}]`
    expect reply.json_at("report.companies.4.after.profit") == "600000.00"
    expect reply.json_at("report.conflicts") == "[]"
  })
}

test "a share stops at its limit, and the others take the excess" with scenarios {
  with_server(() => {
    ann = office_with_readme_range().ann.client
    one = ann.post("/analyses", group_of(["p1 d 8000000 5", "p2 d 7900000"], pro_rata))
    expect summary(one) == "d: p1>d -400000.00, d: p2>d -1200000.00"
    expect one.json_at("report.adjustments.0.lowest_price") == "7600000.00"
    expect one.json_at("report.adjustments.0.highest_price") == "8400000.00"

    group = group_of(["p1 d 8000000 10.125", "p2 d 7900000"], pro_rata, max_change: "10")
    both = ann.post("/analyses", group)
    expect summary(both) == "d: p1>d -810000.00, d: p2>d -790000.00"
    for path in ["report.adjustments.0", "report.adjustments.1"] {
      expect both.json_at("{path}.price_after") == both.json_at("{path}.lowest_price")
    }
  })
}

test "three trades do together what none can do alone" with scenarios {
  with_server(() => {
    group = group_of(three_suppliers, pro_rata, companies: usual_companies(20_400_000))
    expect summary(office_with_readme_range().ann.client.post("/analyses", group))
      == "d: p1>d -333333.34, d: p2>d -333333.33, d: p3>d -333333.33"
  })
}

test "limits that stop the trades together leave a conflict, and no partial adjustment"
    with scenarios {
  with_server(() => {
    group =
      group_of(three_suppliers, pro_rata, max_change: "30", companies: usual_companies(20_400_000))
    expect summary(office_with_readme_range().ann.client.post("/analyses", group))
      == stuck("price_limits", `["p1","p2","p3"]`)
  })
}

test "a fixed sale counts in its trade's price, but not in its share" with scenarios {
  with_server(() => {
    reply =
      office_with_readme_range().ann.client.post("/analyses", group_of(partly_fixed, pro_rata))
    expect summary(reply) == "d: p2>d -1200000.00, d: p1>d -400000.00"
    expect reply.json_at("report.adjustments.1")
      == `{"triggered_by":"d","margin_when_tested":-5.0000,"follows":[],"seller":"p1","buyer":"d","price_before":10000000.00,"change":-400000.00,"price_after":9600000.00,"lowest_price":9000000.00}`
  })
}

test "sales do what purchases can't" with scenarios {
  with_server(() => {
    group = group_of(["p1 d 10000000 10", "d p2 4000000"], pro_rata)
    reply = office_with_readme_range().ann.client.post("/analyses", group)
    expect summary(reply) == "d: p1>d -1000000.00, d: d>p2 618556.70"
    expect reply.json_at("report.companies.4.after.revenue") == "20618556.70"
    expect reply.json_at("report.companies.4.after.costs") == "20000000.00"
  })
}

test "an effect is passed along the chain, and shared there" with scenarios {
  sales: List<Str> = ["p1 h 6000000", "p2 h 2000000", "h d 5000000", "p1 d 9000000 0"]
  with_server(() => {
    reply = office_with_readme_range().ann.client
      .post("/analyses", group_of(sales, pro_rata, companies: usual_companies(20_500_000)))
    expect summary(reply) == "d: h>d -1100000.00, h: p1>h -800250.00, h: p2>h -266750.00"
    for path in ["report.adjustments.1", "report.adjustments.2"] {
      expect reply.json_at("{path}.margin_when_tested") == "-8.9888"
      expect reply.json_at("{path}.follows") == `["d"]`
    }
  })
}

test "a company is followed once, though both of its sides reached the next" with scenarios {
  with_server(() => {
    group = group_of(["p1 h 6000000", "h d 5000000 10", "d h 2000000"], pro_rata)
    reply = office_with_readme_range().ann.client.post("/analyses", group)
    expect summary(reply) == "d: h>d -500000.00, d: d>h 1134020.62, h: p1>h -1619020.62"
    expect reply.json_at("report.adjustments.2.follows") == `["d"]`
  })
}

const even_cuts = "d: h1>d -10000.00, d: h2>d -10000.00"

test "an outlier shares with a supplier behind it, if both suppliers have room" with scenarios {
  // `d` needs 20,000 off its costs. `h1` has room for some 15,000, and so has `h2` unless it's
  // tight. `h2` buys less from the principal than it sells to `d`, so it's behind `d` in the
  // line-up.
  roomy: List<Text> = ["p", "h1 1000000 960000", "h2 1000000 960000", "d 1000000 990000"]
  tight: List<Text> = ["p", "h1 1000000 960000", "h2 1000000 970000", "d 1000000 990000"]
  sales: List<Str> = ["p h1 900000", "p h2 390000", "h1 d 400000 3", "h2 d 400000 3"]
  with_server(() => {
    ann = office_with_readme_range().ann.client
    reply = ann.post("/analyses", group_of(sales, pro_rata, companies: roomy))
    expect summary(reply) == even_cuts
    expect [1, 2, 3].map(at => reply.json_at("report.companies.{at}.after.margin"))
      == ["3.0303", "3.0303", "3.0000"]

    for group in [group_of(sales, companies: roomy), group_of(sales, pro_rata, companies: tight)] {
      expect summary(ann.post("/analyses", group)) == stuck("price_limits", `["h1","h2"]`)
    }
  })
}

test "with no principal, two suppliers share what neither has room for" with scenarios {
  companies: List<Text> = ["h1 1000000 960000", "h2 1000000 960000", "d 1000000 990000"]
  sales: List<Str> = ["h1 d 400000", "h2 d 400000"]
  with_server(() => {
    ann = office_with_readme_range().ann.client
    expect summary(ann.post("/analyses", group_of(sales, pro_rata, companies: companies)))
      == even_cuts
    expect summary(ann.post("/analyses", group_of(sales, companies: companies)))
      == `d: h1>d -20000.00, {"company":"h1","obstacle":"opposing_targets","partners":["d"]}`
  })
}

const with_minor_fee: List<Str> = ["p1 d 8000000", "p2 d 7990000", "p3 d 10000"]

test "a min_share is an amount" with scenarios {
  with_server(() => {
    ann = office_with_readme_range().ann.client
    for bad in ["-1", "0.001", "10000000000000", "true"] {
      expect bad_field(ann.post("/analyses", group_of(with_minor_fee, pro_rata, min_share: bad)))
        == "400 min_share"
    }

    largest = group_of(with_minor_fee, pro_rata, min_share: "9999999999999.99")
    expect summary(ann.post("/analyses", largest)) == "d: p1>d -1600000.00"
  })
}

test "a share under min_share goes to the largest trade, and an equal one stays" with scenarios {
  all_three = "d: p1>d -800000.00, d: p2>d -799000.00, d: p3>d -1000.00"
  cases: List<(Str?, Str)> = [
    (none, all_three),
    ("0", all_three),
    ("1000", all_three),
    ("1000.01", "d: p1>d -801000.00, d: p2>d -799000.00"),
  ]
  with_server(() => {
    ann = office_with_readme_range().ann.client
    for (min_share, expected) in cases {
      reply = ann.post("/analyses", group_of(with_minor_fee, pro_rata, min_share: min_share))
      expect summary(reply) == expected
      expect reply.json_at("report.companies.4.after.profit") == "600000.00"
    }
  })
}

test "the largest trade keeps its own share, and min_share does nothing without pro_rata"
    with scenarios {
  with_server(() => {
    ann = office_with_readme_range().ann.client
    expect summary(ann.post("/analyses", group_of(with_minor_fee, pro_rata, min_share: "2000000")))
      == "d: p1>d -1600000.00"
    given = group_of(with_minor_fee, "largest", min_share: "2000000")
    without = group_of(with_minor_fee, "largest")
    expect ann.post("/analyses", given).json_at("report")
      == ann.post("/analyses", without)
        .json_at("report")
        .replace(`"min_share":0.00`, `"min_share":2000000.00`)
  })
}

test "of two trades as large, the one submitted first takes a small share" with scenarios {
  with_server(() => {
    group = group_of(["p3 d 20000", "p2 d 7990000", "p1 d 7990000"], pro_rata, min_share: "5000")
    expect summary(office_with_readme_range().ann.client.post("/analyses", group))
      == "d: p2>d -801000.00, d: p1>d -799000.00"
  })
}

test "each small share is judged alone" with scenarios {
  with_server(() => {
    group = group_of(["p1 d 15930000", "p2 d 40000", "p3 d 30000"], pro_rata, min_share: "5000")
    expect summary(office_with_readme_range().ann.client.post("/analyses", group))
      == "d: p1>d -1600000.00"
  })
}

test "a small rise in a sale's price moves too" with scenarios {
  sales: List<Str> = ["d p1 6000000", "d p2 3980000", "d p3 20000"]
  with_server(() => {
    ann = office_with_readme_range().ann.client
    expect summary(ann.post("/analyses", group_of(sales, pro_rata)))
      == "d: d>p1 989690.72, d: d>p2 656494.85, d: d>p3 3298.97"
    expect summary(ann.post("/analyses", group_of(sales, pro_rata, min_share: "5000")))
      == "d: d>p1 992989.69, d: d>p2 656494.85"
  })
}

test "no effect is passed along from a share that has moved" with scenarios {
  companies: List<Text> = ["p1", "p2", "p3", "h 20000000 19500000", "d 20000000 21000000"]
  sales: List<Str> = ["p1 h 18000000", "p1 d 15990000", "h d 10000"]
  with_server(() => {
    ann = office_with_readme_range().ann.client
    expect summary(ann.post("/analyses", group_of(sales, pro_rata, companies: companies)))
      == "d: p1>d -1599000.00, d: h>d -1000.00, h: p1>h -100970.00"
    spared =
      ann.post("/analyses", group_of(sales, pro_rata, min_share: "5000", companies: companies))
    expect summary(spared) == "d: p1>d -1600000.00"
    expect spared.json_at("report.companies.3.after") == spared.json_at("report.companies.3.before")
  })
}

test "a small share stays if it would take the largest trade past its limit" with scenarios {
  with_server(() => {
    ann = office_with_readme_range().ann.client
    for (limit, expected) in [
      ("10.0125", "d: p1>d -801000.00, d: p2>d -799000.00"),
      ("10.0124", "d: p1>d -800000.00, d: p2>d -799000.00, d: p3>d -1000.00"),
    ] {
      group = group_of(
        ["p1 d 8000000 {limit}", "p2 d 7990000", "p3 d 10000"],
        pro_rata,
        min_share: "5000",
      )
      expect summary(ann.post("/analyses", group)) == expected
    }
  })
}
