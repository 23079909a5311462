// Its revenue averages 200 over 2025 and 2026, and it lost money in one of them.
const firm_json = `{"name":"Alt","country":"DE","activity":"retail","largest_holding":25,"accounts":[{"year":2027,"revenue":9,"costs":90},{"year":2025,"revenue":100,"costs":110},{"year":2026,"revenue":300,"costs":270},{"year":2024,"revenue":0,"costs":9}]}`

fn screened(screens: Str, period: Period = Period { first: 2025, last: 2026 }) -> Screening {
  firm = candidate("alt", json.decode<Comparable>(firm_json), period)
  RuleSet { screens: json.decode<Screens>("[{screens}]") }.apply([firm])
}

test "a margin pools the period's years, and no others" {
  expect screened("").accepted == [Accepted { id: "alt", margin: 5 }]
  expect screened("", Period { first: 2026, last: 2026 }).accepted[0].margin == 10
}

test "each screen keeps a firm that's at its limit, and removes one that's past it" {
  for (name, keeping, removing) in [
    ("activity", `"allowed":["mining","retail"]`, `"allowed":["mining"]`),
    ("country", `"allowed":["DE"]`, `"allowed":[]`),
    ("independence", `"max_holding":25`, `"max_holding":24.9999`),
    ("revenue", `"min":200`, `"min":200.01`),
    ("revenue", `"max":200`, `"max":199.99`),
    ("coverage", `"min_years":2`, `"min_years":3`),
    ("losses", `"max_years":1`, `"max_years":0`),
    ("manual", `"ids":["berg"],"reason":"Merged"`, `"ids":["alt"],"reason":"Merged"`),
  ] {
    expect screened("\{\"screen\":\"{name}\",{keeping}}").rejected == []
    expect screened("\{\"screen\":\"{name}\",{removing}}").rejected
      == [Rejected { id: "alt", screen: name, step: 0 }]
  }
}

test "the first screen that a firm fails is the one that's named" {
  screens =
    `{"screen":"revenue","min":1},{"screen":"revenue","max":5},{"screen":"country","allowed":[]}`
  expect screened(screens).rejected == [Rejected { id: "alt", screen: "revenue", step: 1 }]
}

test "a firm with no accounts or no revenue in the period is rejected too" {
  year = each(2020, 2024)
  expect screened("", Period { first: year, last: year }).rejected
    == [Rejected { id: "alt", screen: "has_margin", step: 0 }]
}

expect json.try_decode<Screen>(`{"screen":"revenue","min":2,"max":1}`) is none
