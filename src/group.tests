import error

const group_json = `{"name":"Acme","year":2026,"companies":[{"id":"hq","country":"CH","revenue":100,"costs":20,"principal":true},{"id":"shop","country":"DE","revenue":150,"costs":100,"rule_set":"retail"}],"sales":[{"seller":"hq","buyer":"shop","amount":60},{"seller":"shop","buyer":"hq","amount":5},{"seller":"hq","buyer":"shop","amount":40}]}`

test "sales from the same seller to the same buyer are added up" {
  expect json.decode<Group>(group_json).trades()
    == [Trade { seller: 0, buyer: 1, amount: 100 }, Trade { seller: 1, buyer: 0, amount: 5 }]
}

fn complaint(good: Str, bad: Str) -> Text {
  group = json.decode<Group>(group_json.replace(good, bad)) catch e { return "unreadable {e.path}" }
  _ = group.trades() catch e { return "{e.client_code()} {error.field_of(e)}" }
  "accepted"
}

test "sales that don't fit the accounts are refused, with the field at fault" {
  expect complaint(`"id":"shop"`, `"id":"hq"`) == "duplicate_company companies[1].id"
  expect complaint(`"revenue":150`, `"revenue":0`) == "no_revenue companies[1].revenue"
  expect complaint(`"seller":"shop"`, `"seller":"x"`) == "unknown_company sales[1].seller"
  expect complaint(`"buyer":"hq"`, `"buyer":"x"`) == "unknown_company sales[1].buyer"
  expect complaint(`"buyer":"hq"`, `"buyer":"shop"`) == "sale_to_self sales[1].buyer"
  expect complaint(`"revenue":100`, `"revenue":99.99`) == "sales_over_revenue companies[0].revenue"
  expect complaint(`"costs":100`, `"costs":99.99`) == "purchases_over_costs companies[1].costs"
  expect complaint(`"amount":5`, `"amount":0`) == "unreadable sales[1].amount"
}

test "a company is either tested or a principal" {
  expect complaint(`,"principal":true`, "") == "unreadable companies[0]"
  expect complaint(`"retail"`, `"retail","principal":true`) == "unreadable companies[1]"
}

// The limits of a trade whose sales have these amounts and `max_change`s.
fn limits(sales: [(Price, MaxChange?)], for_group: MaxChange? = none) -> Limits? {
  var group = json.decode<Group>(group_json)
  (group.companies[0].revenue, group.companies[1].costs) = (max_amount, max_amount)
  group.sales = sales.map(((amount, max_change)) => {
    Sale { seller: "hq", buyer: "shop", amount, max_change }
  })

  group.max_change = for_group
  group.trades()[0].limits
}

fn bounds(found: Limits?) -> (Amount?, Amount?) { (found?.lowest, found?.highest) }

test "each sale's limit is rounded down to the cent before they're added" {
  expect bounds(limits([(0.19, 10), (0.19, 10)])) == (0.36, 0.40)
}

test "a group's limit applies to the sales that have none" {
  expect bounds(limits([(100, 20), (100, 0), (100, none)], 5)) == (275, 325)
  expect limits([(100, none)]) is none
}

test "no sale falls by more than its amount, and an unlimited one may rise by any" {
  expect bounds(limits([(100, 1000), (100, 10)])) == (90, 1210)
  expect bounds(limits([(100, none), (100, 10)])) == (90, none)
}

test "a trade's limits are above zero, and within the limit on amounts" {
  expect bounds(limits([(max_amount, 1000)])) == (0.01, max_amount)
}

test "a trade's size leaves out fixed sales, but not one whose limit rounds to nothing" {
  expect limits([(100, 0), (0.01, 10), (5, none)])?.size == 5.01
  expect limits([(100, none), (7, 10)], 0)?.size == 7
}
