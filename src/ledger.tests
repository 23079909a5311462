const target = Range { lower: 2, median: 4, upper: 6 }
const sale = Trade { seller: 0, buyer: 1, amount: 500 }

// A seller and a buyer, each of which has a revenue of 1,000.
fn pair(seller_costs: Amount, buyer_costs: Amount) -> Ledger {
  opening = [
    Books { revenue: 1000, costs: seller_costs },
    Books { revenue: 1000, costs: buyer_costs },
  ]
  Ledger.new(opening, [some(target), some(target)])
}

test "a buyer reaches its median through its costs" {
  var ledger = pair(900, 990)
  expect ledger.adjust(1, sale)
  expect ledger.adjustments[0].change == -30
  expect ledger.books == [Books { revenue: 970, costs: 900 }, Books { revenue: 1000, costs: 960 }]
}

test "a seller reaches its median on its new revenue" {
  var ledger = pair(1008, 800)
  expect ledger.adjust(0, sale)
  expect ledger.books == [Books { revenue: 1050, costs: 1008 }, Books { revenue: 1000, costs: 850 }]
}

test "a company that's within its range can't trigger an adjustment" {
  var ledger = pair(900, 980)
  expect not ledger.adjust(1, sale)
}

test "a company that was brought to its median isn't moved off it" {
  var ledger = pair(900, 990)
  expect ledger.adjust(1, sale)
  expect ledger.is_outlier(0) and not ledger.adjust(0, sale)
}

test "a price can fall to a cent, but not to zero" {
  expect pair(900, 1459.99).quote(1, sale)?.change == -499.99
  expect pair(900, 1460).quote(1, sale) is none
}

test "no price gives a seller that has costs a margin of 100%" {
  ledger =
    Ledger.new(pair(900, 900).books, [some(Range { lower: 100, median: 100, upper: 100 }), none])
  expect ledger.quote(0, sale) is none
}

test "a price isn't workable if it would take either side's books past the limit on an amount" {
  limit: Amount = 9_999_999_999_999.99
  expect pair(1008, limit - 50).quote(0, sale)?.buyer.costs == limit
  expect pair(1008, limit - 49.99).quote(0, sale) is none
}

test "a price is workable at either of its limits, and not a cent beyond" {
  limited = Trade { ..sale, limits: Limits { size: 500, lowest: 470, highest: 530 } }
  expect pair(900, 990).quote(1, limited)?.change == -30
  expect pair(900, 990.01).quote(1, limited) is none
  expect pair(900, 930).quote(1, limited)?.change == 30
  expect pair(900, 929.99).quote(1, limited) is none
}
