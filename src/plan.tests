import ./money { Amount }

const target = Range { lower: 2, median: 4, upper: 6 }

// Each company has a revenue of 1,000, so costs from 940 to 980 are in range. Those whose costs are
// none are principals.
fn settled(costs: [Amount?], sales: [(Size, Size, Amount)]) -> Ledger {
  opening = costs.map(it => Books { revenue: 1000, costs: it else 800 })
  ranges = costs.map(it => it.map(_ => target))
  settle(opening, ranges, sales.map(((seller, buyer, amount)) => Trade { seller, buyer, amount }))
}

// As in "2: 1>2 -30.00", where company 2 had the price that it pays to company 1 cut by 30.
fn steps(ledger: Ledger) -> Text {
  ledger.adjustments
    .map(it => "{it.company}: {it.trade.seller}>{it.trade.buyer} {it.change}")
    .join(", ")
}

test "nothing is adjusted when everyone is in range" {
  expect steps(settled([none, 940, 980], [(0, 1, 500), (1, 2, 500)])) == ""
}

test "an effect stops at a company that stays in range" {
  expect steps(settled([none, 940, 990], [(0, 1, 500), (1, 2, 500)])) == "2: 1>2 -30.00"
}

test "an effect travels up the chain" {
  // The middle company's revenue falls to 970, and 96% of that is 931.20.
  expect steps(settled([none, 960, 990], [(0, 1, 500), (1, 2, 500)]))
    == "2: 1>2 -30.00, 1: 0>1 -28.80"
}

test "an effect travels down the chain" {
  expect steps(settled([1008, 958, none], [(0, 1, 500), (1, 2, 500)]))
    == "0: 0>1 50.00, 1: 1>2 50.00"
}

test "an outlier that an effect brings into range isn't adjusted" {
  expect steps(settled([none, 930, 990], [(0, 1, 500), (1, 2, 500)])) == "2: 1>2 -30.00"
}

test "the main supply chain carries an adjustment, and not a small fee" {
  expect steps(settled([none, 940, 990], [(0, 2, 40), (0, 1, 500), (1, 2, 500)])) == "2: 1>2 -30.00"
}

test "a smaller trade is used if the largest would fall to zero" {
  expect steps(settled([none, 1104, none], [(0, 1, 100), (1, 2, 90)])) == "1: 1>2 150.00"
}

test "trades in a circle are adjusted once each" {
  expect steps(settled([none, 960, 990], [(0, 1, 500), (1, 2, 500), (2, 0, 400), (2, 1, 300)]))
    == "2: 1>2 -30.00, 1: 0>1 -28.80"
}
