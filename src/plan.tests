import ./money { Amount }

const target = Range { lower: 2, median: 4, upper: 6 }

// Each company has a revenue of 1,000, so costs from 940 to 980 are in range. Those whose costs are
// none are principals.
fn settled(costs: [Amount?], sales: [(Size, Size, Amount)]) -> Outcome {
  opening = costs.map(it => Books { revenue: 1000, costs: it else 800 })
  ranges = costs.map(it => it.map(_ => target))
  settle(opening, ranges, sales.map(((seller, buyer, amount)) => Trade { seller, buyer, amount }))
}

// As in "2: 1>2 -30.00", where company 2 had the price that it pays to company 1 cut by 30.
fn steps(outcome: Outcome) -> Text {
  outcome.ledger.adjustments
    .map(it => "{it.company}: {it.trade.seller}>{it.trade.buyer} {it.change}")
    .join(", ")
}

test "nothing is adjusted when everyone is in range" {
  expect steps(settled([none, 940, 980], [(0, 1, 500), (1, 2, 500)])) == ""
}

test "an effect stops at a company that stays in range" {
  expect steps(settled([none, 940, 990], [(0, 1, 500), (1, 2, 500)])) == "2: 1>2 -30.00"
}

test "an effect travels up the chain" {
  // The middle company's revenue falls to 970, and 96% of that is 931.20.
  expect steps(settled([none, 960, 990], [(0, 1, 500), (1, 2, 500)]))
    == "2: 1>2 -30.00, 1: 0>1 -28.80"
}

test "an effect travels down the chain" {
  expect steps(settled([1008, 958, none], [(0, 1, 500), (1, 2, 500)]))
    == "0: 0>1 50.00, 1: 1>2 50.00"
}

test "an outlier that an effect brings into range isn't adjusted" {
  expect steps(settled([none, 930, 990], [(0, 1, 500), (1, 2, 500)])) == "2: 1>2 -30.00"
}

test "the main supply chain carries an adjustment, and not a small fee" {
  expect steps(settled([none, 940, 990], [(0, 2, 40), (0, 1, 500), (1, 2, 500)])) == "2: 1>2 -30.00"
}

test "a smaller trade is used if the largest would fall to zero" {
  expect steps(settled([none, 1104, none], [(0, 1, 100), (1, 2, 90)])) == "1: 1>2 150.00"
}

test "trades in a circle are adjusted once each" {
  expect steps(settled([none, 960, 990], [(0, 1, 500), (1, 2, 500), (2, 0, 400), (2, 1, 300)]))
    == "2: 1>2 -30.00, 1: 0>1 -28.80"
}

test "with no principal, a company that has room takes the difference" {
  outcome = settled([990, 945], [(0, 1, 500)])
  expect steps(outcome) == "0: 0>1 31.25" and outcome.conflicts == []
}

test "with no principal, an effect is passed on until someone has room" {
  outcome = settled([990, 960, 945], [(0, 1, 500), (1, 2, 500)])
  expect steps(outcome) == "0: 0>1 31.25, 1: 1>2 32.55" and outcome.conflicts == []
}

test "two targets that can't both be met are reported" {
  outcome = settled([960, 990], [(0, 1, 500)])
  expect steps(outcome) == "1: 0>1 -30.00"
  expect outcome.conflicts == [Conflict { company: 0, obstacle: :opposing_targets, partners: [1] }]
}

test "the larger company is left with a conflict, wherever it's listed" {
  opening = [Books { revenue: 1000, costs: 990 }, Books { revenue: 1100, costs: 1070 }]
  outcome =
    settle(opening, [some(target), some(target)], [Trade { seller: 1, buyer: 0, amount: 500 }])
  expect outcome.conflicts.map(it => it.company) == [1]
}

test "an outlier that can't adjust a price is reported" {
  expect settled([none, 1100, 900], [(0, 1, 140)]).conflicts == [
    Conflict { company: 1, obstacle: :no_workable_price, partners: [] },
    Conflict { company: 2, obstacle: :no_internal_sales, partners: [] },
  ]
}

test "an outlier that can't reach the principal uses a partner's room" {
  outcome = settled([none, 990, 945], [(0, 1, 10), (1, 2, 500)])
  expect steps(outcome) == "1: 1>2 31.25" and outcome.conflicts == []
}

test "parts of a group that don't trade with each other are settled apart" {
  outcome = settled([none, 990, 990, 945], [(0, 1, 500), (2, 3, 500)])
  expect steps(outcome) == "1: 0>1 -30.00, 2: 2>3 31.25" and outcome.conflicts == []
}

type Company = Size where it < 6
type NearRange = Amount where 920 <= it <= 1000
type Price = Amount where 0.01 <= it <= 100

test "a conflict is only reported if no partner could take the difference" (
  costs: [NearRange?; 6],
  sales: List<(Company, Company, Price)>,
) {
  trades = sales
    .filter(it => it.0 != it.1)
    .first_items(9)
    .map(it => (Size(it.0), Size(it.1), Amount(it.2)))
  Outcome { ledger, conflicts } = settled(costs.map(it => it.map(amount => Amount(amount))), trades)
  for it in ledger.adjustments {
    expect trades.has((it.trade.seller, it.trade.buyer, it.trade.amount))
  }

  for conflict in conflicts {
    for (seller, buyer, amount) in trades {
      trade = Trade { seller, buyer, amount }
      var tried = copy ledger
      if trade.has(conflict.company) and tried.adjust(conflict.company, trade) {
        expect tried.is_outlier(trade.partner_of(conflict.company))
        expect conflict.partners.has(trade.partner_of(conflict.company))
      }
    }
  }
}

// Each company trades with one before it, in either direction, at a price that's too high to run
// out.
test "a principal lets everyone who is connected to it end in range" (
  others: [(NearRange, Company, Bool); 5],
) {
  var costs: List<Amount?> = [none], sales = List<(Size, Size, Amount)>()
  for i, (cost, pick, sells) in others {
    costs.push(cost)
    sales.push(if sells { (i + 1, pick % (i + 1), 450) } else { (pick % (i + 1), i + 1, 450) })
  }

  expect settled(costs, sales).conflicts == []
}
