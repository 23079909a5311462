import ./ledger { Limits }
import ./money { Amount, Money }

const target = Range { lower: 2, median: 4, upper: 6 }

// Each company has a revenue of 1,000, so costs from 940 to 980 are in range. Those whose costs are
// none are principals.
fn settled(costs: [Amount?], sales: [(Size, Size, Amount)]) -> Outcome {
  opening = costs.map(it => Books { revenue: 1000, costs: it else 800 })
  ranges = costs.map(it => it.map(_ => target))
  settle(opening, ranges, sales.map(((seller, buyer, amount)) => Trade { seller, buyer, amount }))
}

// As in "2: 1>2 -30.00", where company 2 had the price that it pays to company 1 cut by 30.
fn steps(outcome: Outcome) -> Text {
  outcome.ledger.adjustments
    .map(it => "{it.company}: {it.trade.seller}>{it.trade.buyer} {it.change}")
    .join(", ")
}

test "nothing is adjusted when everyone is in range" {
  expect steps(settled([none, 940, 980], [(0, 1, 500), (1, 2, 500)])) == ""
}

test "an effect stops at a company that stays in range" {
  expect steps(settled([none, 940, 990], [(0, 1, 500), (1, 2, 500)])) == "2: 1>2 -30.00"
}

test "an effect travels up the chain" {
  // The middle company's revenue falls to 970, and 96% of that is 931.20.
  expect steps(settled([none, 960, 990], [(0, 1, 500), (1, 2, 500)]))
    == "2: 1>2 -30.00, 1: 0>1 -28.80"
}

test "an effect travels down the chain" {
  expect steps(settled([1008, 958, none], [(0, 1, 500), (1, 2, 500)]))
    == "0: 0>1 50.00, 1: 1>2 50.00"
}

test "an outlier that an effect brings into range isn't adjusted" {
  expect steps(settled([none, 930, 990], [(0, 1, 500), (1, 2, 500)])) == "2: 1>2 -30.00"
}

test "the main supply chain carries an adjustment, and not a small fee" {
  expect steps(settled([none, 940, 990], [(0, 2, 40), (0, 1, 500), (1, 2, 500)])) == "2: 1>2 -30.00"
}

test "a smaller trade is used if the largest would fall to zero" {
  expect steps(settled([none, 1104, none], [(0, 1, 100), (1, 2, 90)])) == "1: 1>2 150.00"
}

test "trades in a circle are adjusted once each" {
  expect steps(settled([none, 960, 990], [(0, 1, 500), (1, 2, 500), (2, 0, 400), (2, 1, 300)]))
    == "2: 1>2 -30.00, 1: 0>1 -28.80"
}

test "with no principal, a company that has room takes the difference" {
  outcome = settled([990, 945], [(0, 1, 500)])
  expect steps(outcome) == "0: 0>1 31.25" and outcome.conflicts == []
}

test "with no principal, an effect is passed on until someone has room" {
  outcome = settled([990, 960, 945], [(0, 1, 500), (1, 2, 500)])
  expect steps(outcome) == "0: 0>1 31.25, 1: 1>2 32.55" and outcome.conflicts == []
}

test "two targets that can't both be met are reported" {
  outcome = settled([960, 990], [(0, 1, 500)])
  expect steps(outcome) == "1: 0>1 -30.00"
  expect outcome.conflicts == [Conflict { company: 0, obstacle: :opposing_targets, partners: [1] }]
}

test "the larger company is left with a conflict, wherever it's listed" {
  opening = [Books { revenue: 1000, costs: 990 }, Books { revenue: 1100, costs: 1070 }]
  outcome =
    settle(opening, [some(target), some(target)], [Trade { seller: 1, buyer: 0, amount: 500 }])
  expect outcome.conflicts.map(it => it.company) == [1]
}

test "with no principal, a plan isn't passed over for conflicts that a partner's room clears" {
  // A higher price on the larger trade would take company 0 down to 1.875%.
  outcome = settled([950, 990], [(0, 1, 100), (1, 0, 400)])
  expect steps(outcome) == "1: 0>1 -30.00" and outcome.conflicts == []
}

test "an outlier that can't adjust a price is reported" {
  expect settled([none, 1100, 900], [(0, 1, 140)]).conflicts == [
    Conflict { company: 1, obstacle: :no_workable_price, partners: [] },
    Conflict { company: 2, obstacle: :no_internal_sales, partners: [] },
  ]
}

test "an outlier that can't reach the principal uses a partner's room" {
  outcome = settled([none, 990, 945], [(0, 1, 10), (1, 2, 500)])
  expect steps(outcome) == "1: 1>2 31.25" and outcome.conflicts == []
}

test "a company isn't pushed out of range if the outlier has another supplier with room" {
  // Company 1 only pays the principal 20, so it couldn't pass on a cut of 30.
  outcome = settled([none, 960, 990, 945], [(0, 1, 20), (1, 2, 500), (3, 2, 400)])
  expect steps(outcome) == "2: 3>2 -30.00" and outcome.conflicts == []
}

test "parts of a group that don't trade with each other are settled apart" {
  outcome = settled([none, 990, 990, 945], [(0, 1, 500), (2, 3, 500)])
  expect steps(outcome) == "1: 0>1 -30.00, 2: 2>3 31.25" and outcome.conflicts == []
}

test "a fixed trade doesn't connect a company to the principal" {
  // If it did, company 2 would be ahead of its supplier, and have nobody to pass its cut to.
  opening = [Money(800), 960, 990].map(costs => Books { revenue: 1000, costs })
  fixed = Limits { size: 0, lowest: 600, highest: 600 }
  outcome = settle(
    opening,
    [none, some(target), some(target)],
    [
      Trade { seller: 0, buyer: 2, amount: 600, limits: fixed },
      Trade { seller: 1, buyer: 2, amount: 300 },
      Trade { seller: 0, buyer: 1, amount: 200 },
    ],
  )
  expect steps(outcome) == "2: 1>2 -30.00, 1: 0>1 -28.80" and outcome.conflicts == []
}

// The buyer's cut takes a price of 500 to its lowest, 470. The seller is then left out of range.
fn sellers_obstacle(costs: Amount) -> Obstacle {
  opening = [Books { revenue: 1100, costs }, Books { revenue: 1000, costs: 990 }]
  narrow = Range { lower: 4, median: 4, upper: 4 }
  limits = Limits { size: 500, lowest: 470, highest: 530 }
  trade = Trade { seller: 0, buyer: 1, amount: 500, limits }
  outcome = settle(opening, [some(narrow), some(target)], [trade])
  expect steps(outcome) == "1: 0>1 -30.00" and outcome.conflicts.size == 1
  outcome.conflicts[0].obstacle
}

test "limits aren't blamed if all the trades together could reach the median within them" {
  // Company 1 needs 30 off its costs. Company 2 is behind it, and has no room for a share.
  opening = [Money(800), 990, 980].map(costs => Books { revenue: 1000, costs })
  limits = Limits { size: 20, lowest: 2, highest: 38 }
  trades = [
    Trade { seller: 0, buyer: 1, amount: 20, limits },
    Trade { seller: 2, buyer: 1, amount: 15 },
  ]
  expect settle(opening, [none, some(target), some(target)], trades, :pro_rata).conflicts
    == [Conflict { company: 1, obstacle: :no_workable_price, partners: [], limited: [0] }]
}

// Company 1 needs 30 off its costs, and no one price may fall that far, or rise. Companies 2 and 3
// are behind it, and company 3's share would be 3.
fn steps_with_minor_supplier(costs: Amount, min_share: Amount = 0) -> Text {
  opening = [Money(800), 990, 945, costs].map(it => Books { revenue: 1000, costs: it })
  trades = [(0, 25), (2, 20), (3, 5)].map(((seller, amount)) => {
    price: Amount = Money(amount)
    limits = Limits { size: price, lowest: 0.01, highest: price }
    Trade { seller, buyer: 1, amount: price, limits }
  })

  ranges = [none, some(target), some(target), some(target)]
  steps(settle(opening, ranges, trades, :pro_rata, min_share))
}

test "every partner that would take a share needs room, and no smaller set of them is tried" {
  expect steps_with_minor_supplier(960) == "1: 0>1 -15.00, 1: 2>1 -12.00, 1: 3>1 -3.00"
  expect steps_with_minor_supplier(980) == ""
}

test "a partner whose small share has moved needs no room, and may even be out of range" {
  expect steps_with_minor_supplier(each(Money(980), 1100), min_share: 5)
    == "1: 0>1 -18.00, 1: 2>1 -12.00"
}

test "a conflict judges a limited trade from the price that it has now" {
  // The seller would need prices of 530, 530.01 and 450.
  expect sellers_obstacle(1084.80) == :opposing_targets
  expect sellers_obstacle(1084.81) == :price_limits
  expect sellers_obstacle(1008) == :price_limits
}

test "a conflict doesn't offer a price that the partner's cut has used up" {
  // The buyer's cut leaves a price of 10. The seller needs 9.99 off it, or else 10.
  (costs, expected) = each(
    (Money(1027.21), Conflict { company: 0, obstacle: :opposing_targets, partners: [1] }),
    (Money(1027.20), Conflict { company: 0, obstacle: :no_workable_price, partners: [] }),
  )
  opening = [Books { revenue: 1110, costs }, Books { revenue: 1000, costs: 990 }]
  narrow = Range { lower: 4, median: 4, upper: 4 }
  outcome =
    settle(opening, [some(narrow), some(narrow)], [Trade { seller: 0, buyer: 1, amount: 40 }])
  expect steps(outcome) == "1: 0>1 -30.00" and outcome.conflicts == [expected]
}

type Company = Size where it < 6
type NearRange = Amount where 920 <= it <= 1000
type Price = Amount where 0.01 <= it <= 100

test "a conflict is only reported if no partner could take the difference" (
  costs: [NearRange?; 6],
  sales: List<(Company, Company, Price)>,
) {
  trades = sales
    .filter(it => it.0 != it.1)
    .first_items(9)
    .map(it => (Size(it.0), Size(it.1), Amount(it.2)))
  Outcome { ledger, conflicts } = settled(costs.map(it => it.map(amount => Amount(amount))), trades)
  for it in ledger.adjustments {
    expect trades.has((it.trade.seller, it.trade.buyer, it.trade.amount))
  }

  for conflict in conflicts {
    for (seller, buyer, amount) in trades {
      trade = Trade { seller, buyer, amount }
      var tried = copy ledger
      if trade.has(conflict.company) and tried.adjust(conflict.company, trade) {
        expect tried.is_outlier(trade.partner_of(conflict.company))
        expect conflict.partners.has(trade.partner_of(conflict.company))
      }
    }
  }
}

// Each company trades with one before it, in either direction, at a price that's too high to run
// out.
test "a principal lets everyone who is connected to it end in range" (
  others: [(NearRange, Company, Bool); 5],
) {
  var costs: List<Amount?> = [none], sales = List<(Size, Size, Amount)>()
  for i, (cost, pick, sells) in others {
    costs.push(cost)
    sales.push(if sells { (i + 1, pick % (i + 1), 450) } else { (pick % (i + 1), i + 1, 450) })
  }

  expect settled(costs, sales).conflicts == []
}
