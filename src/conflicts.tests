// Worked examples of what a conflict says.
import ./ledger { Limits }
import ./money { Amount, Money }
import ./plan { principal, settled, steps, tested, trade }
import ./range { Range }

const narrow = Range { lower: 4, median: 4, upper: 4 }

test "two targets that can't both be met are reported" {
  outcome = settled([tested(960), tested(990)], [trade(0, 1, 500)])
  expect steps(outcome) == "1: 0>1 -30.00"
  expect outcome.conflicts == [Conflict { company: 0, obstacle: :opposing_targets, partners: [1] }]
}

test "an outlier that can't adjust a price is reported" {
  expect settled([principal, tested(1100), tested(900)], [trade(0, 1, 140)]).conflicts == [
    Conflict { company: 1, obstacle: :no_workable_price, partners: [] },
    Conflict { company: 2, obstacle: :no_internal_sales, partners: [] },
  ]
}

test "limits aren't blamed if all the trades together could reach the median within them" {
  // Company 1 needs 30 off its costs. Company 2 is behind it, and has no room for a share.
  trades = [trade(0, 1, 20, Limits { size: 20, lowest: 2, highest: 38 }), trade(2, 1, 15)]
  expect settled([principal, tested(990), tested(980)], trades, :pro_rata).conflicts
    == [Conflict { company: 1, obstacle: :no_workable_price, partners: [], limited: [0] }]
}

// The buyer's cut takes a price of 500 to its lowest, 470. The seller is then left out of range.
fn sellers_obstacle(costs: Amount) -> Obstacle {
  limited = trade(0, 1, 500, Limits { size: 500, lowest: 470, highest: 530 })
  outcome = settled([tested(costs, revenue: 1100, range: narrow), tested(990)], [limited])
  expect steps(outcome) == "1: 0>1 -30.00" and outcome.conflicts.size == 1
  outcome.conflicts[0].obstacle
}

test "a conflict judges a limited trade from the price that it has now" {
  // The seller would need prices of 530, 530.01 and 450.
  expect sellers_obstacle(1084.80) == :opposing_targets
  expect sellers_obstacle(1084.81) == :price_limits
  expect sellers_obstacle(1008) == :price_limits
}

test "a conflict doesn't offer a price that the partner's cut has used up" {
  // The buyer's cut leaves a price of 10. The seller needs 9.99 off it, or else 10.
  (costs, expected) = each(
    (Money(1027.21), Conflict { company: 0, obstacle: :opposing_targets, partners: [1] }),
    (Money(1027.20), Conflict { company: 0, obstacle: :no_workable_price, partners: [] }),
  )
  companies = [tested(costs, revenue: 1110, range: narrow), tested(990, range: narrow)]
  outcome = settled(companies, [trade(0, 1, 40)])
  expect steps(outcome) == "1: 0>1 -30.00" and outcome.conflicts == [expected]
}
