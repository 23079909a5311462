// Worked examples of the plan. src/plan_drawn.tests has the tests on drawn groups.
import ./ledger { Limits }
import ./money { Money }

const target = Range { lower: 2, median: 4, upper: 6 }

pub data Company { books: Books, range: Range? }

pub const principal = Company { books: Books { revenue: 1000, costs: 800 }, range: none }

// With the usual revenue and range, costs from 940 to 980 are in range.
pub fn tested(costs: Amount, revenue: Amount = 1000, range: Range = target) -> Company {
  Company { books: Books { revenue, costs }, range }
}

pub fn trade(seller: Size, buyer: Size, amount: Amount, limits: Limits? = none) -> Trade {
  Trade { seller, buyer, amount, limits }
}

pub fn settled(
  companies: [Company],
  trades: [Trade],
  allocation: Allocation = :largest,
  min_share: Amount = 0,
) -> Outcome {
  settle(
    companies.map(it => it.books),
    companies.map(it => it.range),
    trades,
    allocation,
    min_share,
  )
}

// As in "2: 1>2 -30.00", where company 2 had the price that it pays to company 1 cut by 30.
pub fn steps(outcome: Outcome) -> Text {
  outcome.ledger.adjustments
    .map(it => "{it.company}: {it.trade.seller}>{it.trade.buyer} {it.change}")
    .join(", ")
}

const chain: List<Trade> = [trade(0, 1, 500), trade(1, 2, 500)]

test "nothing is adjusted when everyone is in range" {
  expect steps(settled([principal, tested(940), tested(980)], chain)) == ""
}

test "an effect stops at a company that stays in range" {
  expect steps(settled([principal, tested(940), tested(990)], chain)) == "2: 1>2 -30.00"
}

test "an effect travels up the chain" {
  // The middle company's revenue falls to 970, and 96% of that is 931.20.
  expect steps(settled([principal, tested(960), tested(990)], chain))
    == "2: 1>2 -30.00, 1: 0>1 -28.80"
}

test "an effect travels down the chain" {
  outcome = settled([tested(1008), tested(958), principal], chain)
  expect steps(outcome) == "0: 0>1 50.00, 1: 1>2 50.00"
}

test "an outlier that an effect brings into range isn't adjusted" {
  expect steps(settled([principal, tested(930), tested(990)], chain)) == "2: 1>2 -30.00"
}

test "the main supply chain carries an adjustment, and not a small fee" {
  outcome = settled(
    [principal, tested(940), tested(990)],
    [trade(0, 2, 40), trade(0, 1, 500), trade(1, 2, 500)],
  )
  expect steps(outcome) == "2: 1>2 -30.00"
}

test "a smaller trade is used if the largest would fall to zero" {
  expect steps(settled([principal, tested(1104), principal], [trade(0, 1, 100), trade(1, 2, 90)]))
    == "1: 1>2 150.00"
}

test "trades in a circle are adjusted once each" {
  outcome = settled(
    [principal, tested(960), tested(990)],
    [trade(0, 1, 500), trade(1, 2, 500), trade(2, 0, 400), trade(2, 1, 300)],
  )
  expect steps(outcome) == "2: 1>2 -30.00, 1: 0>1 -28.80"
}

test "with no principal, a company that has room takes the difference" {
  outcome = settled([tested(990), tested(945)], [trade(0, 1, 500)])
  expect steps(outcome) == "0: 0>1 31.25" and outcome.conflicts == []
}

test "with no principal, an effect is passed on until someone has room" {
  outcome = settled([tested(990), tested(960), tested(945)], chain)
  expect steps(outcome) == "0: 0>1 31.25, 1: 1>2 32.55" and outcome.conflicts == []
}

test "the larger company is left with a conflict, wherever it's listed" {
  outcome = settled([tested(990), tested(1070, revenue: 1100)], [trade(1, 0, 500)])
  expect outcome.conflicts.map(it => it.company) == [1]
}

test "with no principal, a plan isn't passed over for conflicts that a partner's room clears" {
  // A higher price on the larger trade would take company 0 down to 1.875%.
  outcome = settled([tested(950), tested(990)], [trade(0, 1, 100), trade(1, 0, 400)])
  expect steps(outcome) == "1: 0>1 -30.00" and outcome.conflicts == []
}

test "an outlier that can't reach the principal uses a partner's room" {
  outcome = settled([principal, tested(990), tested(945)], [trade(0, 1, 10), trade(1, 2, 500)])
  expect steps(outcome) == "1: 1>2 31.25" and outcome.conflicts == []
}

test "a company isn't pushed out of range if the outlier has another supplier with room" {
  // Company 1 only pays the principal 20, so it couldn't pass on a cut of 30.
  outcome = settled(
    [principal, tested(960), tested(990), tested(945)],
    [trade(0, 1, 20), trade(1, 2, 500), trade(3, 2, 400)],
  )
  expect steps(outcome) == "2: 3>2 -30.00" and outcome.conflicts == []
}

test "parts of a group that don't trade with each other are settled apart" {
  outcome = settled(
    [principal, tested(990), tested(990), tested(945)],
    [trade(0, 1, 500), trade(2, 3, 500)],
  )
  expect steps(outcome) == "1: 0>1 -30.00, 2: 2>3 31.25" and outcome.conflicts == []
}

test "a fixed trade doesn't connect a company to the principal" {
  // If it did, company 2 would be ahead of its supplier, and have nobody to pass its cut to.
  fixed = trade(0, 2, 600, Limits { size: 0, lowest: 600, highest: 600 })
  outcome =
    settled([principal, tested(960), tested(990)], [fixed, trade(1, 2, 300), trade(0, 1, 200)])
  expect steps(outcome) == "2: 1>2 -30.00, 1: 0>1 -28.80" and outcome.conflicts == []
}

// Company 1 needs 30 off its costs, and no one price may fall that far, or rise. Companies 2 and 3
// are behind it, and company 3's share would be 3.
fn steps_with_minor_supplier(costs: Amount, min_share: Amount = 0) -> Text {
  trades = [(0, 25), (2, 20), (3, 5)].map(((seller, amount)) => {
    price: Amount = Money(amount)
    trade(seller, 1, price, Limits { size: price, lowest: 0.01, highest: price })
  })

  steps(settled([principal, tested(990), tested(945), tested(costs)], trades, :pro_rata, min_share))
}

test "every partner that would take a share needs room, and no smaller set of them is tried" {
  expect steps_with_minor_supplier(960) == "1: 0>1 -15.00, 1: 2>1 -12.00, 1: 3>1 -3.00"
  expect steps_with_minor_supplier(980) == ""
}

test "a partner whose small share has moved needs no room, and may even be out of range" {
  expect steps_with_minor_supplier(each(Money(980), 1100), min_share: 5)
    == "1: 0>1 -18.00, 1: 2>1 -12.00"
}
