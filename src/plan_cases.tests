// Draws small groups from a seed, for the tests in src/plan_drawn.tests.
import random
import ./ledger { Limits, Trade }
import ./money { Amount, Books, Money, Percent }
import ./plan { Outcome, settle }
import ./range { Range }
import ./sharing { Allocation }

// What `plan.settle` is given.
pub data Case {
  opening: List<Books>,
  ranges: List<Range?>,
  trades: List<Trade>,
  allocation: Allocation = :largest,
  min_share: Amount = 0,
}

pub fn Case.settled(self) -> Outcome { settle(@opening, @ranges, @trades, @allocation, @min_share) }

// Every company has its own size and range. Sales come in a few sizes, so that some of them tie.
pub fn draw_case(seed: u64) -> Case {
  var rng = random.new(seed), case = Case { opening: [], ranges: [], trades: [] }
  count = 2 + rng.below(6)
  for _ in 0..rng.below(2 * count) {
    (seller, buyer) = (rng.below(count), rng.below(count))
    if seller == buyer or case.trades.any(it => it.seller == seller and it.buyer == buyer) {
      continue
    }

    case.trades.push(Trade { seller, buyer, amount: Money([5, 40, 150, 150][rng.below(4)]) })
  }

  for _ in 0..count {
    lower = rng.below(150_000) - 30_000
    median = lower + rng.below(40_000)
    range = Range {
      lower: Percent.units(lower),
      median: Percent.units(median),
      upper: Percent.units(median + rng.below(40_000)),
    }

    revenue = [120_000, 120_000, 150_001, 999_999][rng.below(4)]
    margin = median + rng.below(120_000) - 60_000
    costs = revenue - revenue * margin / 1_000_000
    case.opening.push(Books { revenue: Money.units(revenue), costs: Money.units(costs) })
    case.ranges.push(if rng.below(6) == 0 { none } else { range })
  }

  case
}

// Three in four of these have limits.
pub fn draw_pro_rata_case(seed: u64) -> Case {
  case = Case { ..draw_case(seed), allocation: :pro_rata }
  if seed % 4 == 0 { case } else { with_drawn_limits(case, seed) }
}

// Each company trades with many others, so that several partners often have room between them.
pub fn draw_dense_case(seed: u64, min_share: Amount) -> Case {
  var rng = random.new(seed + 1)
  var case = Case { ..draw_case(seed), allocation: :pro_rata, min_share }
  for seller in 0..case.opening.size {
    for buyer in 0..case.opening.size {
      is_new = seller != buyer and case.trades.all(it => it.seller != seller or it.buyer != buyer)
      if is_new and rng.below(3) == 0 {
        case.trades.push(Trade { seller, buyer, amount: Money(10 + rng.below(30)) })
      }
    }
  }

  if seed % 2 == 0 { case } else { with_drawn_limits(case, seed) }
}

// Limits most of the trades, some of which are then wholly or partly fixed.
pub fn with_drawn_limits(take case: Case, seed: u64) -> Case {
  var rng = random.new(~seed)
  for edit trade in case.trades {
    if rng.below(3) == 0 { continue }
    size = [0, trade.amount.units / 3, trade.amount.units, trade.amount.units][rng.below(4)]
    leeway = size * [10, 50, 100, 1000][rng.below(4)] / 100
    highest: Amount = Money.units(trade.amount.units + leeway)
    trade.limits = Limits {
      size: Money.units(size),
      lowest: Money.units(max(trade.amount.units - min(leeway, size), 1)),
      highest: if size > 0 and leeway == size { none } else { highest },
    }
  }

  case
}

// A case in which company 0 is the only one that may be out of range.
pub fn with_one_outlier(take case: Case, seed: u64) -> Case {
  var rng = random.new(seed)
  for company in 1..case.opening.size {
    range = case.ranges[company] else continue
    margin = range.lower.units + 10 + rng.below(max(range.upper.units - range.lower.units - 20, 1))
    revenue = case.opening[company].revenue.units
    case.opening[company].costs = Money.units(revenue - revenue * margin / 1_000_000)
  }

  case
}
