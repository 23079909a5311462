import ./ledger { Limits }
import ./money { Margin }
import ./range { Range }

const target = Range { lower: 2, median: 4, upper: 6 }
const principal = Books { revenue: 1000, costs: 800 }

fn buys(seller: Size, amount: Amount) -> Trade { Trade { seller, buyer: 0, amount } }

fn sells(buyer: Size, amount: Amount) -> Trade { Trade { seller: 0, buyer, amount } }

fn Trade.within(self, leeway: Amount) -> Trade {
  Trade {
    ..self,
    limits: Limits { size: @amount, lowest: @amount - leeway, highest: @amount + leeway },
  }
}

// Company 0 shares among these trades with two principals, the first of which has `partner`'s
// books.
fn shared(
  own: Books,
  trades: [Trade],
  partner: Books = principal,
  range: Range = target,
  min_share: Amount = 0,
) -> Text {
  var ledger = Ledger([own, partner, principal], [some(range), none, none])
  expect adjust_pro_rata(edit ledger, 0, trades, min_share) == (ledger.adjustments.size > 0)
  ledger.adjustments.map(it => "{it.trade.seller}>{it.trade.buyer} {it.change}").join(", ")
}

// It needs 30 off its costs, or 31.25 more revenue.
const low = Books { revenue: 1000, costs: 990 }

test "the side with the largest trade goes first, or else the one that was submitted first" {
  expect shared(low, [buys(1, 200), buys(2, 200), sells(1, 300)]) == "0>1 31.25"
  expect shared(low, [buys(1, 300), sells(1, 300)]) == "1>0 -30.00"
  expect shared(low, [sells(1, 300), buys(1, 300)]) == "0>1 31.25"
}

test "the other side does the rest, from the figures that the first leaves" {
  expect shared(low, [buys(1, 100), sells(1, 300).within(10)]) == "0>1 10.00, 1>0 -20.40"
  expect shared(Books { revenue: 1000, costs: 930 }, [buys(1, 300).within(6), sells(2, 100)])
    == "1>0 6.00, 0>2 -25.00"
}

test "a tie for a cent goes to the trade submitted first, and a share of zero has no entry" {
  narrow = Range { lower: 4, median: 4, upper: 4 }
  two_cents_short = Books { revenue: 1000, costs: 960.02 }
  expect shared(two_cents_short, [buys(1, 100), buys(2, 300)], range: narrow)
    == "2>0 -0.01, 1>0 -0.01"
  expect shared(two_cents_short, [buys(2, 300), buys(1, 100)], range: narrow) == "2>0 -0.02"
}

test "prices can fall to a cent, and nothing changes if that isn't enough" {
  expect shared(low, [buys(1, 20.01), buys(2, 10.01)]) == "1>0 -20.00, 2>0 -10.00"
  expect shared(low, [buys(1, 20), buys(2, 10.01)]) == ""
}

test "a share stops where the partner's amounts reach their limit" {
  full = Books { revenue: 1000, costs: max_amount - 5 }
  expect shared(low, [sells(1, 300), sells(2, 100)], full) == "0>1 5.00, 0>2 26.25"
}

test "a side stops where the company's own amounts reach their limit" {
  own = Books { revenue: max_amount - 4, costs: 9_900_000_000_000 }
  trades = [sells(1, 6_000_000_000_000), sells(2, 2_000_000_000_000), buys(1, 900_000_000_000)]
  expect shared(own, trades, Books { revenue: 900_000_000_000, costs: 6_000_000_000_000 })
    == "0>1 3.00, 0>2 1.00, 1>0 -300000000000.01"
}

test "purchases do the rest if a cent of sales steps over the median" {
  // Each cent of revenue is worth four of costs.
  range = Range { lower: -300, median: -300, upper: -300 }
  expect shared(Books { revenue: 100, costs: 440.01 }, [sells(1, 90), buys(2, 50)], range: range)
    == "0>1 10.00, 2>0 -0.01"
}

test "a small share doesn't move from one side to the other" {
  trades = [buys(1, 300).within(29), sells(1, 100), sells(2, 25)]
  expect shared(low, trades) == "1>0 -29.00, 0>1 0.83, 0>2 0.21"
  expect shared(low, trades, min_share: 5) == "1>0 -29.00, 0>1 1.04"
}

test "a small share goes to the largest trade by size, and not by price" {
  mostly_fixed = Trade { ..buys(1, 900), limits: Limits { size: 10, lowest: 890, highest: 910 } }
  expect shared(low, [mostly_fixed, buys(2, 290)], min_share: 2) == "2>0 -30.00"
}

test "a small share stays if the largest trade's price would fall to zero" {
  expect shared(low, [buys(1, 30.01), buys(2, 1)], min_share: 5) == "1>0 -30.00"
  expect shared(low, [buys(1, 30), buys(2, 1)], min_share: 5) == "1>0 -29.03, 2>0 -0.97"
}

test "a small share stays if the largest trade's partner would pass the limit on amounts" {
  full = Books { revenue: 1000, costs: max_amount - 31.24 }
  expect shared(low, [sells(1, 490), sells(2, 10)], full, min_share: 5) == "0>1 30.63, 0>2 0.62"
}

test "a company that's within its range shares nothing" {
  expect shared(Books { revenue: 1000, costs: 980 }, [buys(1, 300), buys(2, 100)]) == ""
}

test "whatever the median and the amounts, sharing reaches the median or changes nothing" (
  median: Margin,
  outside: [Books; 3],
  amounts: [Amount; 4],
  min_share: Amount,
) {
  prices = amounts.map(it => Money.units(it.units / 4 + 1))
  trades = [buys(1, prices[0]), sells(1, prices[1]), buys(2, prices[2]), sells(2, prices[3])]
  opening = List.filled_by(3, at => Books {
    revenue: max(outside[at].revenue, trades.filter(it => it.seller == at).sum(it => it.amount)),
    costs: max(outside[at].costs, trades.filter(it => it.buyer == at).sum(it => it.amount)),
  })

  range = Range { lower: median, median, upper: median }
  var ledger = Ledger(opening, [some(range), none, none])
  if adjust_pro_rata(edit ledger, 0, trades, min_share) {
    expect range.is_at_median(ledger.books[0])
  } else {
    expect ledger.books == opening
  }
}
