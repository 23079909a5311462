// Works out how an outlier shares one adjustment among several of its trades. Only
// `adjust_pro_rata` changes the ledger.
//
// A side is a company's sales, or else its purchases. A price's leeway is how far it may move.
import json { Json }
import ./ledger {
  Adjustment, Ledger, Trade, are_distinct, change_to_median, changes_each_price_once,
}
import ./money { Amount, Books, Money, max_amount }
import ./split { Part, move_small_shares, split }

pub type Allocation = largest | pro_rata
pub Allocation is Json

// What a side's prices are part of.
fn side_total(books: Books, is_seller: Bool) -> Amount {
  if is_seller { books.revenue } else { books.costs }
}

fn leeway_between(amount: Amount, lowest: Amount, highest: Amount, rises: Bool) -> Int {
  if rises { highest.units - amount.units } else { amount.units - lowest.units }
}

// How many cents the price can move, within its own limits and those on the partner's amounts.
fn leeway(ledger: Ledger, company: Size, trade: Trade, rises: Bool) -> Int {
  claim every cents in 1..=result {
    trade.may_change_by(if rises { cents } else { -cents })
  }

  if trade.is_fixed() { return 0 }
  (lowest, highest) = (trade.limits?.lowest else 0.01, trade.limits?.highest else max_amount)
  partners_total = side_total(ledger.books[trade.partner_of(company)], company != trade.seller)
  min(
    leeway_between(trade.amount, lowest, highest, rises),
    leeway_between(partners_total, 0, max_amount, rises),
  )
}

fn side_of(company: Size, trades: [Trade], is_seller: Bool) -> List<Trade> {
  trades.filter(it => (company == it.seller) == is_seller)
}

// The side that has the largest trade moves first.
fn sells_first(company: Size, trades: [Trade]) -> Bool {
  trades.max_by(it => it.size()) is some(largest) and largest.seller == company
}

// The books that these trades together would leave the company with, or none if they can't give it
// its median. The second side only moves if the first can move no further.
fn books_at_median(ledger: Ledger, company: Size, trades: [Trade]) -> Books? {
  claim if result is some(books) {
    ledger.ranges.get(company) is some(some(range)) and range.is_at_median(books)
  }

  range = try ledger.ranges[company]
  first = sells_first(company, trades)
  var books = ledger.books[company]
  for is_seller in [first, not first] {
    // With no such change, the side would have to rise by more than any amount.
    needed = change_to_median(range, books, is_seller)?.units else Int.max_value()
    rises = needed > 0
    most = min(
      side_of(company, trades, is_seller).sum(it => leeway(ledger, company, it, rises)),
      leeway_between(side_total(books, is_seller), 0, max_amount, rises),
    )
    change = Money.units(needed.clamp(-most, most))
    if is_seller { books.revenue += change } else { books.costs += change }
    if change.units == needed and range.is_at_median(books) { return books }
  }

  none
}

// Whether all the company's trades together could take it from where it is to its median, but for
// their limits.
pub fn is_stopped_by_limits(ledger: Ledger, company: Size, own: [Trade]) -> Bool {
  trades = own.map(it => ledger.repriced(it))
  books_at_median(ledger, company, trades) is none
    and books_at_median(ledger, company, trades.map(it => it.without_limits())) is not none
}

spec fn is_entry_for(it: Adjustment, ledger: Ledger, company: Size, side: [Trade]) -> Bool {
  it.company == company
    and ledger.books.get(company) == it.before
    and side.has(it.trade)
    and it.trade.may_change_by(it.change.units)
}

// The entries that share a change of `total` cents among a side's trades, the largest trade first.
fn entries_for_side(
  ledger: Ledger,
  company: Size,
  side: [Trade],
  total: Int,
  min_share: Amount,
) -> List<Adjustment> {
  claim result.sum(it => it.change.units) == total
  claim every it in result { is_entry_for(it, ledger, company, side) }
  claim every pair: (Size, Size) {
    result.count(it => it.trade.is_between(pair)) <= side.count(it => it.is_between(pair))
  }

  parts =
    side.map(it => Part { size: it.size().units, leeway: leeway(ledger, company, it, total > 0) })
  var cents = split(total.abs(), parts)
  move_small_shares(edit cents, parts, min_share.units)
  var entries = List<Adjustment>()
  for at, trade in side {
    invariant entries.sum(it => it.change.units)
      == if total > 0 { cents[..at].sum() } else { -cents[..at].sum() }
    invariant every it in entries { is_entry_for(it, ledger, company, side) }
    invariant every pair: (Size, Size) {
      entries.count(it => it.trade.is_between(pair)) <= side[..at].count(it => it.is_between(pair))
    }

    if cents[at] == 0 { continue }
    change = Money.units(if total > 0 { cents[at] } else { -cents[at] })
    entries.push(Adjustment { company, trade, change, before: ledger.books[company] })
  }

  entries.sort_by(it => -it.trade.size().units)
  entries
}

// The entries by which these trades together would give the company its median, or none if they
// can't. The trades are in the order that they were submitted, and aren't fixed.
pub fn proposed_entries(
  ledger: Ledger,
  company: Size,
  trades: [Trade],
  min_share: Amount,
) -> List<Adjustment>? {
  proved require are_distinct(trades) and every it in trades { it.has(company) }
  claim if result is some(entries) {
    ledger.are_shares(company, entries)
      and every it in entries { it.company == company and trades.has(it.trade) }
  }

  before = ledger.books[company]
  after = try books_at_median(ledger, company, trades)
  (rise_in_sales, rise_in_purchases) = (after.revenue - before.revenue, after.costs - before.costs)
  (sold, bought) = (side_of(company, trades, true), side_of(company, trades, false))
  sales = entries_for_side(ledger, company, sold, rise_in_sales.units, min_share)
  purchases = entries_for_side(ledger, company, bought, rise_in_purchases.units, min_share)

  proof sides_are_shares(ledger, company, trades, sales, purchases, after)
  if sells_first(company, trades) { sales + purchases } else { purchases + sales }
}

// Brings an outlier to its median by those entries. Returns false, and changes nothing, if there
// are none.
pub fn adjust_pro_rata(
  edit ledger: Ledger,
  company: Size,
  trades: [Trade],
  min_share: Amount = 0,
) -> Bool {
  proved require are_distinct(trades) and every it in trades { it.has(company) }
  claim ledger.follows(old ledger)
  claim if result { not ledger.is_out_of_range(company) } else { identical(ledger, old ledger) }
  claim every it in ledger.adjustments {
    (old ledger).adjustments.has(it) or (it.company == company and trades.has(it.trade))
  }

  claim every other, books in ledger.books {
    books == (old ledger).books[other] or any it in trades { it.has(other) }
  }

  entries = proposed_entries(ledger, company, trades, min_share) else return false
  ledger.adjust_together(company, entries)
}

// The rest only helps the proofs.
proof fn sides_are_shares(
  ledger: Ledger,
  company: Size,
  trades: [Trade],
  sales: [Adjustment],
  purchases: [Adjustment],
  after: Books,
) {
  require ledger.ranges.get(company) is some(some(range)) and range.is_at_median(after)
  require every it in sales {
    is_entry_for(it, ledger, company, trades) and it.trade.seller == company
  }

  require every it in purchases {
    is_entry_for(it, ledger, company, trades) and it.trade.buyer == company
  }

  require after.revenue.units
    == ledger.books[company].revenue.units + sales.sum(it => it.change.units)
  require after.costs.units
    == ledger.books[company].costs.units + purchases.sum(it => it.change.units)
  require every pair: (Size, Size) {
    sales.count(it => it.trade.is_between(pair)) + purchases.count(it => it.trade.is_between(pair))
      <= 1
  }

  claim ledger.are_shares(company, sales + purchases)
  claim ledger.are_shares(company, purchases + sales)

  prove sales.sum(it => it.added_revenue(company)) == sales.sum(it => it.change.units)
  prove sales.sum(it => it.added_costs(company)) == 0
  prove purchases.sum(it => it.added_revenue(company)) == 0
  prove purchases.sum(it => it.added_costs(company)) == purchases.sum(it => it.change.units)
  prove changes_each_price_once(sales + purchases) and changes_each_price_once(purchases + sales)
}
