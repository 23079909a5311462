// Works out how an outlier shares one adjustment among several of its trades.
//
// A side is a company's sales, or else its purchases.
import json { Json }
import ./ledger { Adjustment, Ledger, Trade, change_to_median }
import ./money { Amount, Books, Money, max_amount }
import ./split { Part, split }

pub type Allocation = largest | pro_rata
pub Allocation is Json

// What a side's prices are part of.
fn side_total(books: Books, is_seller: Bool) -> Amount {
  if is_seller { books.revenue } else { books.costs }
}

fn room_between(amount: Amount, lowest: Amount, highest: Amount, rises: Bool) -> Int {
  if rises { highest.units - amount.units } else { amount.units - lowest.units }
}

// How many cents the price can move, within its own limits and those on the partner's amounts.
fn room(ledger: Ledger, company: Size, trade: Trade, rises: Bool) -> Int {
  if trade.is_fixed() { return 0 }
  (lowest, highest) = (trade.limits?.lowest else 0.01, trade.limits?.highest else max_amount)
  partners_total = side_total(ledger.books[trade.partner_of(company)], company != trade.seller)
  min(
    room_between(trade.amount, lowest, highest, rises),
    room_between(partners_total, 0, max_amount, rises),
  )
}

fn side_of(company: Size, trades: [Trade], is_seller: Bool) -> List<Trade> {
  trades.filter(it => (company == it.seller) == is_seller)
}

// How far each side moves, in cents.
data Moves { sales_first: Bool, first: Int, second: Int }

// The side that has the largest trade moves first, and the other only if that can move no further.
// Returns none if they can't give the company its median together.
fn moves_to_median(ledger: Ledger, company: Size, trades: [Trade]) -> Moves? {
  range = try ledger.ranges[company]
  sales_first = company == (try trades.max_by(it => it.size())).seller
  var books = ledger.books[company], moved = [0, 0]
  for at, is_seller in [sales_first, not sales_first] {
    // With no such change, the side would have to rise by more than any amount.
    needed = change_to_median(range, books, is_seller)?.units else Int.max_value()
    rises = needed > 0
    most = min(
      side_of(company, trades, is_seller).sum(it => room(ledger, company, it, rises)),
      room_between(side_total(books, is_seller), 0, max_amount, rises),
    )
    moved[at] = needed.clamp(-most, most)
    if is_seller {
      books.revenue += Money.units(moved[at])
    } else {
      books.costs += Money.units(moved[at])
    }

    if moved[at] == needed and range.is_at_median(books) {
      return Moves { sales_first, first: moved[0], second: moved[1] }
    }
  }

  none
}

// Whether all the company's trades together could take it from where it is to its median, but for
// their limits.
pub fn is_stopped_by_limits(ledger: Ledger, company: Size, own: [Trade]) -> Bool {
  trades = own.map(it => ledger.repriced(it))
  moves_to_median(ledger, company, trades) is none
    and moves_to_median(ledger, company, trades.map(it => it.without_limits())) is not none
}

// Shares a side's move among its trades, and lists the largest trade first.
fn share_out(ledger: Ledger, company: Size, side: [Trade], move: Int) -> List<Adjustment> {
  parts = side.map(it => Part { size: it.size().units, room: room(ledger, company, it, move > 0) })
  cents = split(move.abs(), parts)
  entries = List.filled_by(side.size, at => Adjustment {
    company,
    trade: side[at],
    change: Money.units(if move > 0 { cents[at] } else { -cents[at] }),
    before: ledger.books[company],
  })

  entries.filter(it => it.change != 0).sorted_by(it => -it.trade.size().units)
}

// Brings an outlier to its median by these trades together, which are in the order that they were
// submitted, and aren't fixed. Returns false, and changes nothing, if they can't do that.
pub fn share(edit ledger: Ledger, company: Size, trades: [Trade]) -> Bool {
  Moves { sales_first, first, second } = moves_to_median(ledger, company, trades) else return false
  entries = share_out(ledger, company, side_of(company, trades, sales_first), first)
    + share_out(ledger, company, side_of(company, trades, not sales_first), second)
  ledger.adjust_together(company, entries)
}
