// Chooses which prices to adjust, and in what order.
//
// Companies are lined up outward from the principals, along the largest trades. They're then tested
// from the far end inward, and an outlier adjusts a trade with a company whose turn is still to
// come. So each is tested after the effects of those beyond it have arrived, and the work ends
// even if the trades go round in a circle.
import ./ledger { Ledger, Trade }
import ./money { Books }
import ./range { Range }

// Each company's trades, with the largest first.
type Network { trades: List<List<Trade>> }

fn Network.new(company_count: Size, trades: [Trade]) -> Network {
  var by_company = List.filled(company_count, List<Trade>())
  for trade in trades.sorted_by(it => -it.amount.units) {
    by_company[trade.seller].push(trade)
    by_company[trade.buyer].push(trade)
  }

  Network { trades: by_company }
}

// Lists `starts`, and then everyone whom trades connect to them. The next is always the one who has
// the largest trade with someone already listed, so a small fee doesn't carry a large adjustment
// when the main supply chain can.
fn Network.outward_from(self, starts: [Size]) -> List<Size> {
  var order = List<Size>(), is_listed = List.filled(@trades.size, false)
  var waiting = Heap.of(starts.map(start => (Int.min_value(), start)), (a, b) => a < b)
  while waiting.pop((a, b) => a < b) is some((_, company)) {
    if is_listed[company] { continue }
    is_listed[company] = true
    order.push(company)
    for trade in @trades[company] {
      partner = trade.partner_of(company)
      if not is_listed[partner] {
        waiting.push((-trade.amount.units, partner), (a, b) => a < b)
      }
    }
  }

  order
}

fn Network.adjust_inward(self, edit ledger: Ledger, order: [Size]) {
  claim ledger.opening == old ledger.opening and ledger.ranges == old ledger.ranges

  var has_had_turn = List.filled(@trades.size, false)
  for company in reverse order {
    has_had_turn[company] = true
    if not ledger.is_outlier(company) { continue }
    for trade in @trades[company] {
      if not has_had_turn[trade.partner_of(company)] and ledger.adjust(company, trade) { break }
    }
  }
}

pub fn settle(opening: [Books], ranges: [Range?], trades: [Trade]) -> Ledger {
  claim result.opening == opening and result.ranges == ranges

  var ledger = Ledger(opening, ranges)
  network = Network(opening.size, trades)
  principals = List.filled_by(opening.size, i => Size(i)).filter(it => ranges[it] is none)
  network.adjust_inward(edit ledger, network.outward_from(principals))
  ledger
}
