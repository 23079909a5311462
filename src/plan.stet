// Chooses which prices to adjust, and in what order, and says why a company is left out of range.
//
// Companies are lined up outward from the principals, along the largest trades. They're then tested
// from the far end inward, and an outlier adjusts a trade with a company whose turn is still to
// come. So each is tested after the effects of those beyond it have arrived, and the work ends
// even if the trades go round in a circle.
import json { Json }
import ./ledger { Ledger, Trade }
import ./money { Books }
import ./range { Range }

// Each company's trades, with the largest first.
type Network { trades: List<List<Trade>> }

fn Network.new(company_count: Size, trades: [Trade]) -> Network {
  var by_company = List.filled(company_count, List<Trade>())
  for trade in trades.sorted_by(it => -it.amount.units) {
    by_company[trade.seller].push(trade)
    by_company[trade.buyer].push(trade)
  }

  Network { trades: by_company }
}

// Lists `starts`, and then everyone whom trades connect to them. The next is always the one who has
// the largest trade with someone already listed, so a small fee doesn't carry a large adjustment
// when the main supply chain can.
fn Network.outward_from(self, starts: [Size]) -> List<Size> {
  var order = List<Size>(), is_listed = List.filled(@trades.size, false)
  var waiting = Heap.of(starts.map(start => (Int.min_value(), start)), (a, b) => a < b)
  while waiting.pop((a, b) => a < b) is some((_, company)) {
    if is_listed[company] { continue }
    is_listed[company] = true
    order.push(company)
    for trade in @trades[company] {
      partner = trade.partner_of(company)
      if not is_listed[partner] {
        waiting.push((-trade.amount.units, partner), (a, b) => a < b)
      }
    }
  }

  order
}

fn Network.adjust_inward(self, edit ledger: Ledger, order: [Size]) {
  claim ledger.opening == old ledger.opening and ledger.ranges == old ledger.ranges

  var has_had_turn = List.filled(@trades.size, false)
  for company in reverse order {
    has_had_turn[company] = true
    if not ledger.is_outlier(company) { continue }
    for trade in @trades[company] {
      if not has_had_turn[trade.partner_of(company)] and ledger.adjust(company, trade) { break }
    }
  }
}

// For connected companies that have no principal, so that one of them has to take what's left. Each
// is tried in that role, from the largest down. Returns the first order that leaves the fewest out
// of range.
fn Network.best_order(self, ledger: Ledger, members: [Size]) -> List<Size> {
  var best = List<Size>(), fewest = members.size + 1
  for last in members.sorted_by(it => (-ledger.opening[it].revenue.units, it)) {
    order = @outward_from([last])
    var trial = copy ledger
    @adjust_inward(edit trial, order)
    left_out = members.count(it => trial.is_outlier(it))
    if left_out < fewest { (best, fewest) = (order, left_out) }
    if left_out == 0 { break }
  }

  best
}

fn partner_has_room(ledger: Ledger, company: Size, trade: Trade) -> Bool {
  quote = ledger.quote(company, trade) else return false
  range = ledger.ranges[trade.partner_of(company)] else return true
  range.accepts(if company == trade.seller { quote.buyer } else { quote.seller })
}

// Lets the outliers that remain use any partner who would be in range afterward. That can give
// another outlier room, so it goes on until nothing changes.
fn Network.use_spare_room(self, edit ledger: Ledger) {
  claim ledger.opening == old ledger.opening and ledger.ranges == old ledger.ranges

  loop {
    made = ledger.adjustments.size
    for company, trades in @trades {
      if not ledger.is_outlier(company) { continue }
      for trade in trades {
        if partner_has_room(ledger, company, trade) and ledger.adjust(company, trade) { break }
      }
    }

    if ledger.adjustments.size == made { return }
  }
}

pub type Obstacle =
  | opposing_targets   // Its median would leave a partner out of range, or move one off its median.
  | no_workable_price  // No price above zero, on any one trade, gives it the median.
  | no_internal_sales

pub Obstacle is Json

// A company that's left out of range. `partners` are those whose targets oppose its own.
pub data Conflict { company: Size, obstacle: Obstacle, partners: List<Size> }

fn Network.conflict_of(self, ledger: Ledger, company: Size) -> Conflict {
  claim result.company == company

  var partners = List<Size>()
  for trade in @trades[company] {
    if ledger.quote(company, trade) is not none { partners.push_unique(trade.partner_of(company)) }
  }

  obstacle: Obstacle = if @trades[company].is_empty() {
    :no_internal_sales
  } else if partners.is_empty() {
    :no_workable_price
  } else {
    :opposing_targets
  }

  Conflict { company, obstacle, partners }
}

spec fn is_out_of_range(ledger: Ledger, company: Int) -> Bool {
  ledger.ranges[company] is some(range) and range.standing(ledger.books[company]) is not :within
}

fn Network.conflicts(self, ledger: Ledger) -> List<Conflict> {
  claim every company in 0..ledger.books.size {
    result.any(it => it.company == company) == is_out_of_range(ledger, company)
  }

  var conflicts = List<Conflict>()
  for company in 0..ledger.books.size {
    invariant every it in conflicts { it.company < company and is_out_of_range(ledger, it.company) }

    if ledger.is_outlier(company) { conflicts.push(@conflict_of(ledger, company)) }
  }

  conflicts
}

pub data Outcome { ledger: Ledger, conflicts: List<Conflict> }

pub fn settle(opening: [Books], ranges: [Range?], trades: [Trade]) -> Outcome {
  claim result.ledger.opening == opening and result.ledger.ranges == ranges
  claim every company in 0..opening.size {
    result.conflicts.any(it => it.company == company) == is_out_of_range(result.ledger, company)
  }

  var ledger = Ledger(opening, ranges)
  network = Network(opening.size, trades)
  companies = List.filled_by(opening.size, i => Size(i))
  near_principals = network.outward_from(companies.filter(it => ranges[it] is none))
  network.adjust_inward(edit ledger, near_principals)

  var done = Set.of(near_principals)
  for company in companies {
    if done.has(company) { continue }
    members = network.outward_from([company])
    order = network.best_order(ledger, members)
    network.adjust_inward(edit ledger, order)
    done.extend(members)
  }

  network.use_spare_room(edit ledger)
  Outcome { conflicts: network.conflicts(ledger), ledger }
}
