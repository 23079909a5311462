// Chooses which prices to adjust, and in what order, and says why a company is left out of range.
//
// Companies are lined up outward from the principals, along the largest trades. They're then tested
// from the far end inward, and an outlier adjusts a trade with a company whose turn is still to
// come. So each is tested after the effects of those beyond it have arrived, and the work ends
// even if the trades go round in a circle.
import json { Json }
import ./ledger { Ledger, Trade }
import ./money { Books }
import ./range { Range }

// Each company's trades, with the largest first.
type Network { trades: List<List<Trade>>, all: ProofOnly<List<Trade>> }
  claim every company, own in @trades {
    every it in own { it.has(company) and @all.has(it) }
  }
  claim every it in @all {
    it.seller < @trades.size
      and it.buyer < @trades.size
      and @trades[it.seller].has(it)
      and @trades[it.buyer].has(it)
  }

fn Network.new(company_count: Size, trades: [Trade]) -> Network {
  claim result.trades.size == company_count and result.all == trades

  var by_company = List.filled(company_count, List<Trade>())
  for trade in trades.sorted_by(it => -it.amount.units) {
    by_company[trade.seller].push(trade)
    by_company[trade.buyer].push(trade)
  }

  Network { trades: by_company, all: proof_only(trades) }
}

// Lists `starts`, and then everyone whom trades connect to them. The next is always the one who has
// the largest trade with someone already listed, so a small fee doesn't carry a large adjustment
// when the main supply chain can.
fn Network.outward_from(self, starts: [Size]) -> List<Size> {
  var order = List<Size>(), is_listed = List.filled(@trades.size, false)
  var waiting = Heap.of(starts.map(start => (Int.min_value(), start)), (a, b) => a < b)
  while waiting.pop((a, b) => a < b) is some((_, company)) {
    if is_listed[company] { continue }
    is_listed[company] = true
    order.push(company)
    for trade in @trades[company] {
      partner = trade.partner_of(company)
      if not is_listed[partner] {
        waiting.push((-trade.amount.units, partner), (a, b) => a < b)
      }
    }
  }

  order
}

fn Network.adjust_inward(self, edit ledger: Ledger, order: [Size]) {
  claim ledger.opening == old ledger.opening and ledger.ranges == old ledger.ranges
  claim if adjusts_only(old ledger, @all) { adjusts_only(ledger, @all) }

  var has_had_turn = List.filled(@trades.size, false)
  for company in reverse order {
    has_had_turn[company] = true
    if not ledger.is_outlier(company) { continue }
    for trade in @trades[company] {
      if not has_had_turn[trade.partner_of(company)] and ledger.adjust(company, trade) { break }
    }
  }
}

// For connected companies that have no principal, so that one of them has to take what's left. Each
// is tried in that role, from the largest down. Returns the first order that leaves the fewest out
// of range.
fn Network.best_order(self, ledger: Ledger, members: [Size]) -> List<Size> {
  var best = List<Size>(), fewest = members.size + 1
  for last in members.sorted_by(it => (-ledger.opening[it].revenue.units, it)) {
    order = @outward_from([last])
    var trial = copy ledger
    @adjust_inward(edit trial, order)
    left_out = members.count(it => trial.is_outlier(it))
    if left_out < fewest { (best, fewest) = (order, left_out) }
    if left_out == 0 { break }
  }

  best
}

fn partner_has_room(ledger: Ledger, company: Size, trade: Trade) -> Bool {
  require trade.has(company)
  claim result
    == (ledger.has_workable_price(company, trade)
      and not would_leave_partner_out(ledger, company, trade))

  quote = ledger.quote(company, trade) else return false
  range = ledger.ranges[trade.partner_of(company)] else return true
  range.accepts(if company == trade.seller { quote.buyer } else { quote.seller })
}

// Lets the outliers that remain use any partner who would be in range afterward. That can give
// another outlier room, so it goes on until nothing changes.
fn Network.use_spare_room(self, edit ledger: Ledger) {
  claim ledger.opening == old ledger.opening and ledger.ranges == old ledger.ranges
  claim if adjusts_only(old ledger, @all) { adjusts_only(ledger, @all) }
  claim every company, own in @trades {
    every it in own { is_blocked(ledger, company, it) }
  }

  loop {
    made = ledger.adjustments.size
    for company, trades in @trades {
      invariant ledger.adjustments.size >= made
      invariant if ledger.adjustments.size == made {
        every done in 0..company {
          every it in @trades[done] { is_blocked(ledger, done, it) }
        }
      }

      if not ledger.is_outlier(company) { continue }
      spec before = ledger
      for at, trade in trades {
        invariant identical(ledger, before)
        invariant every it in trades[..at] { is_blocked(ledger, company, it) }

        if partner_has_room(ledger, company, trade) and ledger.adjust(company, trade) { break }
      }
    }

    if ledger.adjustments.size == made { return }
  }
}

pub type Obstacle =
  | opposing_targets   // Its median would leave a partner out of range, or move one off its median.
  | no_workable_price  // No price above zero, on any one trade, gives it the median.
  | no_internal_sales

pub Obstacle is Json

// A company that's left out of range. `partners` are those whose targets oppose its own.
pub data Conflict { company: Size, obstacle: Obstacle, partners: List<Size> }

fn Network.conflict_of(self, ledger: Ledger, company: Size) -> Conflict {
  claim result.company == company and result.is_true_of(ledger, @all)

  var partners = List<Size>()
  for at, trade in @trades[company] {
    invariant every it in @trades[company][..at] {
      if ledger.has_workable_price(company, it) { partners.has(it.partner_of(company)) }
    }

    invariant every partner in partners {
      any it in @trades[company] {
        it.partner_of(company) == partner and ledger.has_workable_price(company, it)
      }
    }

    if ledger.quote(company, trade) is not none { partners.push_unique(trade.partner_of(company)) }
  }

  obstacle: Obstacle = if @trades[company].is_empty() {
    :no_internal_sales
  } else if partners.is_empty() {
    :no_workable_price
  } else {
    :opposing_targets
  }

  Conflict { company, obstacle, partners }
}

fn Network.conflicts(self, ledger: Ledger) -> List<Conflict> {
  claim every company in 0..ledger.books.size {
    result.any(it => it.company == company) == ledger.is_out_of_range(company)
  }

  claim every it in result {
    it.company < ledger.books.size and it.is_true_of(ledger, @all)
  }

  var conflicts = List<Conflict>()
  for company in 0..ledger.books.size {
    invariant every it in conflicts { it.company < company and ledger.is_out_of_range(it.company) }

    if ledger.is_outlier(company) { conflicts.push(@conflict_of(ledger, company)) }
  }

  conflicts
}

pub data Outcome { ledger: Ledger, conflicts: List<Conflict> }

pub fn settle(opening: [Books], ranges: [Range?], trades: [Trade]) -> Outcome {
  claim result.ledger.opening == opening and result.ledger.ranges == ranges
  claim result.settles(trades)

  var ledger = Ledger(opening, ranges)
  network = Network(opening.size, trades)
  companies = List.filled_by(opening.size, i => Size(i))
  near_principals = network.outward_from(companies.filter(it => ranges[it] is none))
  network.adjust_inward(edit ledger, near_principals)

  var done = Set.of(near_principals)
  for company in companies {
    if done.has(company) { continue }
    members = network.outward_from([company])
    order = network.best_order(ledger, members)
    network.adjust_inward(edit ledger, order)
    done.extend(members)
  }

  network.use_spare_room(edit ledger)
  Outcome { conflicts: network.conflicts(ledger), ledger }
}

// The rest is what the claims mean. The claims on Ledger hold too.
pub spec fn Outcome.settles(self, trades: [Trade]) -> Bool {
  adjusts_only(@ledger, trades)
    and every company in 0..@ledger.books.size {
      @conflicts.any(it => it.company == company) == @ledger.is_out_of_range(company)
    }
    and every it in @conflicts {
      it.company < @ledger.books.size and it.is_true_of(@ledger, trades)
    }
    and every it in trades {
      is_blocked(@ledger, it.seller, it) and is_blocked(@ledger, it.buyer, it)
    }
}

spec fn adjusts_only(ledger: Ledger, trades: [Trade]) -> Bool {
  every it in ledger.adjustments { trades.has(it.trade) }
}

// The partners are those with whom there's a workable price, and the obstacle follows from that.
spec fn Conflict.is_true_of(self, ledger: Ledger, trades: [Trade]) -> Bool {
  every it in trades {
    if it.has(@company) and ledger.has_workable_price(@company, it) {
      @partners.has(it.partner_of(@company))
    }
  }
    and every partner in @partners {
      any it in trades {
        it.has(@company)
          and it.partner_of(@company) == partner
          and ledger.has_workable_price(@company, it)
      }
    }
    and (@obstacle is :no_internal_sales) == (every it in trades { not it.has(@company) })
    and (@obstacle is :opposing_targets) == (@partners.size > 0)
}

spec fn would_leave_partner_out(ledger: Ledger, company: Size, trade: Trade) -> Bool {
  trade.has(company)
    and ledger.has_workable_price(company, trade)
    and ledger.quote(company, trade) is some(quote)
    and ledger.ranges.get(trade.partner_of(company)) is some(some(range))
    and range.standing(if company == trade.seller { quote.buyer } else { quote.seller })
      is not :within
}

// If the company is out of range, there's a reason why this trade can't bring it to its median.
spec fn is_blocked(ledger: Ledger, company: Size, trade: Trade) -> Bool {
  if ledger.is_out_of_range(company) and ledger.has_workable_price(company, trade) {
    ledger.has_triggered(trade.partner_of(company))
      or would_leave_partner_out(ledger, company, trade)
  }
}
