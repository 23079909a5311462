// Says why each company that a plan leaves out of range is there. It changes nothing.
//
// A partner may have moved a trade's price, so every trade is judged from the price that it has
// now. `own` is always one company's trades, including the fixed ones, in the order of their first
// sales.
part conflicts_claims

import json { Json }
import ./ledger { Ledger, Trade, trades_by_company }
import ./sharing { Allocation }

pub type Obstacle =
  | opposing_targets   // Its median would leave a partner out of range, or move one off its median.
  | no_workable_price  // No price above zero, on any one trade, gives it the median.
  | price_limits       // Only the limits on its sales and purchases keep it from the median.
  | no_internal_sales

pub Obstacle is Json

// A company that's left out of range. `partners` are those whose targets oppose its own, and
// `limited` are those with whom it has a limited sale.
pub data Conflict {
  company: Size,
  obstacle: Obstacle,
  partners: List<Size>,
  limited: List<Size> = [],
}

// The partner with the largest such trade comes first.
fn workable_partners(ledger: Ledger, company: Size, own: [Trade]) -> List<Size> {
  proved require every it in own { it.has(company) }
  claim are_workable_partners(result, ledger, company, own)

  by_size = own.sorted_by(it => -it.size().units)
  var partners = List<Size>()
  for at, trade in by_size {
    invariant are_workable_partners(partners, ledger, company, by_size[..at])

    if ledger.quote(company, ledger.repriced(trade)) is not none {
      partners.push_unique(trade.partner_of(company))
    }
  }

  partners
}

fn limited_partners(company: Size, own: [Trade]) -> List<Size> {
  proved require every it in own { it.has(company) }
  claim are_limited_partners(result, company, own)

  var partners = own.filter(it => it.limits is not none).map(it => it.partner_of(company))
  partners.sort()
  partners.dedup()
  partners
}

fn works_without_limits(ledger: Ledger, company: Size, trade: Trade) -> Bool {
  ledger.quote(company, ledger.repriced(trade).without_limits()) is not none
}

fn conflict_of(ledger: Ledger, company: Size, own: [Trade], allocation: Allocation) -> Conflict {
  require company < ledger.books.size
  proved require every it in own { it.has(company) }
  claim result.company == company and result.is_true_of(ledger, own, allocation)

  partners = workable_partners(ledger, company, own)
  obstacle: Obstacle = if own.is_empty() {
    :no_internal_sales
  } else if not partners.is_empty() {
    :opposing_targets
  } else if own.any(it => works_without_limits(ledger, company, it)) {
    :price_limits
  } else if allocation is :pro_rata and sharing.is_stopped_by_limits(ledger, company, own) {
    :price_limits
  } else {
    :no_workable_price
  }

  Conflict { company, obstacle, partners, limited: limited_partners(company, own) }
}

// Returns a conflict for each company that's out of range, in the companies' order.
pub fn explain(ledger: Ledger, trades: [Trade], allocation: Allocation) -> List<Conflict> {
  claim every company in 0..ledger.books.size {
    result.any(it => it.company == company) == ledger.is_out_of_range(company)
  }

  claim every it in result {
    it.company < ledger.books.size and it.is_true_of(ledger, trades, allocation)
  }

  var found = List<Conflict>()
  for company, own in trades_by_company(ledger.books.size, trades) {
    if not ledger.is_outlier(company) { continue }
    conflict = conflict_of(ledger, company, own, allocation)
    proof other_trades_are_irrelevant(conflict, ledger, own, trades, allocation)
    found.push(conflict)
  }

  found
}
