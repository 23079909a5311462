// What the claims in src/report.stet mean, and the lemmas that their proofs use. None of it runs.
part of report

spec fn Report.has_own_benchmarks(self, state: State, group: Group) -> Bool {
  @companies.size == group.companies.size
    and every at, company in group.companies {
      is_target_for(company, @companies[at].target, group.year, state, @searches)
    }
    and every it in @searches { it.is_true_of(state) }
}

spec fn is_id_of(id: Str, company: Int, group: Group) -> Bool {
  group.companies.get(company) is some(it) and it.id == id
}

spec fn Figures.shows(self, books: Books, range: Range?) -> Bool {
  @revenue == books.revenue
    and @costs == books.costs
    and @profit.units == books.revenue.units - books.costs.units
    and @margin == books.margin()
    and match range {
      some(it) => @standing == it.standing(books)
      none => @standing is none
    }
}

spec fn PriceChange.shows(self, ledger: Ledger, at: Int, group: Group) -> Bool {
  it = ledger.adjustments.get(at) else return false
  causes = ledger.adjustments[..at]
    .filter(earlier => earlier.trade.has(it.company) and earlier.company != it.company)
    .map(earlier => earlier.company)
    .deduped()
  is_id_of(@triggered_by, it.company, group)
    and @margin_when_tested == it.before.margin()
    and @follows.size == causes.size
    and every i, cause in causes { is_id_of(@follows[i], cause, group) }
    and is_id_of(@seller, it.trade.seller, group)
    and is_id_of(@buyer, it.trade.buyer, group)
    and @price_before == it.trade.amount
    and @change == it.change
    and @price_after.units == it.trade.amount.units + it.change.units
    and @lowest_price == it.trade.limits?.lowest
    and @highest_price == it.trade.limits?.highest
}

spec fn ConflictResult.shows(self, conflict: Conflict, group: Group) -> Bool {
  is_id_of(@company, conflict.company, group)
    and @obstacle == conflict.obstacle
    and @partners.size == conflict.partners.size
    and every i, partner in conflict.partners { is_id_of(@partners[i], partner, group) }
    and match @limited {
      some(ids) => ids.size == conflict.limited.size > 0
        and every i, partner in conflict.limited { is_id_of(ids[i], partner, group) }
      none => conflict.limited.size == 0
    }
}

// The ledger opens with the submitted accounts, and the report has all that's in it.
spec fn Report.shows(self, outcome: Outcome, group: Group) -> Bool {
  Outcome { ledger, conflicts } = outcome
  @companies.size == group.companies.size == ledger.books.size
    and every at, it in @companies {
      it.id == group.companies[at].id
        and it.country == group.companies[at].country
        and ledger.opening[at].revenue == group.companies[at].revenue
        and ledger.opening[at].costs == group.companies[at].costs
        and ledger.ranges[at] == it.target?.range
        and it.before.shows(ledger.opening[at], ledger.ranges[at])
        and it.after.shows(ledger.books[at], ledger.ranges[at])
    }
    and @adjustments.size == ledger.adjustments.size
    and every at, it in @adjustments { it.shows(ledger, at, group) }
    and @conflicts.size == conflicts.size
    and every at, it in @conflicts { it.shows(conflicts[at], group) }
}

spec fn Report.keeps_total_profit(self, group: Group) -> Bool {
  @total_profit_before.units == group.companies.sum(it => it.revenue.units - it.costs.units)
    and @total_profit_after.units == @companies.sum(it => it.after.profit.units)
    and @total_profit_after == @total_profit_before
}

spec fn Report.adjustments_explain_figures(self) -> Bool {
  every company in @companies {
    company.after.revenue.units - company.before.revenue.units
        == @adjustments.sum(it => if it.seller == company.id { it.change.units } else { 0 })
      and company.after.costs.units - company.before.costs.units
        == @adjustments.sum(it => if it.buyer == company.id { it.change.units } else { 0 })
  }
}

spec fn Report.adjusts_submitted_sales(self, group: Group) -> Bool {
  every it in @adjustments {
    any sale in group.sales { sale.seller == it.seller and sale.buyer == it.buyer }
      and it.price_before.units == total_sold(group.sales, it.seller, it.buyer)
      and it.price_after > 0
      and (it.triggered_by == it.seller or it.triggered_by == it.buyer)
  }
}

spec fn Report.keeps_prices_within_limits(self, group: Group) -> Bool {
  every it in @adjustments {
    group.are_limits_of(group.sales_between(it.seller, it.buyer), it.lowest_price, it.highest_price)
      and (it.lowest_price is not some(lowest) or lowest <= it.price_after)
      and (it.highest_price is not some(highest) or it.price_after <= highest)
      and not group.sales_between(it.seller, it.buyer).all(sale => group.is_fixed(sale))
  }
}

// A company that no earlier adjustment reached only triggers one if it was submitted out of range.
spec fn Report.only_outliers_trigger(self) -> Bool {
  every it in @adjustments {
    every company in @companies {
      if company.id == it.triggered_by {
        company.after.standing is some(:within)
          and (it.follows.size > 0 or company.before.standing is some(:below | :above))
      }
    }
  }
}

spec fn Report.names_every_outlier(self) -> Bool {
  every company in @companies {
    (company.after.standing is some(:below | :above))
      == any it in @conflicts { it.company == company.id }
  }
}

// The rest only helps the proofs.
proof fn figures_are_explained(report: Report, outcome: Outcome, group: Group) {
  require report.shows(outcome, group), group.has_distinct_ids()
  claim report.adjustments_explain_figures()

  made = outcome.ledger.adjustments
  prove every at, company in report.companies {
    report.adjustments.map(it => if it.seller == company.id { it.change.units } else { 0 })
      == made.map(it => it.added_revenue(at))
  }

  prove every at, company in report.companies {
    report.adjustments.map(it => if it.buyer == company.id { it.change.units } else { 0 })
      == made.map(it => it.added_costs(at))
  }
}

proof fn prices_were_submitted(report: Report, outcome: Outcome, group: Group, trades: [Trade]) {
  require report.shows(outcome, group),
    outcome.settles(trades, group.allocation),
    every it in trades { group.is_trade(it) }
  claim report.adjusts_submitted_sales(group)
  claim report.keeps_prices_within_limits(group)
}

proof fn triggers_were_outliers(report: Report, outcome: Outcome, group: Group) {
  require report.shows(outcome, group), group.has_distinct_ids()
  claim report.only_outliers_trigger()
}

proof fn outliers_are_named(report: Report, outcome: Outcome, group: Group, trades: [Trade]) {
  require report.shows(outcome, group),
    outcome.settles(trades, group.allocation),
    group.has_distinct_ids()
  claim report.names_every_outlier()
}
