// Analyzes a group against the reference data, and words the result for a reader.
import json { Json }
import ./benchmarks { Search, Target, can_benchmark, is_target_for }
import ./group { Group }
import ./ledger { Adjustment, Ledger }
import ./money { Amount, Books, Margin, Money }
import ./plan { Conflict, Obstacle, Outcome }
import ./range { Range, Standing }
import ./state { State }

// A principal has no standing.
pub data Figures {
  revenue: Amount,
  costs: Amount,
  profit: Money,
  margin: Margin?,
  standing: Standing?,
}

pub data CompanyResult { id: Text, country: Text, target: Target?, before: Figures, after: Figures }

// `margin_when_tested` includes the effects of the adjustments that were triggered by `follows`.
pub data PriceChange {
  triggered_by: Text,
  margin_when_tested: Margin?,
  follows: List<Text>,
  seller: Text,
  buyer: Text,
  price_before: Money,
  change: Money,
  price_after: Money,
}

pub data ConflictResult { company: Text, obstacle: Obstacle, partners: List<Text> }

pub data Report {
  total_profit_before: Money,
  total_profit_after: Money,
  companies: List<CompanyResult>,
  adjustments: List<PriceChange>,
  conflicts: List<ConflictResult>,
  searches: List<Search>,
  comparable_names: Map<Text, Text>,
}

pub Report is Json

fn figures(books: Books, range: Range?) -> Figures {
  claim result.shows(books, range)

  Figures {
    revenue: books.revenue,
    costs: books.costs,
    profit: books.profit(),
    margin: books.margin(),
    standing: range.map(it => it.standing(books)),
  }
}

fn price_change(group: Group, ledger: Ledger, at: Int) -> PriceChange {
  claim result.shows(ledger, at, group)

  Adjustment { company, trade, change, before } = ledger.adjustments[at]
  causes = ledger.adjustments[..at].filter(it => it.trade.has(company))
  PriceChange {
    triggered_by: group.companies[company].id,
    margin_when_tested: before.margin(),
    follows: causes.map(it => Text(group.companies[it.company].id)),
    seller: group.companies[trade.seller].id,
    buyer: group.companies[trade.buyer].id,
    price_before: trade.amount,
    change,
    price_after: trade.amount + change,
  }
}

fn conflict_result(group: Group, conflict: Conflict) -> ConflictResult {
  claim result.shows(conflict, group)

  ConflictResult {
    company: group.companies[conflict.company].id,
    obstacle: conflict.obstacle,
    partners: conflict.partners.map(it => Text(group.companies[it].id)),
  }
}

// Fails with 422 if the group's figures don't agree, or a company has no range to be tested
// against.
pub fn analyze(state: State, group: Group) -> Report {
  claim if group.is_consistent() and can_benchmark(state, group) { succeeds }
  claim if succeeds { group.is_consistent() }
  claim if succeeds { result.total_profit_after == result.total_profit_before }
  claim if succeeds { result.has_own_benchmarks(state, group) }

  // What the reader sees is a ledger that has been settled, so all that's proved of one applies.
  claim if succeeds {
    any outcome: Outcome {
      outcome.settles(group.trades()) and result.shows(outcome, group)
    }
  }

  trades = group.trades()
  found = benchmarks.for_group(state, group)
  opening = group.companies.map(it => it.books())
  outcome = plan.settle(opening, found.targets.map(it => it?.range), trades)
  Outcome { ledger, conflicts } = outcome
  report = Report {
    total_profit_before: opening.sum(it => it.profit()),
    total_profit_after: ledger.books.sum(it => it.profit()),
    companies: List.filled_by(opening.size, at => CompanyResult {
      id: group.companies[at].id,
      country: group.companies[at].country,
      target: found.targets[at],
      before: figures(opening[at], ledger.ranges[at]),
      after: figures(ledger.books[at], ledger.ranges[at]),
    }),
    adjustments: List.filled_by(ledger.adjustments.size, at => price_change(group, ledger, at)),
    conflicts: conflicts.map(it => conflict_result(group, it)),
    searches: found.searches,
    comparable_names: Map.of_pairs(
      state.comparables.all().map(row => (Text(row.key()), Text(row.value().name)))
    ),
  }

  prove report.shows(outcome, group)
  report
}

// The rest is what the claims mean.
spec fn Report.has_own_benchmarks(self, state: State, group: Group) -> Bool {
  @companies.size == group.companies.size
    and every at, company in group.companies {
      is_target_for(company, @companies[at].target, group.year, state, @searches)
    }
    and every it in @searches { it.is_true_of(state) }
}

spec fn is_id_of(id: Str, company: Int, group: Group) -> Bool {
  group.companies.get(company) is some(it) and it.id == id
}

spec fn Figures.shows(self, books: Books, range: Range?) -> Bool {
  @revenue == books.revenue
    and @costs == books.costs
    and @profit.units == books.revenue.units - books.costs.units
    and @margin == books.margin()
    and match range {
      some(it) => @standing == it.standing(books)
      none => @standing is none
    }
}

spec fn PriceChange.shows(self, ledger: Ledger, at: Int, group: Group) -> Bool {
  it = ledger.adjustments.get(at) else return false
  causes = ledger.adjustments[..at].filter(earlier => earlier.trade.has(it.company))
  is_id_of(@triggered_by, it.company, group)
    and @margin_when_tested == it.before.margin()
    and @follows.size == causes.size
    and every i, cause in causes { is_id_of(@follows[i], cause.company, group) }
    and is_id_of(@seller, it.trade.seller, group)
    and is_id_of(@buyer, it.trade.buyer, group)
    and @price_before == it.trade.amount
    and @change == it.change
    and @price_after.units == it.trade.amount.units + it.change.units
}

spec fn ConflictResult.shows(self, conflict: Conflict, group: Group) -> Bool {
  is_id_of(@company, conflict.company, group)
    and @obstacle == conflict.obstacle
    and @partners.size == conflict.partners.size
    and every i, partner in conflict.partners { is_id_of(@partners[i], partner, group) }
}

// The ledger opens with the submitted accounts, and the report has all that's in it.
spec fn Report.shows(self, outcome: Outcome, group: Group) -> Bool {
  Outcome { ledger, conflicts } = outcome
  @companies.size == group.companies.size == ledger.books.size
    and every at, it in @companies {
      it.id == group.companies[at].id
        and it.country == group.companies[at].country
        and ledger.opening[at].revenue == group.companies[at].revenue
        and ledger.opening[at].costs == group.companies[at].costs
        and ledger.ranges[at] == it.target?.range
        and it.before.shows(ledger.opening[at], ledger.ranges[at])
        and it.after.shows(ledger.books[at], ledger.ranges[at])
    }
    and @adjustments.size == ledger.adjustments.size
    and every at, it in @adjustments { it.shows(ledger, at, group) }
    and @conflicts.size == conflicts.size
    and every at, it in @conflicts { it.shows(conflicts[at], group) }
}
