// Analyzes a group against the reference data, and words the result for a reader.
part report_claims

import json { Json }
import ./benchmarks { Search, Target, can_benchmark, is_target_for }
import ./conflicts { Conflict, Obstacle }
import ./group { Group, total_sold }
import ./ledger { Adjustment, Ledger, Trade }
import ./money { Amount, Books, Margin, Money }
import ./plan { Outcome }
import ./range { Range, Standing }
import ./state { State }

// A principal has no standing.
pub data Figures {
  revenue: Amount,
  costs: Amount,
  profit: Money,
  margin: Margin?,
  standing: Standing?,
}

pub data CompanyResult { id: Text, country: Text, target: Target?, before: Figures, after: Figures }

// `margin_when_tested` includes the effects of the adjustments that were triggered by `follows`.
pub data PriceChange {
  triggered_by: Text,
  margin_when_tested: Margin?,
  follows: List<Text>,
  seller: Text,
  buyer: Text,
  price_before: Money,
  change: Money,
  price_after: Money,
  lowest_price: Amount? = none,
  highest_price: Amount? = none,
}

pub data ConflictResult {
  company: Text,
  obstacle: Obstacle,
  partners: List<Text>,
  limited: List<Text>? = none,
}

pub data Report {
  total_profit_before: Money,
  total_profit_after: Money,
  companies: List<CompanyResult>,
  adjustments: List<PriceChange>,
  conflicts: List<ConflictResult>,
  searches: List<Search>,
  comparable_names: Map<Text, Text>,
  submitted: Group,
}

pub Report is Json

fn figures(books: Books, range: Range?) -> Figures {
  claim result.shows(books, range)

  Figures {
    revenue: books.revenue,
    costs: books.costs,
    profit: books.profit(),
    margin: books.margin(),
    standing: range.map(it => it.standing(books)),
  }
}

fn price_change(group: Group, ledger: Ledger, at: Int) -> PriceChange {
  claim result.shows(ledger, at, group)

  Adjustment { company, trade, change, before } = ledger.adjustments[at]

  // A shared adjustment's entries are together, and two of them may reach the same partner.
  var causes = ledger.adjustments[..at]
    .filter(it => it.trade.has(company) and it.company != company)
    .map(it => it.company)
  causes.dedup()
  PriceChange {
    triggered_by: group.companies[company].id,
    margin_when_tested: before.margin(),
    follows: causes.map(it => Text(group.companies[it].id)),
    seller: group.companies[trade.seller].id,
    buyer: group.companies[trade.buyer].id,
    price_before: trade.amount,
    change,
    price_after: trade.amount + change,
    lowest_price: trade.limits?.lowest,
    highest_price: trade.limits?.highest,
  }
}

fn conflict_result(group: Group, conflict: Conflict) -> ConflictResult {
  claim result.shows(conflict, group)

  limited = conflict.limited.map(it => Text(group.companies[it].id))
  ConflictResult {
    company: group.companies[conflict.company].id,
    obstacle: conflict.obstacle,
    partners: conflict.partners.map(it => Text(group.companies[it].id)),
    limited: if limited.is_empty() { none } else { limited },
  }
}

// Fails with 422 if the group's figures don't agree, or a company has no range to be tested
// against.
pub fn analyze(state: State, group: Group) -> Report {
  claim if group.is_consistent() and can_benchmark(state, group) { succeeds }
  claim if succeeds { group.is_consistent() }
  claim if succeeds { result.has_own_benchmarks(state, group) }

  // What the reader sees is a ledger that has been settled, so all that's proved of one applies.
  claim if succeeds {
    any outcome: Outcome {
      outcome.settles(group.trades(), group.allocation) and result.shows(outcome, group)
    }
  }

  // These say what an auditor would check, with only the report in hand.
  claim if succeeds { result.submitted == group }
  claim if succeeds { result.keeps_total_profit(group) }
  claim if succeeds { result.adjustments_explain_figures() }
  claim if succeeds { result.adjusts_submitted_sales(group) }
  claim if succeeds { result.keeps_prices_within_limits(group) }
  claim if succeeds { result.only_outliers_trigger() }
  claim if succeeds { result.names_every_outlier() }

  trades = group.trades()
  found = benchmarks.for_group(state, group)
  opening = group.companies.map(it => it.books())
  ranges = found.targets.map(it => it?.range)
  outcome = plan.settle(opening, ranges, trades, group.allocation, group.min_share)
  Outcome { ledger, conflicts } = outcome
  report = Report {
    total_profit_before: opening.sum(it => it.profit()),
    total_profit_after: ledger.books.sum(it => it.profit()),
    companies: List.filled_by(opening.size, at => CompanyResult {
      id: group.companies[at].id,
      country: group.companies[at].country,
      target: found.targets[at],
      before: figures(opening[at], ledger.ranges[at]),
      after: figures(ledger.books[at], ledger.ranges[at]),
    }),
    adjustments: List.filled_by(ledger.adjustments.size, at => price_change(group, ledger, at)),
    conflicts: conflicts.map(it => conflict_result(group, it)),
    searches: found.searches,
    comparable_names: Map.of_pairs(
      state.comparables.all().map(row => (Text(row.key()), Text(row.value().name)))
    ),
    submitted: group,
  }

  prove report.shows(outcome, group)
  proof figures_are_explained(report, outcome, group)
  proof prices_were_submitted(report, outcome, group, trades)
  proof triggers_were_outliers(report, outcome, group)
  proof outliers_are_named(report, outcome, group, trades)
  report
}
