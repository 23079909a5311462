// Analyzes a group against the reference data, and words the result for a reader.
import json { Json }
import ./benchmarks { Search, Target }
import ./group { Group }
import ./ledger { Adjustment, Ledger }
import ./money { Amount, Books, Margin, Money }
import ./plan { Obstacle, Outcome }
import ./range { Range, Standing }
import ./state { State }

// A principal has no standing.
pub data Figures {
  revenue: Amount,
  costs: Amount,
  profit: Money,
  margin: Margin?,
  standing: Standing?,
}

pub data CompanyResult { id: Text, country: Text, target: Target?, before: Figures, after: Figures }

// `margin_when_tested` includes the effects of the adjustments that were triggered by `follows`.
pub data PriceChange {
  triggered_by: Text,
  margin_when_tested: Margin?,
  follows: List<Text>,
  seller: Text,
  buyer: Text,
  price_before: Money,
  change: Money,
  price_after: Money,
}

pub data ConflictResult { company: Text, obstacle: Obstacle, partners: List<Text> }

pub data Report {
  total_profit_before: Money,
  total_profit_after: Money,
  companies: List<CompanyResult>,
  adjustments: List<PriceChange>,
  conflicts: List<ConflictResult>,
  searches: List<Search>,
  comparable_names: Map<Text, Text>,
}

pub Report is Json

fn figures(books: Books, range: Range?) -> Figures {
  Figures {
    revenue: books.revenue,
    costs: books.costs,
    profit: books.profit(),
    margin: books.margin(),
    standing: range.map(it => it.standing(books)),
  }
}

fn price_change(group: Group, ledger: Ledger, at: Int) -> PriceChange {
  Adjustment { company, trade, change, before } = ledger.adjustments[at]
  causes = ledger.adjustments[..at].filter(it => it.trade.has(company))
  PriceChange {
    triggered_by: group.companies[company].id,
    margin_when_tested: before.margin(),
    follows: causes.map(it => Text(group.companies[it.company].id)),
    seller: group.companies[trade.seller].id,
    buyer: group.companies[trade.buyer].id,
    price_before: trade.amount,
    change,
    price_after: trade.amount + change,
  }
}

// Fails with 422 if the group's figures don't agree, or a company has no range to be tested
// against.
pub fn analyze(state: State, group: Group) -> Report {
  claim if succeeds { result.total_profit_after == result.total_profit_before }

  trades = group.trades()
  found = benchmarks.for_group(state, group)
  opening = group.companies.map(it => it.books())
  Outcome { ledger, conflicts } = plan.settle(opening, found.targets.map(it => it?.range), trades)
  Report {
    total_profit_before: opening.sum(it => it.profit()),
    total_profit_after: ledger.books.sum(it => it.profit()),
    companies: List.filled_by(opening.size, at => CompanyResult {
      id: group.companies[at].id,
      country: group.companies[at].country,
      target: found.targets[at],
      before: figures(opening[at], ledger.ranges[at]),
      after: figures(ledger.books[at], ledger.ranges[at]),
    }),
    adjustments: List.filled_by(ledger.adjustments.size, at => price_change(group, ledger, at)),
    conflicts: conflicts.map(conflict => ConflictResult {
      company: group.companies[conflict.company].id,
      obstacle: conflict.obstacle,
      partners: conflict.partners.map(it => Text(group.companies[it].id)),
    }),
    searches: found.searches,
    comparable_names: Map.of_pairs(
      state.comparables.all().map(row => (Text(row.key()), Text(row.value().name)))
    ),
  }
}
