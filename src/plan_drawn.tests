// Tests of the plan on drawn groups. The first ones compare it with the slow model, and the rest
// look for conflicts that it should have avoided.
import ./conflicts { Obstacle }
import ./ledger { Ledger, Trade }
import ./money { Amount, Money }
import ./plan { Company, Outcome, principal, settled, tested, trade }
import ./plan_cases {
  Case, draw_case, draw_dense_case, draw_pro_rata_case, with_drawn_limits, with_one_outlier,
}
import ./plan_model { Model, model_plan }
import ./sharing { Allocation }

// A ledger's adjustments, as the model records them.
fn made_in(ledger: Ledger) -> List<(Int, Trade, Int)> {
  ledger.adjustments.map(it => (Int(it.company), it.trade, it.change.units))
}

fn checked_against_model(case: Case) -> Outcome {
  (outcome, model) = (case.settled(), model_plan(case))
  expect made_in(outcome.ledger) == model.made
  expect outcome.ledger.books == model.books
  for it in outcome.conflicts { expect it.obstacle == model.obstacle(it.company) }
  outcome
}

// Draws a case from each seed below `count`, and checks its plan against the model.
fn checked_outcomes(count: Size, draw: fn(u64) -> Case) -> List<Outcome> {
  List.filled_by(count, seed => checked_against_model(draw(u64(seed))))
}

fn count_with(outcomes: [Outcome], obstacle: Obstacle) -> Int {
  outcomes.count(outcome => outcome.conflicts.any(it => it.obstacle == obstacle))
}

test "the plan agrees with a slow model" (seed: u64) { _ = checked_against_model(draw_case(seed)) }

test "the model's cases include every obstacle that needs no limits, and effects that are passed on" {
  outcomes = checked_outcomes(2_000, draw_case)
  for obstacle in Obstacle.all {
    found = count_with(outcomes, obstacle)
    expect if obstacle is :price_limits { found == 0 } else { found > 100 }
  }

  passed_on = outcomes.count(outcome => {
    outcome.ledger.adjustments.any(it => it.before != outcome.ledger.opening[it.company])
  })

  expect passed_on > 100
}

test "the plan agrees with the model when prices are limited" {
  outcomes = checked_outcomes(2_000, seed => with_drawn_limits(draw_case(seed), seed))
  expect count_with(outcomes, :price_limits) > 100
  expect outcomes.count(it => it.ledger.adjustments.any(made => made.trade.limits is not none))
    > 500
}

test "the plan agrees with the model when adjustments are shared" {
  on_both_sides = checked_outcomes(4_000, draw_pro_rata_case).count(outcome => {
    made = outcome.ledger.adjustments
    made.any(it => {
      it.company == it.trade.seller
        and made.any(other => other.company == other.trade.buyer == it.company)
    })
  })

  expect on_both_sides > 100
}

fn min_share_for(seed: u64) -> Amount { Money([2, 15, 1000][seed % 3]) }

test "the plan agrees with the model when small shares are moved" {
  outcomes = checked_outcomes(4_000, seed => Case {
    ..draw_pro_rata_case(seed),
    min_share: min_share_for(seed),
  })

  var changed = 0, left_small = 0
  for seed, outcome in outcomes {
    made = outcome.ledger.adjustments
    if made != draw_pro_rata_case(u64(seed)).settled().ledger.adjustments { changed += 1 }

    // A side's largest trade comes first, so a small share after it is one that couldn't move.
    for side in made.chunks_by(it => (it.company, it.company == it.trade.seller)) {
      left_small += side[1..].count(it => it.change.units.abs() < min_share_for(u64(seed)).units)
    }
  }

  expect changed > 100 and left_small > 20
}

test "the plan agrees with the model when there are many partners to share with" {
  _ = checked_outcomes(2_000, seed => draw_dense_case(seed, Money([0, 2, 15][seed % 3])))
}

// The tests from here on don't look at how a plan is chosen.

// Draws a case from each seed below `count`. If one of the `tries` from its opening books leaves
// everyone in range, its plan must have no conflict. Returns how many cases were like that.
fn count_cleared(count: Size, draw: fn(u64) -> Case, tries: fn(Model) -> List<Model?>) -> Int {
  var cleared = 0
  for seed in 0..count {
    case = draw(u64(seed))
    if tries(Model(case)).any(it => it is some(tried) and tried.has_everyone_in_range()) {
      expect case.settled().conflicts == []
      cleared += 1
    }
  }

  cleared
}

test "a lone outlier causes no conflict if one change of price would leave everyone in range" {
  (is_limited, allocation) = (each(false, true), each(Allocation.all))
  min_share: Amount = if allocation is :pro_rata { Money(each(0, 15)) } else { 0 }
  cleared = count_cleared(
    20_000,
    seed => {
      case = Case { ..with_one_outlier(draw_case(seed), seed), allocation, min_share }
      if is_limited { with_drawn_limits(case, seed) } else { case }
    },
    start => start.trades_of(0).map(it => start.adjusted(0, it)),
  )
  expect cleared > 1_000
}

test "a lone outlier causes no conflict if sharing would leave everyone in range" {
  min_share: Amount = Money(each(0, 15))
  cleared = count_cleared(
    10_000,
    seed => with_one_outlier(draw_dense_case(seed, min_share), seed),
    start => [start.shared(0, start.trades_of(0))],
  )
  expect cleared > 500
}

test "nobody is left out of range whom sharing would clear, with every partner in range" {
  min_share: Amount = Money(each(0, 15))
  var conflicts = 0
  for seed in 0..4_000 {
    case = draw_dense_case(u64(seed), min_share)
    ledger = case.settled().ledger
    end = Model { case, books: ledger.books, made: made_in(ledger) }
    for company in 0..end.books.size {
      expect end.shared_with_room(company) is none
      if end.is_out(company) { conflicts += 1 }
    }
  }

  expect conflicts > 1_000
}

type Position = Size where it < 6
type NearRange = Amount where 920 <= it <= 1000
type Price = Amount where 0.01 <= it <= 100

test "a conflict is only reported if no partner could take the difference" (
  costs: [NearRange?; 6],
  sales: List<(Position, Position, Price)>,
) {
  companies = costs.map(it => it.map(amount => tested(amount)) else principal)
  trades = sales.filter(it => it.0 != it.1).first_items(9).map(it => trade(it.0, it.1, it.2))
  Outcome { ledger, conflicts } = settled(companies, trades)
  for it in ledger.adjustments { expect trades.has(it.trade) }

  for conflict in conflicts {
    for it in trades {
      var tried = copy ledger
      if it.has(conflict.company) and tried.adjust(conflict.company, it) {
        expect tried.is_outlier(it.partner_of(conflict.company))
        expect conflict.partners.has(it.partner_of(conflict.company))
      }
    }
  }
}

// Each company trades with one before it, in either direction, at a price that's too high to run
// out.
test "a principal lets everyone who is connected to it end in range" (
  others: [(NearRange, Position, Bool); 5],
) {
  var companies: List<Company> = [principal], trades = List<Trade>()
  for i, (costs, pick, sells) in others {
    (own, earlier) = (i + 1, pick % (i + 1))
    companies.push(tested(costs))
    trades.push(if sells { trade(own, earlier, 450) } else { trade(earlier, own, 450) })
  }

  expect settled(companies, trades).conflicts == []
}
