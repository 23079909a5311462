import random
import ./ledger { Limits }
import ./money { Amount, Money, Percent }

const target = Range { lower: 2, median: 4, upper: 6 }

// Each company has a revenue of 1,000, so costs from 940 to 980 are in range. Those whose costs are
// none are principals.
fn settled(costs: [Amount?], sales: [(Size, Size, Amount)]) -> Outcome {
  opening = costs.map(it => Books { revenue: 1000, costs: it else 800 })
  ranges = costs.map(it => it.map(_ => target))
  settle(opening, ranges, sales.map(((seller, buyer, amount)) => Trade { seller, buyer, amount }))
}

// As in "2: 1>2 -30.00", where company 2 had the price that it pays to company 1 cut by 30.
fn steps(outcome: Outcome) -> Text {
  outcome.ledger.adjustments
    .map(it => "{it.company}: {it.trade.seller}>{it.trade.buyer} {it.change}")
    .join(", ")
}

test "nothing is adjusted when everyone is in range" {
  expect steps(settled([none, 940, 980], [(0, 1, 500), (1, 2, 500)])) == ""
}

test "an effect stops at a company that stays in range" {
  expect steps(settled([none, 940, 990], [(0, 1, 500), (1, 2, 500)])) == "2: 1>2 -30.00"
}

test "an effect travels up the chain" {
  // The middle company's revenue falls to 970, and 96% of that is 931.20.
  expect steps(settled([none, 960, 990], [(0, 1, 500), (1, 2, 500)]))
    == "2: 1>2 -30.00, 1: 0>1 -28.80"
}

test "an effect travels down the chain" {
  expect steps(settled([1008, 958, none], [(0, 1, 500), (1, 2, 500)]))
    == "0: 0>1 50.00, 1: 1>2 50.00"
}

test "an outlier that an effect brings into range isn't adjusted" {
  expect steps(settled([none, 930, 990], [(0, 1, 500), (1, 2, 500)])) == "2: 1>2 -30.00"
}

test "the main supply chain carries an adjustment, and not a small fee" {
  expect steps(settled([none, 940, 990], [(0, 2, 40), (0, 1, 500), (1, 2, 500)])) == "2: 1>2 -30.00"
}

test "a smaller trade is used if the largest would fall to zero" {
  expect steps(settled([none, 1104, none], [(0, 1, 100), (1, 2, 90)])) == "1: 1>2 150.00"
}

test "trades in a circle are adjusted once each" {
  expect steps(settled([none, 960, 990], [(0, 1, 500), (1, 2, 500), (2, 0, 400), (2, 1, 300)]))
    == "2: 1>2 -30.00, 1: 0>1 -28.80"
}

test "with no principal, a company that has room takes the difference" {
  outcome = settled([990, 945], [(0, 1, 500)])
  expect steps(outcome) == "0: 0>1 31.25" and outcome.conflicts == []
}

test "with no principal, an effect is passed on until someone has room" {
  outcome = settled([990, 960, 945], [(0, 1, 500), (1, 2, 500)])
  expect steps(outcome) == "0: 0>1 31.25, 1: 1>2 32.55" and outcome.conflicts == []
}

test "two targets that can't both be met are reported" {
  outcome = settled([960, 990], [(0, 1, 500)])
  expect steps(outcome) == "1: 0>1 -30.00"
  expect outcome.conflicts == [Conflict { company: 0, obstacle: :opposing_targets, partners: [1] }]
}

test "the larger company is left with a conflict, wherever it's listed" {
  opening = [Books { revenue: 1000, costs: 990 }, Books { revenue: 1100, costs: 1070 }]
  outcome =
    settle(opening, [some(target), some(target)], [Trade { seller: 1, buyer: 0, amount: 500 }])
  expect outcome.conflicts.map(it => it.company) == [1]
}

test "with no principal, a plan isn't passed over for conflicts that a partner's room clears" {
  // A higher price on the larger trade would take company 0 down to 1.875%.
  outcome = settled([950, 990], [(0, 1, 100), (1, 0, 400)])
  expect steps(outcome) == "1: 0>1 -30.00" and outcome.conflicts == []
}

test "an outlier that can't adjust a price is reported" {
  expect settled([none, 1100, 900], [(0, 1, 140)]).conflicts == [
    Conflict { company: 1, obstacle: :no_workable_price, partners: [] },
    Conflict { company: 2, obstacle: :no_internal_sales, partners: [] },
  ]
}

test "an outlier that can't reach the principal uses a partner's room" {
  outcome = settled([none, 990, 945], [(0, 1, 10), (1, 2, 500)])
  expect steps(outcome) == "1: 1>2 31.25" and outcome.conflicts == []
}

test "a company isn't pushed out of range if the outlier has another supplier with room" {
  // Company 1 only pays the principal 20, so it couldn't pass on a cut of 30.
  outcome = settled([none, 960, 990, 945], [(0, 1, 20), (1, 2, 500), (3, 2, 400)])
  expect steps(outcome) == "2: 3>2 -30.00" and outcome.conflicts == []
}

test "parts of a group that don't trade with each other are settled apart" {
  outcome = settled([none, 990, 990, 945], [(0, 1, 500), (2, 3, 500)])
  expect steps(outcome) == "1: 0>1 -30.00, 2: 2>3 31.25" and outcome.conflicts == []
}

test "a fixed trade doesn't connect a company to the principal" {
  // If it did, company 2 would be ahead of its supplier, and have nobody to pass its cut to.
  opening = [Money(800), 960, 990].map(costs => Books { revenue: 1000, costs })
  fixed = Limits { size: 0, lowest: 600, highest: 600 }
  outcome = settle(
    opening,
    [none, some(target), some(target)],
    [
      Trade { seller: 0, buyer: 2, amount: 600, limits: fixed },
      Trade { seller: 1, buyer: 2, amount: 300 },
      Trade { seller: 0, buyer: 1, amount: 200 },
    ],
  )
  expect steps(outcome) == "2: 1>2 -30.00, 1: 0>1 -28.80" and outcome.conflicts == []
}

// The buyer's cut takes a price of 500 to its lowest, 470. The seller is then left out of range.
fn sellers_obstacle(costs: Amount) -> Obstacle {
  opening = [Books { revenue: 1100, costs }, Books { revenue: 1000, costs: 990 }]
  narrow = Range { lower: 4, median: 4, upper: 4 }
  limits = Limits { size: 500, lowest: 470, highest: 530 }
  trade = Trade { seller: 0, buyer: 1, amount: 500, limits }
  outcome = settle(opening, [some(narrow), some(target)], [trade])
  expect steps(outcome) == "1: 0>1 -30.00" and outcome.conflicts.size == 1
  outcome.conflicts[0].obstacle
}

test "limits aren't blamed if all the trades together could reach the median within them" {
  // Company 1 needs 30 off its costs. Company 2 is behind it, and has no room for a share.
  opening = [Money(800), 990, 980].map(costs => Books { revenue: 1000, costs })
  limits = Limits { size: 20, lowest: 2, highest: 38 }
  trades = [
    Trade { seller: 0, buyer: 1, amount: 20, limits },
    Trade { seller: 2, buyer: 1, amount: 15 },
  ]
  expect settle(opening, [none, some(target), some(target)], trades, :pro_rata).conflicts
    == [Conflict { company: 1, obstacle: :no_workable_price, partners: [], limited: [0] }]
}

// Company 1 needs 30 off its costs, and no one price may fall that far, or rise. Companies 2 and 3
// are behind it, and company 3's share would be 3.
fn steps_with_minor_supplier(costs: Amount, min_share: Amount = 0) -> Text {
  opening = [Money(800), 990, 945, costs].map(it => Books { revenue: 1000, costs: it })
  trades = [(0, 25), (2, 20), (3, 5)].map(((seller, amount)) => {
    price: Amount = Money(amount)
    limits = Limits { size: price, lowest: 0.01, highest: price }
    Trade { seller, buyer: 1, amount: price, limits }
  })

  ranges = [none, some(target), some(target), some(target)]
  steps(settle(opening, ranges, trades, :pro_rata, min_share))
}

test "every partner that would take a share needs room, and no smaller set of them is tried" {
  expect steps_with_minor_supplier(960) == "1: 0>1 -15.00, 1: 2>1 -12.00, 1: 3>1 -3.00"
  expect steps_with_minor_supplier(980) == ""
}

test "a partner whose small share has moved needs no room, and may even be out of range" {
  expect steps_with_minor_supplier(each(Money(980), 1100), min_share: 5)
    == "1: 0>1 -18.00, 1: 2>1 -12.00"
}

test "a conflict judges a limited trade from the price that it has now" {
  // The seller would need prices of 530, 530.01 and 450.
  expect sellers_obstacle(1084.80) == :opposing_targets
  expect sellers_obstacle(1084.81) == :price_limits
  expect sellers_obstacle(1008) == :price_limits
}

test "a conflict doesn't offer a price that the partner's cut has used up" {
  // The buyer's cut leaves a price of 10. The seller needs 9.99 off it, or else 10.
  (costs, expected) = each(
    (Money(1027.21), Conflict { company: 0, obstacle: :opposing_targets, partners: [1] }),
    (Money(1027.20), Conflict { company: 0, obstacle: :no_workable_price, partners: [] }),
  )
  opening = [Books { revenue: 1110, costs }, Books { revenue: 1000, costs: 990 }]
  narrow = Range { lower: 4, median: 4, upper: 4 }
  outcome =
    settle(opening, [some(narrow), some(narrow)], [Trade { seller: 0, buyer: 1, amount: 40 }])
  expect steps(outcome) == "1: 0>1 -30.00" and outcome.conflicts == [expected]
}

type Company = Size where it < 6
type NearRange = Amount where 920 <= it <= 1000
type Price = Amount where 0.01 <= it <= 100

test "a conflict is only reported if no partner could take the difference" (
  costs: [NearRange?; 6],
  sales: List<(Company, Company, Price)>,
) {
  trades = sales
    .filter(it => it.0 != it.1)
    .first_items(9)
    .map(it => (Size(it.0), Size(it.1), Amount(it.2)))
  Outcome { ledger, conflicts } = settled(costs.map(it => it.map(amount => Amount(amount))), trades)
  for it in ledger.adjustments {
    expect trades.has((it.trade.seller, it.trade.buyer, it.trade.amount))
  }

  for conflict in conflicts {
    for (seller, buyer, amount) in trades {
      trade = Trade { seller, buyer, amount }
      var tried = copy ledger
      if trade.has(conflict.company) and tried.adjust(conflict.company, trade) {
        expect tried.is_outlier(trade.partner_of(conflict.company))
        expect conflict.partners.has(trade.partner_of(conflict.company))
      }
    }
  }
}

// Each company trades with one before it, in either direction, at a price that's too high to run
// out.
test "a principal lets everyone who is connected to it end in range" (
  others: [(NearRange, Company, Bool); 5],
) {
  var costs: List<Amount?> = [none], sales = List<(Size, Size, Amount)>()
  for i, (cost, pick, sells) in others {
    costs.push(cost)
    sales.push(if sells { (i + 1, pick % (i + 1), 450) } else { (pick % (i + 1), i + 1, 450) })
  }

  expect settled(costs, sales).conflicts == []
}

// The rest compares the plan with a slow model of the rules in NOTES.md, for what isn't proved: the
// order of the companies, which price each one changes, and groups that have no principal. It only
// shares `Range.accepts` with the code, and that has its own claims.
data Case {
  opening: List<Books>,
  ranges: List<Range?>,
  trades: List<Trade>,
  allocation: Allocation = :largest,
  min_share: Amount = 0,
}

// Every company has its own size and range. Sales come in a few sizes, so that some of them tie.
fn draw_case(seed: u64) -> Case {
  var rng = random.new(seed), case = Case { opening: [], ranges: [], trades: [] }
  count = 2 + rng.below(6)
  for _ in 0..rng.below(2 * count) {
    (seller, buyer) = (rng.below(count), rng.below(count))
    if seller == buyer or case.trades.any(it => it.seller == seller and it.buyer == buyer) {
      continue
    }

    case.trades.push(Trade { seller, buyer, amount: Money([5, 40, 150, 150][rng.below(4)]) })
  }

  for _ in 0..count {
    lower = rng.below(150_000) - 30_000
    median = lower + rng.below(40_000)
    range = Range {
      lower: Percent.units(lower),
      median: Percent.units(median),
      upper: Percent.units(median + rng.below(40_000)),
    }

    revenue = [120_000, 120_000, 150_001, 999_999][rng.below(4)]
    margin = median + rng.below(120_000) - 60_000
    costs = revenue - revenue * margin / 1_000_000
    case.opening.push(Books { revenue: Money.units(revenue), costs: Money.units(costs) })
    case.ranges.push(if rng.below(6) == 0 { none } else { range })
  }

  case
}

// Limits most of the trades, some of which are then wholly or partly fixed.
fn with_limits(take case: Case, seed: u64) -> Case {
  var rng = random.new(~seed)
  for edit trade in case.trades {
    if rng.below(3) == 0 { continue }
    size = [0, trade.amount.units / 3, trade.amount.units, trade.amount.units][rng.below(4)]
    leeway = size * [10, 50, 100, 1000][rng.below(4)] / 100
    highest: Amount = Money.units(trade.amount.units + leeway)
    trade.limits = Limits {
      size: Money.units(size),
      lowest: Money.units(max(trade.amount.units - min(leeway, size), 1)),
      highest: if size > 0 and leeway == size { none } else { highest },
    }
  }

  case
}

data Model { case: Case, books: List<Books>, made: List<(Int, Trade, Int)> }

fn Model.is_out(self, company: Int) -> Bool {
  @case.ranges[company] is some(range) and not range.accepts(@books[company])
}

fn other_side(trade: Trade, company: Int) -> Int { trade.seller + trade.buyer - company }

fn size_of(trade: Trade) -> Int { trade.limits?.size.units else trade.amount.units }

// Largest first, and then as they were submitted. Fixed trades are left out.
fn Model.trades_of(self, company: Int) -> List<Trade> {
  @case.trades
    .filter(it => (it.seller == company or it.buyer == company) and size_of(it) > 0)
    .sorted_by(it => -size_of(it))
}

// The change to its sales, or else its purchases, that gives a tested company its median.
fn Model.needed(self, company: Int, sells: Bool) -> Int {
  share = 1_000_000 - (@case.ranges[company] else panic("it's tested")).median.units
  (revenue, costs) = (@books[company].revenue.units, @books[company].costs.units)
  if sells {
    (2_000_000 * costs + share) / (2 * share) - revenue
  } else {
    (2 * revenue * share + 1_000_000) / 2_000_000 - costs
  }
}

fn is_allowed(trade: Trade, change: Int) -> Bool {
  price = trade.amount.units + change
  price >= (trade.limits?.lowest.units else 1)
    and price <= (trade.limits?.highest?.units else price)
}

fn Model.change_price(edit self, company: Int, trade: Trade, change: Int) {
  @books[trade.seller].revenue += Money.units(change)
  @books[trade.buyer].costs += Money.units(change)
  @made.push((company, trade, change))
}

// The model as it would be once the company had reached its median by this trade.
fn Model.adjusted(self, company: Int, trade: Trade) -> Model? {
  if not @is_out(company) or @made.any(it => it.0 == other_side(trade, company)) { return none }
  change = @needed(company, company == trade.seller)
  if not is_allowed(trade, change) { return none }
  var next = copy self
  next.change_price(company, trade, change)
  next
}

// Each trade's change, when they share as much of `needed` as they can.
fn model_shares(side: [Trade], needed: Int) -> List<(Trade, Int)> {
  if side.is_empty() { return [] }
  weight = side.sum(size_of)
  sign = needed.sign()

  // The first whose exact share is too much stops at its limit, and the others start again.
  over =
    side.find_where(it => not is_allowed(it, sign * (needed.abs() * size_of(it)).ceil_div(weight)))
  if over is some(at) {
    limits = side[at].limits
    limit = if sign < 0 {
      limits?.lowest else 0.01
    } else {
      limits?.highest else panic("it was over")
    }

    most = limit.units - side[at].amount.units
    return model_shares(side.filter(it => it != side[at]), needed - most) + [(side[at], most)]
  }

  spare = needed.abs() - side.sum(it => needed.abs() * size_of(it) / weight)
  lucky = side.sorted_by(it => -(needed.abs() * size_of(it) % weight)).first_items(spare)
  side.map(it => (it, needed * size_of(it) / weight + (if lucky.has(it) { sign } else { 0 })))
}

// The shares of a side, in the order submitted, once the small ones have moved where they can.
fn model_moves(side: [Trade], shares: [(Trade, Int)], min_share: Amount) -> List<(Trade, Int)> {
  largest = side.first_where(it => side.all(other => size_of(other) <= size_of(it))) else return []
  own = side.map(trade => (trade, shares.sum(it => if it.0 == trade { it.1 } else { 0 })))
  var moving =
    own.filter(it => it.0 != largest and it.1.abs() < min_share.units).sorted_by(it => it.1.abs())
  kept = own.sum(it => if it.0 == largest { it.1 } else { 0 })
  while not is_allowed(largest, kept + moving.sum(it => it.1)) { _ = moving.pop() }
  own.filter(it => not moving.has(it)) + moving.map(it => (largest, it.1))
}

// The model as it would be once the company had shared among these trades, given largest first.
fn Model.shared(self, company: Int, trades: [Trade]) -> Model? {
  if not @is_out(company) { return none }
  sells_first = (try trades.first()).seller == company
  var next = copy self
  for sells in [sells_first, not sells_first] {
    needed = next.needed(company, sells)
    side = @case.trades.filter(it => trades.has(it) and (it.seller == company) == sells)
    shares = model_moves(side, model_shares(side, needed), @case.min_share)
    for trade in trades {
      change = shares.sum(it => if it.0 == trade { it.1 } else { 0 })
      if change != 0 { next.change_price(company, trade, change) }
    }

    if shares.sum(it => it.1) == needed { return next }
  }

  none
}

fn Model.line_from(self, starts: [Int]) -> List<Int> {
  var line = copy starts
  loop {
    links =
      line.flat_map(it => @trades_of(it).map(trade => (-size_of(trade), other_side(trade, it))))
    (_, next) = links.filter(it => not line.has(it.1)).min() else return line
    line.push(next)
  }
}

fn Model.shared_with_room(self, company: Int) -> Model? {
  open = @trades_of(company).filter(trade => @made.all(it => it.0 != other_side(trade, company)))
  next = try @shared(company, open)
  for other, books in next.books {
    if books != @books[other] and next.is_out(other) { return none }
  }

  next
}

fn Model.adjusted_with_room(self, company: Int) -> Model? {
  with_room = @trades_of(company).filter_map(trade => {
    next = try @adjusted(company, trade)
    if next.is_out(other_side(trade, company)) { none } else { next }
  })

  if with_room.is_empty() and @case.allocation is :pro_rata { return @shared_with_room(company) }
  with_room.first()
}

fn Model.passed_along(self, line: [Int], detours: [Int] = []) -> Model {
  var model = copy self
  for at, company in reverse line {
    if detours.has(company) and model.adjusted_with_room(company) is some(next) { model = next }
    inward = model.trades_of(company).filter(it => line[..at].has(other_side(it, company)))
    adjusted = match @case.allocation {
      :largest => inward.filter_map(it => model.adjusted(company, it)).first()
      :pro_rata => model.shared(company, inward)
    }

    if adjusted is some(next) { model = next }
  }

  model
}

fn Model.with_room_used(self) -> Model {
  var model = copy self
  loop {
    made = model.made.size
    for company in 0..@books.size {
      if model.adjusted_with_room(company) is some(next) { model = next }
    }

    if model.made.size == made { return model }
  }
}

fn Model.conflicts_among(self, members: [Int]) -> Int {
  finished = @with_room_used()
  members.count(it => finished.is_out(it))
}

fn Model.with_detours(self, line: [Int]) -> Model {
  var detours = List<Int>()
  for company in reverse line {
    without = @passed_along(line, detours).conflicts_among(line)
    if @passed_along(line, detours + [company]).conflicts_among(line) < without {
      detours.push(company)
    }
  }

  @passed_along(line, detours)
}

fn model_plan(case: Case) -> Model {
  var model = Model { case, books: case.opening, made: [] }
  everyone = List.filled_by(case.opening.size, i => Int(i))
  var done = model.line_from(everyone.filter(it => case.ranges[it] is none))
  model = model.with_detours(done)
  while everyone.first_where(it => not done.has(it)) is some(first) {
    members = model.line_from([first]).sorted().sorted_by(it => -case.opening[it].revenue.units)
    lines = members.map(last => model.line_from([last]))
    best = lines.min_by(line => model.passed_along(line).conflicts_among(members))
      else panic("it has a member")
    model = model.with_detours(best)
    done.extend(members)
  }

  model.with_room_used()
}

// Whether the company could get from where it ends to its median, by these trades together.
fn Model.could_share(self, company: Int, trades: [Trade]) -> Bool {
  movable = trades.filter(it => size_of(it) > 0)
  fresh = Model { case: Case { ..@case, trades: movable }, books: @books, made: [] }
  fresh.shared(company, fresh.trades_of(company)) is not none
}

fn Model.obstacle(self, company: Int) -> Obstacle {
  own = @case.trades.filter(it => it.seller == company or it.buyer == company)
  if own.is_empty() { return :no_internal_sales }
  now = own.map(trade => {
    moved = @made.sum(it => if it.1 == trade { it.2 } else { 0 })
    Trade { ..trade, amount: trade.amount + Money.units(moved) }
  })

  var is_limits = false
  for trade in now {
    change = @needed(company, company == trade.seller)
    if is_allowed(trade, change) { return :opposing_targets }
    if trade.amount.units + change > 0 { is_limits = true }
  }

  if @case.allocation is :pro_rata and not @could_share(company, now) {
    if @could_share(company, now.map(it => Trade { ..it, limits: none })) { is_limits = true }
  }

  if is_limits { :price_limits } else { :no_workable_price }
}

fn Outcome.has_obstacle(self, obstacle: Obstacle) -> Bool {
  @conflicts.any(it => it.obstacle == obstacle)
}

fn checked_against_model(case: Case) -> Outcome {
  (outcome, model) = (
    settle(case.opening, case.ranges, case.trades, case.allocation, case.min_share),
    model_plan(case),
  )
  expect outcome.ledger.adjustments.map(it => (Int(it.company), it.trade, it.change.units))
    == model.made
  expect outcome.ledger.books == model.books
  for it in outcome.conflicts { expect it.obstacle == model.obstacle(it.company) }
  outcome
}

test "the plan agrees with a slow model" (seed: u64) { _ = checked_against_model(draw_case(seed)) }

test "the plan agrees with the model when prices are limited" {
  outcomes = List.filled_by(2_000, seed => {
    checked_against_model(with_limits(draw_case(u64(seed)), u64(seed)))
  })

  expect outcomes.count(it => it.has_obstacle(:price_limits)) > 100
  expect outcomes.count(it => it.ledger.adjustments.any(made => made.trade.limits is not none))
    > 500
}

test "the plan agrees with the model when adjustments are shared" {
  outcomes = List.filled_by(4_000, seed => {
    case = Case { ..draw_case(u64(seed)), allocation: :pro_rata }
    checked_against_model(if seed % 4 == 0 { case } else { with_limits(case, u64(seed)) })
  })

  on_both_sides = outcomes.count(outcome => {
    made = outcome.ledger.adjustments
    made.any(it => {
      it.company == it.trade.seller
        and made.any(other => other.company == other.trade.buyer == it.company)
    })
  })

  expect on_both_sides > 100
}

test "the plan agrees with the model when small shares are moved" {
  var changed = 0, left_small = 0
  for seed in 0..4_000 {
    var case = Case { ..draw_case(u64(seed)), allocation: :pro_rata }
    if seed % 4 > 0 { case = with_limits(case, u64(seed)) }
    min_share: Amount = Money([2, 15, 1000][seed % 3])
    made = checked_against_model(Case { ..case, min_share }).ledger.adjustments
    if made != settle(case.opening, case.ranges, case.trades, :pro_rata).ledger.adjustments {
      changed += 1
    }

    // A side's largest trade comes first, so a small share after it is one that couldn't move.
    for side in made.chunks_by(it => (it.company, it.company == it.trade.seller)) {
      left_small += side[1..].count(it => it.change.units.abs() < min_share.units)
    }
  }

  expect changed > 100 and left_small > 20
}

test "the model's cases include every obstacle that needs no limits, and effects that are passed on" {
  outcomes = List.filled_by(2_000, seed => checked_against_model(draw_case(u64(seed))))
  for obstacle in Obstacle.all {
    found = outcomes.count(it => it.has_obstacle(obstacle))
    expect if obstacle is :price_limits { found == 0 } else { found > 100 }
  }

  passed_on = outcomes.count(outcome => {
    outcome.ledger.adjustments.any(it => it.before != outcome.ledger.opening[it.company])
  })

  expect passed_on > 100
}

// A case in which company 0 is the only one that may be out of range.
fn with_one_outlier(take case: Case, seed: u64) -> Case {
  var rng = random.new(seed)
  for company in 1..case.opening.size {
    range = case.ranges[company] else continue
    margin = range.lower.units + 10 + rng.below(max(range.upper.units - range.lower.units - 20, 1))
    revenue = case.opening[company].revenue.units
    case.opening[company].costs = Money.units(revenue - revenue * margin / 1_000_000)
  }

  case
}

// This doesn't look at how a plan is chosen.
test "a lone outlier causes no conflict if one change of price would leave everyone in range" {
  (is_limited, allocation) = (each(false, true), each(Allocation.all))
  min_share: Amount = if allocation is :pro_rata { Money(each(0, 15)) } else { 0 }
  var clearable = 0
  for seed in 0..20_000 {
    var case = with_one_outlier(draw_case(u64(seed)), u64(seed))
    if is_limited { case = with_limits(case, u64(seed)) }
    start = Model { case, books: case.opening, made: [] }
    tries = start.trades_of(0).filter_map(trade => start.adjusted(0, trade))
    if tries.any(
      tried => List.filled_by(case.opening.size, i => tried.is_out(i)).all(it => not it)
    ) {
      expect settle(case.opening, case.ranges, case.trades, allocation, min_share).conflicts == []
      clearable += 1
    }
  }

  expect clearable > 1_000
}

// Each company trades with many others, so that several partners often have room between them.
fn draw_sharing_case(seed: u64, min_share: Amount) -> Case {
  var rng = random.new(seed + 1)
  var case = Case { ..draw_case(seed), allocation: :pro_rata, min_share }
  for seller in 0..case.opening.size {
    for buyer in 0..case.opening.size {
      is_new = seller != buyer and case.trades.all(it => it.seller != seller or it.buyer != buyer)
      if is_new and rng.below(3) == 0 {
        case.trades.push(Trade { seller, buyer, amount: Money(10 + rng.below(30)) })
      }
    }
  }

  if seed % 2 == 0 { case } else { with_limits(case, seed) }
}

// These two don't look at how a plan is chosen either.
test "nobody is left out of range whom sharing would clear, with every partner in range" {
  min_share: Amount = Money(each(0, 15))
  var conflicts = 0
  for seed in 0..4_000 {
    case = draw_sharing_case(u64(seed), min_share)
    ledger = settle(case.opening, case.ranges, case.trades, :pro_rata, min_share).ledger
    made = ledger.adjustments.map(it => (Int(it.company), it.trade, it.change.units))
    end = Model { case, books: ledger.books, made }
    for company in 0..end.books.size {
      expect end.shared_with_room(company) is none
      if end.is_out(company) { conflicts += 1 }
    }
  }

  expect conflicts > 1_000
}

test "a lone outlier causes no conflict if sharing would leave everyone in range" {
  min_share: Amount = Money(each(0, 15))
  var clearable = 0
  for seed in 0..10_000 {
    case = with_one_outlier(draw_sharing_case(u64(seed), min_share), u64(seed))
    start = Model { case, books: case.opening, made: [] }
    tried = start.shared(0, start.trades_of(0)) else continue
    if List.filled_by(case.opening.size, i => tried.is_out(i)).has(true) { continue }
    expect settle(case.opening, case.ranges, case.trades, :pro_rata, min_share).conflicts == []
    clearable += 1
  }

  expect clearable > 500
}

test "the plan agrees with the model when there are many partners to share with" {
  for seed in 0..2_000 {
    _ = checked_against_model(draw_sharing_case(u64(seed), Money([0, 2, 15][seed % 3])))
  }
}
