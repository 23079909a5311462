// A slow model of the rules in README.md and NOTES.md, for what isn't proved: the order of the
// companies, which prices each one changes, and groups that have no principal. It only shares
// `Range.accepts` with the code, and that has its own claims.
import ./conflicts { Obstacle }
import ./ledger { Trade }
import ./money { Amount, Books, Money }
import ./plan_cases { Case }

// Each entry of `made` is the company that triggered it, its trade, and its change in cents.
pub data Model { case: Case, books: List<Books>, made: List<(Int, Trade, Int)> }

pub fn Model.new(case: Case) -> Model { Model { case, books: case.opening, made: [] } }

pub fn Model.is_out(self, company: Int) -> Bool {
  @case.ranges[company] is some(range) and not range.accepts(@books[company])
}

pub fn Model.has_everyone_in_range(self) -> Bool {
  not List.filled_by(@books.size, company => @is_out(company)).has(true)
}

fn other_side(trade: Trade, company: Int) -> Int { trade.seller + trade.buyer - company }

fn size_of(trade: Trade) -> Int { trade.limits?.size.units else trade.amount.units }

// Largest first, and then as they were submitted. Fixed trades are left out.
pub fn Model.trades_of(self, company: Int) -> List<Trade> {
  @case.trades
    .filter(it => (it.seller == company or it.buyer == company) and size_of(it) > 0)
    .sorted_by(it => -size_of(it))
}

// The change to its sales, or else its purchases, that gives a tested company its median.
fn Model.needed(self, company: Int, sells: Bool) -> Int {
  share = 1_000_000 - (@case.ranges[company] else panic("it's tested")).median.units
  (revenue, costs) = (@books[company].revenue.units, @books[company].costs.units)
  if sells {
    (2_000_000 * costs + share) / (2 * share) - revenue
  } else {
    (2 * revenue * share + 1_000_000) / 2_000_000 - costs
  }
}

fn is_allowed(trade: Trade, change: Int) -> Bool {
  price = trade.amount.units + change
  price >= (trade.limits?.lowest.units else 1)
    and price <= (trade.limits?.highest?.units else price)
}

fn Model.change_price(edit self, company: Int, trade: Trade, change: Int) {
  @books[trade.seller].revenue += Money.units(change)
  @books[trade.buyer].costs += Money.units(change)
  @made.push((company, trade, change))
}

// The model as it would be once the company had reached its median by this trade.
pub fn Model.adjusted(self, company: Int, trade: Trade) -> Model? {
  if not @is_out(company) or @made.any(it => it.0 == other_side(trade, company)) { return none }
  change = @needed(company, company == trade.seller)
  if not is_allowed(trade, change) { return none }
  var next = copy self
  next.change_price(company, trade, change)
  next
}

// Each trade's change, when they share as much of `needed` as they can.
fn model_shares(side: [Trade], needed: Int) -> List<(Trade, Int)> {
  if side.is_empty() { return [] }
  weight = side.sum(size_of)
  sign = needed.sign()

  // The first whose exact share is too much stops at its limit, and the others start again.
  over =
    side.find_where(it => not is_allowed(it, sign * (needed.abs() * size_of(it)).ceil_div(weight)))
  if over is some(at) {
    limits = side[at].limits
    limit = if sign < 0 {
      limits?.lowest else 0.01
    } else {
      limits?.highest else panic("it was over")
    }

    most = limit.units - side[at].amount.units
    return model_shares(side.filter(it => it != side[at]), needed - most) + [(side[at], most)]
  }

  spare = needed.abs() - side.sum(it => needed.abs() * size_of(it) / weight)
  lucky = side.sorted_by(it => -(needed.abs() * size_of(it) % weight)).first_items(spare)
  side.map(it => (it, needed * size_of(it) / weight + (if lucky.has(it) { sign } else { 0 })))
}

// The shares of a side, in the order submitted, once the small ones have moved where they can.
fn model_moves(side: [Trade], shares: [(Trade, Int)], min_share: Amount) -> List<(Trade, Int)> {
  largest = side.first_where(it => side.all(other => size_of(other) <= size_of(it))) else return []
  own = side.map(trade => (trade, shares.sum(it => if it.0 == trade { it.1 } else { 0 })))
  var moving =
    own.filter(it => it.0 != largest and it.1.abs() < min_share.units).sorted_by(it => it.1.abs())
  kept = own.sum(it => if it.0 == largest { it.1 } else { 0 })
  while not is_allowed(largest, kept + moving.sum(it => it.1)) { _ = moving.pop() }
  own.filter(it => not moving.has(it)) + moving.map(it => (largest, it.1))
}

// The model as it would be once the company had shared among these trades, given largest first.
pub fn Model.shared(self, company: Int, trades: [Trade]) -> Model? {
  if not @is_out(company) { return none }
  sells_first = (try trades.first()).seller == company
  var next = copy self
  for sells in [sells_first, not sells_first] {
    needed = next.needed(company, sells)
    side = @case.trades.filter(it => trades.has(it) and (it.seller == company) == sells)
    shares = model_moves(side, model_shares(side, needed), @case.min_share)
    for trade in trades {
      change = shares.sum(it => if it.0 == trade { it.1 } else { 0 })
      if change != 0 { next.change_price(company, trade, change) }
    }

    if shares.sum(it => it.1) == needed { return next }
  }

  none
}

fn Model.line_from(self, starts: [Int]) -> List<Int> {
  var line = copy starts
  loop {
    links =
      line.flat_map(it => @trades_of(it).map(trade => (-size_of(trade), other_side(trade, it))))
    (_, next) = links.filter(it => not line.has(it.1)).min() else return line
    line.push(next)
  }
}

pub fn Model.shared_with_room(self, company: Int) -> Model? {
  open = @trades_of(company).filter(trade => @made.all(it => it.0 != other_side(trade, company)))
  next = try @shared(company, open)
  for other, books in next.books {
    if books != @books[other] and next.is_out(other) { return none }
  }

  next
}

fn Model.adjusted_with_room(self, company: Int) -> Model? {
  with_room = @trades_of(company).filter_map(trade => {
    next = try @adjusted(company, trade)
    if next.is_out(other_side(trade, company)) { none } else { next }
  })

  if with_room.is_empty() and @case.allocation is :pro_rata { return @shared_with_room(company) }
  with_room.first()
}

fn Model.passed_along(self, line: [Int], detours: [Int] = []) -> Model {
  var model = copy self
  for at, company in reverse line {
    if detours.has(company) and model.adjusted_with_room(company) is some(next) { model = next }
    inward = model.trades_of(company).filter(it => line[..at].has(other_side(it, company)))
    adjusted = match @case.allocation {
      :largest => inward.filter_map(it => model.adjusted(company, it)).first()
      :pro_rata => model.shared(company, inward)
    }

    if adjusted is some(next) { model = next }
  }

  model
}

fn Model.with_room_used(self) -> Model {
  var model = copy self
  loop {
    made = model.made.size
    for company in 0..@books.size {
      if model.adjusted_with_room(company) is some(next) { model = next }
    }

    if model.made.size == made { return model }
  }
}

fn Model.conflicts_among(self, members: [Int]) -> Int {
  finished = @with_room_used()
  members.count(it => finished.is_out(it))
}

fn Model.with_detours(self, line: [Int]) -> Model {
  var detours = List<Int>()
  for company in reverse line {
    without = @passed_along(line, detours).conflicts_among(line)
    if @passed_along(line, detours + [company]).conflicts_among(line) < without {
      detours.push(company)
    }
  }

  @passed_along(line, detours)
}

pub fn model_plan(case: Case) -> Model {
  var model = Model(case)
  everyone = List.filled_by(case.opening.size, i => Int(i))
  var done = model.line_from(everyone.filter(it => case.ranges[it] is none))
  model = model.with_detours(done)
  while everyone.first_where(it => not done.has(it)) is some(first) {
    members = model.line_from([first]).sorted().sorted_by(it => -case.opening[it].revenue.units)
    lines = members.map(last => model.line_from([last]))
    best = lines.min_by(line => model.passed_along(line).conflicts_among(members))
      else panic("it has a member")
    model = model.with_detours(best)
    done.extend(members)
  }

  model.with_room_used()
}

// Whether the company could get from where it ends to its median, by these trades together.
fn Model.could_share(self, company: Int, trades: [Trade]) -> Bool {
  movable = trades.filter(it => size_of(it) > 0)
  fresh = Model { case: Case { ..@case, trades: movable }, books: @books, made: [] }
  fresh.shared(company, fresh.trades_of(company)) is not none
}

pub fn Model.obstacle(self, company: Int) -> Obstacle {
  own = @case.trades.filter(it => it.seller == company or it.buyer == company)
  if own.is_empty() { return :no_internal_sales }
  now = own.map(trade => {
    moved = @made.sum(it => if it.1 == trade { it.2 } else { 0 })
    Trade { ..trade, amount: trade.amount + Money.units(moved) }
  })

  var is_limits = false
  for trade in now {
    change = @needed(company, company == trade.seller)
    if is_allowed(trade, change) { return :opposing_targets }
    if trade.amount.units + change > 0 { is_limits = true }
  }

  if @case.allocation is :pro_rata and not @could_share(company, now) {
    if @could_share(company, now.map(it => Trade { ..it, limits: none })) { is_limits = true }
  }

  if is_limits { :price_limits } else { :no_workable_price }
}
