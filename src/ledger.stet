// A group's books, and the only way to adjust them. The claims on Ledger hold whatever order the
// adjustments are tried in, so src/plan.stet only has to prove that it tries enough of them.
//
// A company is known by its position in the lists.
import ./money { Amount, Books, Money, whole }
import ./range { Range, profit_over }

// The prices that a trade's sales allow. There's no `highest` if one of the sales is unlimited.
// `size` is the total of those that aren't fixed.
pub data Limits { size: Amount, lowest: Amount, highest: Amount? }

// Whether the price may be changed to this.
pub fn Limits.allow(self, price: Money) -> Bool {
  @size > 0 and @lowest <= price and (@highest is not some(most) or price <= most)
}

// All that one company sold to another in the year. It has `limits` if any of its sales is limited.
pub data Trade { seller: Size, buyer: Size, amount: Amount, limits: Limits? = none }
  where seller != buyer and amount > 0,
    limits is not some(it) or 0 < it.lowest <= amount <= (it.highest else amount)

pub spec fn Trade.is_between(self, pair: (Size, Size)) -> Bool {
  @seller == pair.0 and @buyer == pair.1
}

// There's at most one from any seller to any buyer.
pub spec fn are_distinct(trades: [Trade]) -> Bool {
  every pair: (Size, Size) { trades.count(it => it.is_between(pair)) <= 1 }
}

// What trades are compared by.
pub fn Trade.size(self) -> Amount { @limits?.size else @amount }

pub fn Trade.is_fixed(self) -> Bool { @limits is some(limits) and limits.size == 0 }

pub fn Trade.without_limits(self) -> Trade { Trade { ..self, limits: none } }

pub spec fn Trade.may_change_by(self, cents: Int) -> Bool {
  price = @amount.units + cents
  if price <= 0 or not is_amount(price) { return false }
  limits = @limits else return true
  limits.size > 0
    and limits.lowest.units <= price
    and (limits.highest is not some(most) or price <= most.units)
}

pub fn Trade.has(self, company: Int) -> Bool { company == @seller or company == @buyer }

pub fn Trade.partner_of(self, company: Int) -> Size {
  if company == @seller { @buyer } else { @seller }
}

// Each company's own trades, in the order that they're given.
pub fn trades_by_company(company_count: Size, trades: [Trade]) -> List<List<Trade>> {
  claim result.size == company_count
  claim every company, own in result { own == trades.filter(it => it.has(company)) }
  claim every it in trades { it.seller < company_count and it.buyer < company_count }

  var by_company = List.filled(company_count, List<Trade>())
  for trade in trades {
    by_company[trade.seller].push(trade)
    by_company[trade.buyer].push(trade)
  }

  by_company
}

// `change` is added to the trade's price, and so to the seller's revenue and the buyer's costs.
// `company` triggered it, and `before` is what its books were then. A shared adjustment has one of
// these for each trade that it changes.
pub data Adjustment { company: Size, trade: Trade, change: Money, before: Books }

pub spec fn Adjustment.added_revenue(self, company: Int) -> Int {
  if company == @trade.seller { @change.units } else { 0 }
}

pub spec fn Adjustment.added_costs(self, company: Int) -> Int {
  if company == @trade.buyer { @change.units } else { 0 }
}

spec fn total_profit(books: [Books]) -> Int { books.sum(it => it.revenue.units - it.costs.units) }

// What a cent more on a price adds to the `profit_over` the median of one of its sides.
spec fn gain_per_cent(range: Range, is_seller: Bool) -> Int {
  if is_seller { 1_000_000 - range.median.units } else { -1_000_000 }
}

// The change of price, in cents, that brings one side of a trade nearest to its median. Of two that
// are as near, it's the higher.
spec fn nearest_change(range: Range, books: Books, is_seller: Bool) -> Int {
  (gap, gain) = (profit_over(range.median, books), gain_per_cent(range, is_seller))
  if gain > 0 {
    (gain - 2 * gap).floor_div(2 * gain)
  } else if gain < 0 {
    (2 * gap - gain).floor_div(-2 * gain)
  } else {
    0
  }
}

// How far that change leaves the profit from the median, in millionths of a cent.
spec fn gap_after_change(range: Range, books: Books, is_seller: Bool) -> Int {
  profit_over(range.median, books)
    + nearest_change(range, books, is_seller) * gain_per_cent(range, is_seller)
}

// So that `nearest_change` isn't just the code's formula again: no other price would come nearer.
pub proof fn no_price_is_nearer(range: Range, books: Books, other: Books, is_seller: Bool) {
  require if is_seller { other.costs == books.costs } else { other.revenue == books.revenue }
  claim gap_after_change(range, books, is_seller).abs() <= profit_over(range.median, other).abs()

  (gap, gain) = (gap_after_change(range, books, is_seller), gain_per_cent(range, is_seller))
  moved = other.revenue.units - books.revenue.units + other.costs.units - books.costs.units
  cents_off = moved - nearest_change(range, books, is_seller)
  prove profit_over(range.median, other) == gap + cents_off * gain
  prove gain == 0 or 2 * gap.abs() <= gain.abs()
}

spec fn is_amount(cents: Int) -> Bool { 0 <= cents <= 999_999_999_999_999 }

// Whether a price above zero on this trade gives the company its median, within the trade's limits
// and those on an amount.
pub spec fn Ledger.has_workable_price(self, company: Int, trade: Trade) -> Bool {
  some(some(range)) = @ranges.get(company) else return false
  own = @books.get(company) else return false
  seller = @books.get(trade.seller) else return false
  buyer = @books.get(trade.buyer) else return false
  is_seller = company == trade.seller
  change = nearest_change(range, own, is_seller)
  gain_per_cent(range, is_seller) != 0
    and gap_after_change(range, own, is_seller).abs() < 1_000_000
    and trade.may_change_by(change)
    and is_amount(seller.revenue.units + change)
    and is_amount(buyer.costs.units + change)
}

pub spec fn Ledger.is_out_of_range(self, company: Int) -> Bool {
  @ranges.get(company) is some(some(range))
    and @books.get(company) is some(books)
    and range.standing(books) is not :within
}

pub spec fn Ledger.has_triggered(self, company: Int) -> Bool {
  any it in @adjustments { it.company == company }
}

// The company was out of range with just the effects of others' adjustments, and its own leave it
// at the median.
spec fn is_justified(
  it: Adjustment,
  range: Range?,
  opening: Books,
  books: Books,
  all: [Adjustment],
) -> Bool {
  range is some(target)
    and target.standing(it.before) is not :within
    and target.is_at_median(books)
    and it.before.revenue.units == opening.revenue.units + revenue_from_others(all, it.company)
    and it.before.costs.units == opening.costs.units + costs_from_others(all, it.company)
}

pub spec fn revenue_from_others(all: [Adjustment], company: Int) -> Int {
  all.sum(it => if it.company == company { 0 } else { it.added_revenue(company) })
}

pub spec fn costs_from_others(all: [Adjustment], company: Int) -> Int {
  all.sum(it => if it.company == company { 0 } else { it.added_costs(company) })
}

pub spec fn changes_each_price_once(all: [Adjustment]) -> Bool {
  every pair: (Size, Size) { all.count(it => it.trade.is_between(pair)) <= 1 }
}

// A principal has no range. `triggered` says who has triggered an adjustment, and their books don't
// change after that.
pub type Ledger {
  pub readonly ranges: List<Range?>,
  pub readonly opening: List<Books>,
  pub readonly books: List<Books>,
  pub readonly adjustments: List<Adjustment>,
  pub readonly triggered: List<Bool>,
}
  claim @ranges.size == @books.size == @opening.size == @triggered.size
  claim total_profit(@books) == total_profit(@opening)

  // The listed adjustments account for every change to the books.
  claim every company in 0..@books.size {
    @books[company].revenue.units
      == @opening[company].revenue.units + @adjustments.sum(it => it.added_revenue(company))
  }
  claim every company in 0..@books.size {
    @books[company].costs.units
      == @opening[company].costs.units + @adjustments.sum(it => it.added_costs(company))
  }

  claim every it in @adjustments {
    it.company < @books.size
      and @triggered[it.company]
      and is_justified(
        it,
        @ranges[it.company],
        @opening[it.company],
        @books[it.company],
        @adjustments,
      )
  }

  claim every company in 0..@books.size {
    if @triggered[company] {
      any it in @adjustments { it.company == company }
    }
  }

  // Nobody else moves a company once it has triggered an adjustment.
  claim every i in 0..@adjustments.size {
    every j in 0..i {
      @adjustments[i].company == @adjustments[j].company
        or not @adjustments[i].trade.has(@adjustments[j].company)
    }
  }

  // No price is adjusted twice, and none falls to zero or leaves its limits.
  claim changes_each_price_once(@adjustments)
  claim every it in @adjustments {
    it.trade.has(it.company) and it.trade.may_change_by(it.change.units)
  }

// It's the same ledger, with any number of further adjustments.
pub spec fn Ledger.follows(self, earlier: Ledger) -> Bool {
  @opening == earlier.opening
    and @ranges == earlier.ranges
    and earlier.adjustments.is_prefix_of(@adjustments)
}

pub fn Ledger.new(opening: [Books], ranges: [Range?]) -> Ledger {
  require opening.size == ranges.size
  claim result.opening == opening and result.ranges == ranges and result.adjustments.is_empty()

  Ledger {
    ranges: copy ranges,
    opening: copy opening,
    books: copy opening,
    adjustments: [],
    triggered: List.filled(opening.size, false),
  }
}

pub fn Ledger.is_outlier(self, company: Size) -> Bool {
  @ranges[company] is some(range) and not range.accepts(@books[company])
}

// The trade at the price that it has now. Its limits are still those of the submitted price.
pub fn Ledger.repriced(self, trade: Trade) -> Trade {
  made = @adjustments.first_where(it => it.trade == trade) else return trade
  Trade { ..trade, amount: trade.amount + made.change }
}

// A change of price, and the books that it would leave each side with.
pub data Quote { change: Money, seller: Books, buyer: Books }

// The change of price, to the nearest cent, that gives one side of a trade the median margin. A
// seller's revenue moves with the price, so its target is worked out from its costs.
pub fn change_to_median(range: Range, books: Books, is_seller: Bool) -> Money? {
  claim match result {
    some(change) => gain_per_cent(range, is_seller) != 0
      and change.units == nearest_change(range, books, is_seller)
    none => gain_per_cent(range, is_seller) == 0
      or nearest_change(range, books, is_seller) > 999_999_999_999_999
  }

  cost_share = whole - range.median.units
  if is_seller {
    Money.units(try books.costs.units.mul_div(whole, cost_share, :half_up)) - books.revenue
  } else {
    Money.units(try books.revenue.units.mul_div(cost_share, whole, :half_up)) - books.costs
  }
}

fn plus(amount: Amount, change: Money) -> Amount? { Amount.of(try change.checked_add(amount)) }

// What it would take to bring the company to its median by this trade. Returns none if no price
// above zero does that, within the trade's limits and the limit on an amount.
pub fn Ledger.quote(self, company: Size, trade: Trade) -> Quote? {
  require trade.has(company), trade.seller < @books.size, trade.buyer < @books.size
  claim never panics
  claim (result is not none) == @has_workable_price(company, trade)
  claim if result is some(quote) {
    @ranges[company] is some(range)
      and nearest_change(range, @books[company], company == trade.seller) == quote.change.units
      and quote.seller.revenue == @books[trade.seller].revenue + quote.change
      and quote.seller.costs == @books[trade.seller].costs
      and quote.buyer.revenue == @books[trade.buyer].revenue
      and quote.buyer.costs == @books[trade.buyer].costs + quote.change
  }

  range = try @ranges[company]
  is_seller = company == trade.seller
  change = try change_to_median(range, @books[company], is_seller)
  price = try plus(trade.amount, change)
  if trade.limits is some(limits) and not limits.allow(price) { return none }
  seller = Books { ..@books[trade.seller], revenue: try plus(@books[trade.seller].revenue, change) }
  buyer = Books { ..@books[trade.buyer], costs: try plus(@books[trade.buyer].costs, change) }
  if price == 0 or not range.is_at_median(if is_seller { seller } else { buyer }) { return none }
  Quote { change, seller, buyer }
}

// Brings an outlier to its median by changing the price of one of its trades. Returns false, and
// changes nothing, if it isn't an outlier, its partner has triggered an adjustment, or there's no
// such price.
pub fn Ledger.adjust(edit self, company: Size, trade: Trade) -> Bool {
  require trade.has(company)
  claim @opening == old @opening and @ranges == old @ranges
  claim result
    == ((old self).is_out_of_range(company)
      and (old self).has_workable_price(company, trade)
      and not (old self).has_triggered(trade.partner_of(company)))
  claim if result {
    @adjustments.last() is some(made)
      and made.company == company
      and made.trade == trade
      and @adjustments == old @adjustments + [made]
  } else {
    identical(self, old self)
  }

  if not @is_outlier(company) or @triggered[trade.seller] or @triggered[trade.buyer] {
    return false
  }

  quote = @quote(company, trade) else return false
  prove every it in @adjustments { not trade.has(it.company) }
  prove revenue_from_others(@adjustments, company)
    == @adjustments.sum(it => it.added_revenue(company))
  prove costs_from_others(@adjustments, company) == @adjustments.sum(it => it.added_costs(company))
  prove @ranges[company] is some(range)
    and range.is_at_median(if company == trade.seller { quote.seller } else { quote.buyer })
  @adjustments.push(Adjustment { company, trade, change: quote.change, before: @books[company] })
  @books[trade.seller] = quote.seller
  @books[trade.buyer] = quote.buyer
  @triggered[company] = true
  true
}

fn post(edit books: List<Books>, entries: [Adjustment]) {
  claim books.size == old books.size and total_profit(books) == total_profit(old books)
  claim every company, now in books {
    now.revenue.units
        == (old books)[company].revenue.units + entries.sum(it => it.added_revenue(company))
      and now.costs.units
        == (old books)[company].costs.units + entries.sum(it => it.added_costs(company))
  }

  for it in entries {
    books[it.trade.seller].revenue += it.change
    books[it.trade.buyer].costs += it.change
  }
}

// The books that these entries would leave everyone with.
pub fn Ledger.books_after(self, entries: [Adjustment]) -> List<Books> {
  var books = copy @books
  post(edit books, entries)
  books
}

// Whether the entries are the company's, keep within their limits, and together give it its median.
pub spec fn Ledger.are_shares(self, company: Int, entries: [Adjustment]) -> Bool {
  some(some(range)) = @ranges.get(company) else return false
  own = @books.get(company) else return false
  revenue = own.revenue.units + entries.sum(it => it.added_revenue(company))
  costs = own.costs.units + entries.sum(it => it.added_costs(company))
  ((revenue - costs) * 1_000_000 - range.median.units * revenue).abs() < 1_000_000
    and changes_each_price_once(entries)
    and every it in entries {
      it.company == company
        and it.before == own
        and it.trade.has(company)
        and it.trade.may_change_by(it.change.units)
    }
}

// Brings an outlier to its median by changing several prices. Returns false, and changes nothing,
// if it isn't an outlier or one of the partners has triggered an adjustment.
pub fn Ledger.adjust_together(edit self, company: Size, entries: [Adjustment]) -> Bool {
  proved require @are_shares(company, entries)
  claim @opening == old @opening and @ranges == old @ranges
  claim if result {
    @adjustments == old @adjustments + entries and not @is_out_of_range(company)
  } else {
    identical(self, old self)
  }

  claim every other, books in @books {
    books == (old @books)[other] or any it in entries { it.trade.has(other) }
  }

  if not @is_outlier(company) or entries.any(it => @triggered[it.trade.partner_of(company)]) {
    return false
  }

  spec earlier = @adjustments
  prove not @triggered[company] and entries.size > 0
  prove every it in earlier {
    it.company != company and every new in entries { not new.trade.has(it.company) }
  }

  prove revenue_from_others(earlier, company) == earlier.sum(it => it.added_revenue(company))
  prove costs_from_others(earlier, company) == earlier.sum(it => it.added_costs(company))
  post(edit @books, entries)
  prove @ranges[company] is some(range) and range.is_at_median(@books[company])
  prove every it in earlier {
    is_justified(
      it,
      @ranges[it.company],
      @opening[it.company],
      @books[it.company],
      earlier + entries,
    )
  } by {
    leave_alone(earlier, entries, it.company)
    prove @books[it.company] == (old @books)[it.company]
  }

  prove every it in entries {
    is_justified(
      it,
      @ranges[it.company],
      @opening[it.company],
      @books[it.company],
      earlier + entries,
    )
  } by {
    leave_alone(earlier, entries, company)
  }

  @adjustments.extend(entries)
  @triggered[company] = true
  true
}

// A company's own entries, and those that don't touch it, add nothing to the effects of others.
proof fn leave_alone(earlier: [Adjustment], entries: [Adjustment], company: Size) {
  require every it in entries { it.company == company or not it.trade.has(company) }
  claim revenue_from_others(earlier + entries, company) == revenue_from_others(earlier, company)
  claim costs_from_others(earlier + entries, company) == costs_from_others(earlier, company)
}
