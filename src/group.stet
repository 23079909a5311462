// What an analyst submits, and the checks that its accounts and its sales agree.
import json { Json }
import ./ledger { Limits, Trade, are_distinct }
import ./money { Amount, Books, Money, Percent, max_amount, whole }
import ./refusals { misfit }
import ./sharing { Allocation }
import ./values { Code, CountryCode, Title, Year }

// Revenue and costs include the company's internal sales and purchases. A principal has to be
// marked as one, so that a forgotten rule set can't leave a company untested.
pub data Company {
  id: Code,
  country: CountryCode,
  revenue: Amount,
  costs: Amount,
  rule_set: Code? = none,
  principal: Bool = false,
} where principal == (rule_set is none), "needs either a rule_set or principal: true"

pub fn Company.books(self) -> Books { Books { revenue: @revenue, costs: @costs } }

pub type Price = Amount where it > 0

// How far a sale's price may rise or fall, as a percentage of its amount.
pub type MaxChange = Percent where 0 <= it <= 1_000

pub data Sale { seller: Code, buyer: Code, amount: Price, max_change: MaxChange? = none }

pub type Companies = List<Company> where 1 <= it.size <= 500, "must have 1 to 500 companies"
pub type Sales = List<Sale> where it.size <= 5_000, "must have at most 5,000 sales"

// `max_change` applies to the sales that have none of their own.
pub data Group {
  name: Title,
  year: Year,
  companies: Companies,
  sales: Sales,
  max_change: MaxChange? = none,
  allocation: Allocation = :largest,
  min_share: Amount = 0,
}

pub Group is Json

// The total of the submitted sales from one company to another, in cents.
pub spec fn total_sold(sales: [Sale], seller: Str, buyer: Str) -> Int {
  sales.sum(it => if it.seller == seller and it.buyer == buyer { it.amount.units } else { 0 })
}

pub spec fn Group.sales_between(self, seller: Str, buyer: Str) -> [Sale] {
  @sales.filter(it => it.seller == seller and it.buyer == buyer)
}

pub spec fn Group.is_limited(self, sale: Sale) -> Bool {
  sale.max_change is not none or @max_change is not none
}

pub spec fn Group.is_fixed(self, sale: Sale) -> Bool {
  (sale.max_change else @max_change) is some(percent) and percent == 0
}

// In cents. This says nothing of a sale that isn't limited.
spec fn Group.may_rise(self, sale: Sale) -> Int {
  sale.amount.units * (sale.max_change?.units else @max_change?.units else 0) / 1_000_000
}

spec fn Group.may_fall(self, sale: Sale) -> Int {
  if @is_limited(sale) { min(@may_rise(sale), sale.amount.units) } else { sale.amount.units }
}

// Whether these are the lowest and highest prices to show for a trade that's made of `sales`.
pub spec fn Group.are_limits_of(self, sales: [Sale], lowest: Amount?, highest: Amount?) -> Bool {
  if sales.all(it => not @is_limited(it)) { return lowest is none and highest is none }
  lowest is some(least)
    and least.units == max(sales.sum(it => it.amount.units - @may_fall(it)), 1)
    and (highest is not none) == sales.all(it => @is_limited(it))
    and if highest is some(most) {
      most.units == min(sales.sum(it => it.amount.units + @may_rise(it)), 999_999_999_999_999)
    }
}

spec fn internal_sales(sales: [Sale], id: Str) -> Int {
  sales.sum(it => if it.seller == id { it.amount.units } else { 0 })
}

spec fn internal_purchases(sales: [Sale], id: Str) -> Int {
  sales.sum(it => if it.buyer == id { it.amount.units } else { 0 })
}

pub spec fn Group.has_distinct_ids(self) -> Bool {
  every i in 0..@companies.size {
    every j in 0..i { @companies[i].id != @companies[j].id }
  }
}

spec fn Group.has_company(self, id: Str) -> Bool {
  any it in @companies { it.id == id }
}

// What it takes for a group's figures to agree.
pub spec fn Group.is_consistent(self) -> Bool {
  @has_distinct_ids()
    and every it in @companies { it.principal or it.revenue > 0 }
    and every it in @sales {
      @has_company(it.seller) and @has_company(it.buyer) and it.seller != it.buyer
    }
    and every it in @companies {
      internal_sales(@sales, it.id) <= it.revenue.units
        and internal_purchases(@sales, it.id) <= it.costs.units
    }
}

// The trade is all that its seller sold to its buyer, which is something, and has the limits of
// those sales.
pub spec fn Group.is_trade(self, trade: Trade) -> Bool {
  trade.seller < @companies.size
    and trade.buyer < @companies.size
    and trade.amount > 0
    and trade.amount.units
      == total_sold(@sales, @companies[trade.seller].id, @companies[trade.buyer].id)
    and @has_own_limits(trade)
}

pub spec fn Group.has_own_limits(self, trade: Trade) -> Bool {
  seller = @companies.get(trade.seller) else return false
  buyer = @companies.get(trade.buyer) else return false
  sales = @sales_between(seller.id, buyer.id)
  @are_limits_of(sales, trade.limits?.lowest, trade.limits?.highest)
    and trade.is_fixed() == sales.all(it => @is_fixed(it))
}

// These are the sales from the company at one position to that at another, and there's at least
// one.
spec fn Group.are_all_sales(self, sales: [Sale], seller: Size, buyer: Size) -> Bool {
  seller < @companies.size
    and buyer < @companies.size
    and sales.size > 0
    and sales == @sales_between(@companies[seller].id, @companies[buyer].id)
}

fn Group.positions(self) -> Map<Text, Size> {
  claim succeeds
    == (@has_distinct_ids() and every it in @companies { it.principal or it.revenue > 0 })
  claim if succeeds {
    every at, it in @companies { result.get(it.id) == at }
  }

  claim if succeeds {
    every id, at in result { at < @companies.size and @companies[at].id == id }
  }

  var positions = Map<Text, Size>()
  for at, company in @companies {
    invariant every i in 0..at { positions.get(@companies[i].id) == i }
    invariant every id, i in positions { i < at and @companies[i].id == id }

    if positions.has(company.id) {
      fail misfit("companies[{at}].id", "is used twice", "duplicate_company")
    }

    if not company.principal and company.revenue == 0 {
      fail misfit("companies[{at}].revenue", "can't be zero in a tested company", "no_revenue")
    }

    positions[company.id] = at
  }

  positions
}

fn find(positions: Map<Text, Size>, id: Str, field: Str) -> Size {
  positions.get(id) else fail misfit(field, "isn't one of the companies", "unknown_company")
}

// The sales from each seller to each buyer, by those companies' positions, in the order of their
// first sales. Fails with 422 if they don't fit the accounts.
fn Group.checked_sales(self) -> Map<(Size, Size), List<Sale>> {
  claim succeeds == @is_consistent()
  claim if succeeds {
    every pair, sales in result { @are_all_sales(sales, pair.0, pair.1) }
  }

  claim if succeeds {
    every sale in @sales {
      any pair, _ in result {
        @companies[pair.0].id == sale.seller and @companies[pair.1].id == sale.buyer
      }
    }
  }

  positions = @positions()
  var by_pair = Map<(Size, Size), List<Sale>>()

  // What's left of each company's accounts once the sales so far are taken out.
  var external = @companies.map(it => it.books())
  for at, sale in @sales {
    invariant external.size == @companies.size
    invariant every i, it in @companies {
      external[i].revenue.units == it.revenue.units - internal_sales(@sales[..at], it.id)
        and external[i].costs.units == it.costs.units - internal_purchases(@sales[..at], it.id)
    }

    invariant every pair, sales in by_pair {
      pair.0 < @companies.size and pair.1 < @companies.size and sales.size > 0
    }

    invariant every i in 0..@companies.size {
      every j in 0..@companies.size {
        (by_pair.get((i, j)) else []) == @sales[..at].filter(
          it => it.seller == @companies[i].id and it.buyer == @companies[j].id
        )
      }
    }

    invariant every it in @sales[..at] {
      positions.get(it.seller) is some(i)
        and positions.get(it.buyer) is some(j)
        and i != j
        and by_pair.has((i, j))
    }

    seller = find(positions, sale.seller, "sales[{at}].seller")
    buyer = find(positions, sale.buyer, "sales[{at}].buyer")
    if seller == buyer {
      fail misfit("sales[{at}].buyer", "is also the seller", "sale_to_self")
    }

    external[seller].revenue = Amount.of(external[seller].revenue - sale.amount) else fail misfit(
      "companies[{seller}].revenue",
      "is less than its internal sales",
      "sales_over_revenue",
    )
    external[buyer].costs = Amount.of(external[buyer].costs - sale.amount) else fail misfit(
      "companies[{buyer}].costs",
      "is less than its internal purchases",
      "purchases_over_costs",
    )
    by_pair.get_or_insert((seller, buyer), []).push(sale)
  }

  by_pair
}

fn Group.max_change_of(self, sale: Sale) -> MaxChange? { sale.max_change else @max_change }

// The limits of the trade that these sales make up. Each sale's are rounded before they're added.
fn Group.limits_of(self, sales: [Sale]) -> Limits? {
  claim @are_limits_of(sales, result?.lowest, result?.highest)
  claim if result is some(limits) { (limits.size == 0) == sales.all(it => @is_fixed(it)) }

  if sales.all(it => @max_change_of(it) is none) { return none }
  var lowest: Money = 0, highest: Money = 0
  for sale in sales {
    percent = @max_change_of(sale) else continue
    leeway = sale.amount.mul_div(percent.units, whole, :down) else panic("ten amounts fit")
    lowest += max(sale.amount - leeway, 0)
    highest += sale.amount + leeway
  }

  has_highest = sales.all(it => @max_change_of(it) is not none)
  Limits {
    size: sales.sum(it => if @max_change_of(it) == 0 { Money(0) } else { it.amount }),
    lowest: max(lowest, 0.01),
    highest: if has_highest { min(highest, max_amount) } else { none },
  }
}

// Makes one trade of all the sales from a seller to a buyer.
fn Group.trade_of(self, seller: Size, buyer: Size, sales: [Sale]) -> Trade {
  proved require @are_all_sales(sales, seller, buyer)
  claim result.seller == seller and result.buyer == buyer and @is_trade(result)

  amount = sales.sum(it => Money.units(it.amount.units))
  Trade { seller, buyer, amount, limits: @limits_of(sales) }
}

// Adds up the sales into one trade for each seller and buyer. Fails with 422 if they don't fit the
// accounts.
pub fn Group.trades(self) -> List<Trade> {
  claim succeeds == @is_consistent()
  claim if succeeds {
    every trade in result { @is_trade(trade) }
  }

  claim if succeeds { are_distinct(result) }

  // No sale is left out.
  claim if succeeds {
    every sale in @sales {
      any trade in result {
        @companies[trade.seller].id == sale.seller and @companies[trade.buyer].id == sale.buyer
      }
    }
  }

  trades = @checked_sales().map((pair, sales) => @trade_of(pair.0, pair.1, sales))
  proof differ_in_pairs(trades)
  trades
}

// The rest only helps the proofs.
proof fn differ_in_pairs(trades: [Trade]) {
  require every i in 0..trades.size {
    every j in 0..i {
      trades[i].seller != trades[j].seller or trades[i].buyer != trades[j].buyer
    }
  }

  claim are_distinct(trades)

  if trades.size > 0 { differ_in_pairs(trades[..trades.size - 1]) }
}
