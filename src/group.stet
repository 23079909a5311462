// What an analyst submits, and the checks that its accounts and its sales agree.
import json { Json }
import ./ledger { Trade }
import ./money { Amount, Books, Money }
import ./refusals { misfit }
import ./values { Code, CountryCode, Title, Year }

// Revenue and costs include the company's internal sales and purchases. A principal has to be
// marked as one, so that a forgotten rule set can't leave a company untested.
pub data Company {
  id: Code,
  country: CountryCode,
  revenue: Amount,
  costs: Amount,
  rule_set: Code? = none,
  principal: Bool = false,
} where principal == (rule_set is none), "needs either a rule_set or principal: true"

pub fn Company.books(self) -> Books { Books { revenue: @revenue, costs: @costs } }

pub type Price = Amount where it > 0

pub data Sale { seller: Code, buyer: Code, amount: Price }

pub type Companies = List<Company> where 1 <= it.size <= 500, "must have 1 to 500 companies"
pub type Sales = List<Sale> where it.size <= 5_000, "must have at most 5,000 sales"

pub data Group { name: Title, year: Year, companies: Companies, sales: Sales }
pub Group is Json

fn Group.positions(self) -> Map<Text, Size> {
  var positions = Map<Text, Size>()
  for at, company in @companies {
    if positions.has(company.id) {
      fail misfit("companies[{at}].id", "is used twice", "duplicate_company")
    }

    if not company.principal and company.revenue == 0 {
      fail misfit("companies[{at}].revenue", "can't be zero in a tested company", "no_revenue")
    }

    positions[company.id] = at
  }

  positions
}

fn find(positions: Map<Text, Size>, id: Str, field: Str) -> Size {
  positions.get(id) else fail misfit(field, "isn't one of the companies", "unknown_company")
}

// Adds up the sales into one trade for each seller and buyer. Fails with 422 if they don't fit the
// accounts.
pub fn Group.trades(self) -> List<Trade> {
  positions = @positions()
  var totals = Map<(Size, Size), Money>()

  // What's left of each company's accounts once the sales so far are taken out.
  var external = @companies.map(it => it.books())
  for at, sale in @sales {
    seller = find(positions, sale.seller, "sales[{at}].seller")
    buyer = find(positions, sale.buyer, "sales[{at}].buyer")
    if seller == buyer {
      fail misfit("sales[{at}].buyer", "is also the seller", "sale_to_self")
    }

    external[seller].revenue = Amount.of(external[seller].revenue - sale.amount) else fail misfit(
      "companies[{seller}].revenue",
      "is less than its internal sales",
      "sales_over_revenue",
    )
    external[buyer].costs = Amount.of(external[buyer].costs - sale.amount) else fail misfit(
      "companies[{buyer}].costs",
      "is less than its internal purchases",
      "purchases_over_costs",
    )
    totals.get_or_insert((seller, buyer), 0) += sale.amount
  }

  totals.map((pair, amount) => Trade { seller: pair.0, buyer: pair.1, amount })
}
