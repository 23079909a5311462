// Amounts, a year's accounts, and the margin that they give.
import json { Json }

pub type Money = Decimal(2)

// The limit is 15 digits, which is as many as every JSON reader keeps exactly.
pub type Amount = Money where 0 <= it <= 9_999_999_999_999.99

pub const max_amount: Amount = 9_999_999_999_999.99

pub type Percent = Decimal(4)

// A Percent's units in 100%.
pub const whole = 1_000_000

// Profit as a percentage of revenue.
pub type Margin = Percent where -100_000_000 <= it <= 100

pub data Books { revenue: Amount, costs: Amount }
pub Books is Json

pub fn Books.profit(self) -> Money { @revenue - @costs }

// These take cents. A margin's unit is a millionth of revenue, and a loss may round to a million
// times the revenue.
pub spec fn has_margin(revenue: Int, costs: Int) -> Bool {
  revenue > 0 and 2 * ((costs - revenue) * 1_000_000 - 1_000_000_000_000 * revenue) < revenue
}

pub spec fn is_margin_of(margin: Margin, revenue: Int, costs: Int) -> Bool {
  2 * (margin.units * revenue - (revenue - costs) * 1_000_000).abs() <= revenue
}

// Returns the margin to four places. There's none without revenue, or if the loss is over a million
// times the revenue.
pub fn margin_of(revenue: Money, costs: Money) -> Margin? {
  require revenue >= 0 and costs >= 0
  claim if result is some(margin) { is_margin_of(margin, revenue.units, costs.units) }
  claim (result is not none) == has_margin(revenue.units, costs.units)

  units = try (revenue - costs).units.mul_div(whole, revenue.units, :half_up)
  Margin.of(Percent.units(units))
}

pub fn Books.margin(self) -> Margin? {
  claim if result is some(margin) { is_margin_of(margin, @revenue.units, @costs.units) }
  claim (result is not none) == has_margin(@revenue.units, @costs.units)

  margin_of(@revenue, @costs)
}

expect margin_of(300, 280) == 6.6667
expect margin_of(300, 320) == -6.6667
expect margin_of(9_999_999_999_999.99, 0) == 100
expect margin_of(0, 0) is none
expect margin_of(0.01, 9_999_999_999_999.99) is none
