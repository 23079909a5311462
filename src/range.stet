// A range of acceptable margins, and where a company stands against it.
import json { Json }
import ./money { Books, Margin, whole }

pub data Range { lower: Margin, median: Margin, upper: Margin } where lower <= median <= upper
pub Range is Json

pub type Standing = below | within | above

// How much more profit the books show than that margin would give. A margin's unit is a millionth
// of revenue, so this is in millionths of a cent.
pub spec fn profit_over(margin: Margin, books: Books) -> Int {
  (books.revenue.units - books.costs.units) * 1_000_000 - margin.units * books.revenue.units
}

// Whether the profit is less than a cent from what the median margin would give.
pub fn Range.is_at_median(self, books: Books) -> Bool {
  claim result == (profit_over(@median, books).abs() < 1_000_000)

  gap = i128(books.profit().units) * whole - i128(@median.units) * books.revenue.units
  -whole < gap < whole
}

// Both ends of the range are inside it. So is the median to the cent, since a very small company
// may have no profit in whole cents that falls between the ends.
pub fn Range.standing(self, books: Books) -> Standing {
  claim (result is :within)
    == (@is_at_median(books) or (books.margin() is some(margin) and @lower <= margin <= @upper))
  claim (result is :above)
    == (not @is_at_median(books) and books.margin() is some(margin) and margin > @upper)

  // Whatever the rounding, a company is only called low or high if its exact margin is.
  claim if result is :below { profit_over(@lower, books) < 0 }
  claim if result is :above { profit_over(@upper, books) > 0 }

  if @is_at_median(books) { return :within }

  // Only a loss can be too large to have a margin.
  margin = books.margin() else return :below
  if margin < @lower { :below } else if margin > @upper { :above } else { :within }
}

pub fn Range.accepts(self, books: Books) -> Bool { @standing(books) is :within }

test "both ends of a range are inside it" {
  range = Range { lower: 2, median: 3, upper: 4 }
  expect range.standing(Books { revenue: 1000, costs: 980.01 }) == :below
  expect range.standing(Books { revenue: 1000, costs: 980 }) == :within
  expect range.standing(Books { revenue: 1000, costs: 960 }) == :within
  expect range.standing(Books { revenue: 1000, costs: 959.99 }) == :above
  expect range.standing(Books { revenue: 0, costs: 5 }) == :below
}

test "a range that's narrower than a cent accepts the median to the cent" {
  range = Range { lower: 3.3333, median: 3.3333, upper: 3.3333 }
  expect range.standing(Books { revenue: 100, costs: 96.67 }) == :within
  expect range.standing(Books { revenue: 100, costs: 96.68 }) == :below
}
