// How a country finds the middle half of the comparables' margins.
import json { Json }
import ./money { Margin, Percent }
import ./range { Range }

// `fewest` is how many margins each way needs.
pub table Quartiles | fewest: Int {
  inclusive         | 1  // a spreadsheet's QUARTILE.INC
  exclusive         | 3  // a spreadsheet's QUARTILE.EXC
  hinges            | 1  // the median of each half, where a middle margin belongs to both
  irs               | 1  // US Treasury Regulation 1.482-1(e)(2)(iii)(C)
}

pub type PooledYears = Int where 1 <= it <= 10

// `years` is how many years of a comparable's accounts go into its margin, ending with the year
// that's tested.
pub data Method { quartiles: Quartiles, years: PooledYears = 1 }
pub Method is Json

// Where the lower quartile is among `count` sorted margins. A position is counted in quarters of a
// step from the first margin, so 6 is halfway from the second margin to the third.
fn Quartiles.lower_position(self, count: Size) -> Int {
  require count >= @fewest

  match self {
    :inclusive => count - 1
    :exclusive => count - 3
    :hinges => (count - 1) / 2 * 2
    :irs => if count % 4 == 0 { count - 2 } else { count / 4 * 4 }
  }
}

fn margin_at(sorted: [Margin], position: Int) -> Margin {
  require sorted.is_sorted(), 0 <= position <= 4 * (sorted.size - 1)
  claim is_at_rank(result, sorted, position + 4)
  claim sorted[position / 4] <= result <= sorted[(position + 3) / 4]

  (left, right) = (sorted[position / 4], sorted[(position + 3) / 4])
  Percent.units(left.units + ((right.units - left.units) * (position % 4) + 2) / 4)
}

// What holds whichever way is used: each value lies between the margins on either side of its mark.
spec fn is_middle_half(range: Range, sorted: [Margin]) -> Bool {
  (last, outer, inner) = (sorted.size - 1, max(sorted.size / 4 - 1, 0), (sorted.size + 2) / 4)
  sorted.size > 0
    and sorted[outer] <= range.lower <= sorted[inner]
    and sorted[last / 2] <= range.median <= sorted[sorted.size / 2]
    and sorted[last - inner] <= range.upper <= sorted[last - outer]
}

// Each way's usual definition of the first, second or third quartile, as a rank among `count`
// sorted margins. Ranks begin at 1, and this is four times the rank.
spec fn Quartiles.rank(self, quartile: Int, count: Int) -> Int {
  half = (count + 1) / 2
  match self {
    :inclusive => (count - 1) * quartile + 4
    :exclusive => (count + 1) * quartile
    :hinges => if quartile == 2 {
      2 * (count + 1)
    } else {
      2 * (half + 1) + if quartile == 3 { 4 * (count - half) } else { 0 }
    }

    // The lowest margin that has that share at or below it. If that's exactly the share, it's
    // averaged with the next.
    :irs => if count * quartile % 4 == 0 {
      count * quartile + 2
    } else {
      (count * quartile / 4 + 1) * 4
    }
  }
}

// A rank that isn't whole is that far along the line between two margins, to the nearest unit.
spec fn is_at_rank(value: Margin, sorted: [Margin], rank: Int) -> Bool {
  sorted.get(rank / 4 - 1) is some(left)
    and sorted.get((rank + 3) / 4 - 1) is some(right)
    and (4 * (value.units - left.units) - (right.units - left.units) * (rank % 4)).abs() <= 2
}

pub spec fn Quartiles.gives(self, range: Range, margins: [Margin]) -> Bool {
  is_at_rank(range.lower, margins.sorted(), @rank(1, margins.size))
    and is_at_rank(range.median, margins.sorted(), @rank(2, margins.size))
    and is_at_rank(range.upper, margins.sorted(), @rank(3, margins.size))
}

// Returns none if there are too few margins. A value between two margins is rounded to four places.
pub fn Quartiles.range_of(self, margins: [Margin]) -> Range? {
  claim (result is none) == (margins.size < @fewest)
  claim if result is some(range) { @gives(range, margins) }
  claim if result is some(range) { is_middle_half(range, margins.sorted()) }

  if margins.size < @fewest { return none }
  sorted = margins.sorted()
  last = 4 * (sorted.size - 1)
  lower = @lower_position(sorted.size)

  // Each of the ways is the same from either end.
  Range {
    lower: margin_at(sorted, lower),
    median: margin_at(sorted, last / 2),
    upper: margin_at(sorted, last - lower),
  }
}
