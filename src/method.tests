fn quartiles_of(way: Quartiles, margins: [Margin]) -> Text {
  range = way.range_of(margins) else return "none"
  [range.lower, range.median, range.upper].map(it => it.text().without_trailing_zeros()).join(" ")
}

test "each way gives its published quartiles" {
  odd: List<Margin> = [6, 7, 15, 36, 39, 40, 41, 42, 43, 47, 49]
  expect quartiles_of(:inclusive, odd) == "25.5 40 42.5"
  expect quartiles_of(:exclusive, odd) == "15 40 43"
  expect quartiles_of(:hinges, odd) == "25.5 40 42.5"
  expect quartiles_of(:irs, odd) == "15 40 43"

  unsorted: List<Margin> = [12, 1, 9, 2, 8, 4, 10, 7]
  expect quartiles_of(:inclusive, unsorted) == "3.5 7.5 9.25"
  expect quartiles_of(:exclusive, unsorted) == "2.5 7.5 9.75"
  expect quartiles_of(:hinges, unsorted) == "3 7.5 9.5"
  expect quartiles_of(:irs, unsorted) == "3 7.5 9.5"
}

test "too few margins give no range" {
  expect quartiles_of(each(Quartiles.all), []) == "none"
  expect quartiles_of(:exclusive, [1, 2]) == "none"
  expect quartiles_of(:inclusive, [-5]) == "-5 -5 -5"
}

// The claims read `fewest` too, so they'd still hold if it were raised.
test "one margin is enough for a range, or three by the exclusive way" {
  expect quartiles_of(each(:inclusive, :hinges, :irs), [7]) == "7 7 7"
  expect quartiles_of(:exclusive, [1, 2, 3]) == "1 2 3"
}

// The rest is a model in floats, written from each way's usual definition. Ranks begin at 1.
fn at_rank(sorted: [F64], rank: F64) -> F64 {
  below = rank.floor().to_int() else panic("a rank is small")
  if rank == rank.floor() { return sorted[below - 1] }
  sorted[below - 1] + (rank - rank.floor()) * (sorted[below] - sorted[below - 1])
}

fn middle(sorted: [F64]) -> F64 {
  (sorted[(sorted.size - 1) / 2] + sorted[sorted.size / 2]) / 2.0
}

fn model_quartile(way: Quartiles, sorted: [F64], share: F64) -> F64 {
  n = sorted.size
  match way {
    :inclusive => at_rank(sorted, F64(n - 1) * share + 1.0)
    :exclusive => at_rank(sorted, F64(n + 1) * share)
    :hinges => middle(if share < 0.5 { sorted[..(n + 1) / 2] } else { sorted[n / 2..] })
    :irs => {
      // The lowest result that has at least this share at or below it. If that's exactly the share,
      // it's averaged with the next.
      var count = 1
      while F64(count) < F64(n) * share { count += 1 }
      if F64(count) == F64(n) * share {
        middle(sorted[count - 1..count + 1])
      } else {
        sorted[count - 1]
      }
    }
  }
}

fn is_nearest(margin: Margin, units: F64) -> Bool { (F64(margin.units) - units).abs() <= 0.5 }

test "each way agrees with its definition" (way: Quartiles, margins: List<Margin>) {
  range = way.range_of(margins) else return
  sorted = margins.sorted().map(margin => F64(margin.units))
  expect is_nearest(range.lower, model_quartile(way, sorted, 0.25))
  expect is_nearest(range.median, middle(sorted))
  expect is_nearest(range.upper, model_quartile(way, sorted, 0.75))
}

test "at most a quarter of the margins, rounded up, fall off each end" (
  way: Quartiles,
  margins: List<Margin>,
) {
  range = way.range_of(margins) else return
  expect margins.count(margin => margin < range.lower) <= margins.size.ceil_div(4)
  expect margins.count(margin => margin > range.upper) <= margins.size.ceil_div(4)
}
