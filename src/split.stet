// Splits an amount in proportion, among parts that can each take only so much. All of it is in
// cents.
import decimal

// `leeway` is the most that the part can take.
pub data Part { size: Int, leeway: Int } where size > 0 and leeway >= 0

// Shares are in proportion to size. One that would be over its part's leeway stops there, and the
// excess is shared among the others in the same way. The rest are rounded down, and the cents left
// over go one each to the largest remainders, with ties to the earlier part.
pub fn split(total: Int, parts: [Part]) -> List<Int> {
  require 0 <= total <= parts.sum(it => it.leeway)
  claim result.size == parts.size and result.sum() == total
  claim every at, part in parts { 0 <= result[at] <= part.leeway }

  // A part that has stopped has its share, and no weight.
  var shares = List.filled(parts.size, 0), weights = parts.map(it => it.size)
  var left = total, weight = weights.sum()
  loop {
    invariant are_stopped_or_open(parts, shares, weights)
    invariant left == total - shares.sum() >= 0 and weight == weights.sum()

    weight_before = weight
    for at, part in parts {
      invariant are_stopped_or_open(parts, shares, weights)
      invariant left == total - shares.sum() >= 0 and weight == weights.sum() <= weight_before
      invariant if weight == weight_before {
        every i in 0..at {
          weights[i] == 0 or left * weights[i] < parts[i].leeway * weight
        }
      }

      if weights[at] > 0 and i128(left) * part.size >= i128(part.leeway) * weight {
        prove part.size <= weight
        prove part.leeway <= left
        (shares[at], weights[at]) = (part.leeway, 0)
        left -= part.leeway
        weight -= part.size
      }
    }

    if weight == weight_before { break }
  }

  if weight == 0 { return shares }
  rest = decimal.split_by_weights(left, weights) else panic("some part has weight")

  for at, more in rest { shares[at] += more }

  shares
}

// Adds each share that's under `least` to that of the largest part, with ties to the earlier one.
// The largest never goes over its leeway. So shares move whole, the smallest first, while they fit.
pub fn move_small_shares(edit shares: List<Int>, parts: [Part], least: Int) {
  proved require are_within_leeway(shares, parts)
  claim are_within_leeway(shares, parts) and shares.sum() == (old shares).sum()
  claim if least == 0 { shares == old shares }

  // Only a small share leaves its part, and only the largest part gains.
  claim every at, it in old shares {
    is_largest(parts, at) or shares[at] == it or (it < least and shares[at] == 0)
  }

  // A small share is only left if the largest has no leeway for it.
  claim every largest, part in parts {
    every at, it in shares {
      if is_largest(parts, largest) and at != largest and 0 < it < least {
        shares[largest] + it > part.leeway
      }
    }
  }

  if least == 0 { return }  // A plan is tried many times over, so this case has to cost nothing.
  largest = parts.find_max_by(it => it.size) else return
  small =
    List.filled_by(parts.size, at => Size(at)).filter(at => at != largest and shares[at] < least)
  smallest_first = small.sorted_by(it => shares[it])
  for done, at in smallest_first {
    invariant every it in smallest_first[..done] {
      shares[it] == 0 or shares[largest] + shares[it] > parts[largest].leeway
    }

    if shares[largest] + shares[at] <= parts[largest].leeway {
      shares[largest] += shares[at]
      shares[at] = 0
    }
  }
}

spec fn are_within_leeway(shares: [Int], parts: [Part]) -> Bool {
  shares.size == parts.size and every at, it in parts { 0 <= shares[at] <= it.leeway }
}

spec fn is_largest(parts: [Part], at: Int) -> Bool {
  own = parts.get(at) else return false
  every i, it in parts { it.size < own.size or (it.size == own.size and at <= i) }
}

spec fn are_stopped_or_open(parts: [Part], shares: [Int], weights: [Int]) -> Bool {
  shares.size == weights.size == parts.size and every at, it in parts {
    (shares[at] == it.leeway and weights[at] == 0) or (shares[at] == 0 and weights[at] == it.size)
  }
}
