fn shares(total: Int, parts: [(Int, Int)]) -> List<Int> {
  split(total, parts.map(((size, leeway)) => Part { size, leeway }))
}

test "shares are in proportion to size" {
  expect shares(100, [(3, 100), (1, 100)]) == [75, 25]
  expect shares(0, [(3, 100), (1, 0)]) == [0, 0] and shares(0, []) == []
}

test "the cents left over go to the largest remainders, and then to the earlier part" {
  expect shares(100, [(4, 100), (2, 100), (1, 100)]) == [57, 29, 14]
  expect shares(2, [(1, 100), (3, 100)]) == [1, 1]
  expect shares(2, [(3, 100), (1, 100)]) == [2, 0]
}

test "the excess of one share can take another to its limit" {
  expect shares(90, [(1, 100), (1, 35), (1, 10)]) == [45, 35, 10]
  expect shares(145, [(1, 100), (1, 35), (1, 10)]) == [100, 35, 10]
}

test "a share is stopped before it's rounded" {
  // The first would be 1.4. Stopping it leaves 2.57 and 3.43, where the others had 2.4 and 3.2.
  expect shares(7, [(7, 1), (12, 9), (16, 9)]) == [1, 3, 3]
}

test "the largest amounts don't overflow" {
  most = 999_999_999_999_999
  expect shares(most, List.filled(499, (most, most))).sum() == most
}

type Small = Int where 0 <= it <= 40

// This doesn't follow the steps. It looks for what an analyst would complain of.
test "no part takes more than its leeway, and one with leeway to spare takes its proportion" (
  drawn: List<(Small, Small)>,
  part_of_all: u8,
) {
  parts = drawn.map(((size, leeway)) => Part { size: size + 1, leeway })
  total = parts.sum(it => it.leeway) * part_of_all / 255
  found = split(total, parts)
  expect found.sum() == total
  for i, one in parts {
    expect 0 <= found[i] <= one.leeway
    if found[i] == one.leeway { continue }
    for j, other in parts {
      expect (found[i] + 1) * other.size > (found[j] - 1) * one.size
    }
  }
}

// Each part is its size, its leeway and its share.
fn moved(least: Int, parts: [(Int, Int, Int)]) -> List<Int> {
  var found = parts.map(it => it.2)
  move_small_shares(edit found, parts.map(((size, leeway, _)) => Part { size, leeway }), least)
  found
}

test "each share that's under the least goes to the largest part, and an equal one stays" {
  expect moved(5, [(3, 99, 3), (50, 99, 50), (4, 99, 4), (5, 99, 5)]) == [0, 57, 0, 5]
  expect moved(0, [(3, 99, 3), (50, 99, 50)]) == [3, 50] and moved(5, []) == []
}

test "the largest part is by size, or else the earlier, and keeps its share however small" {
  expect moved(5, [(1, 99, 1), (2, 99, 2), (2, 99, 2)]) == [0, 5, 0]
  expect moved(5, [(8, 99, 40), (9, 3, 2), (1, 1, 1)]) == [40, 3, 0]
}

test "small shares move whole, the smallest first and then the earlier, while there's leeway" {
  expect moved(5, [(50, 59, 50), (4, 99, 4), (3, 99, 3), (2, 99, 2)]) == [59, 0, 0, 0]
  expect moved(5, [(50, 58, 50), (4, 99, 4), (3, 99, 3), (2, 99, 2)]) == [55, 4, 0, 0]
  expect moved(5, [(50, 55, 50), (3, 99, 3), (3, 99, 3)]) == [53, 0, 3]
  expect moved(5, [(50, 50, 50), (20, 99, 20), (3, 99, 3)]) == [50, 20, 3]
}
