import ./fixtures { FewDrives }

test "no visits have one order" { expect choose([], 1).is_empty() }

test "on one drive, the longest goes first, and ties go by label" {
  expect choose([2, 3, 2, 5], 1) == [3, 1, 0, 2]
}

// Longest first would finish at 7, and this finishes at 6.
test "of the orders that finish soonest, it takes the best-ranked" {
  expect choose([3, 2, 3, 2, 2], 2) == [0, 1, 3, 2, 4]
}

// Longest first finishes at 14 for the eight and at 15 for the nine, where 12 would do.
test "eight visits are searched, and nine aren't" {
  expect choose([4, 4, 4, 5, 5, 6, 6, 12], 4) == [7, 5, 6, 0, 1, 3, 4, 2]
  nine = [4, 4, 4, 5, 5, 6, 6, 7, 7]
  expect choose(nine, 4) == [7, 8, 5, 6, 3, 4, 0, 1, 2]
}

// Longest first would finish at 15, and this finishes at 12.
test "more than eight visits go in label order if that's sooner" {
  expect choose([7, 7, 6, 4, 4, 6, 5, 5, 4], 4) == [0, 1, 2, 3, 4, 5, 6, 7, 8]
}

// The plain version lists every order of the visits that are left.
fn all_orders(left: [Int]) -> List<List<Int>> {
  if left.is_empty() { return [[]] }
  left.flat_map(first => {
    all_orders(left.filter(visit => visit != first)).map(rest => [first].list() + rest)
  })
}

test "the orders are numbered as a dictionary would list them" {
  ranked = [5, 2, 7, 0, 3, 1, 6, 4][..each(0..=8)].list()
  expect List.filled_by(order_counts[ranked.size], number => nth_order(ranked, number))
    == all_orders(ranked)
}

fn plain_finish_ms(order: [Int], lengths_ms: [Int], drives: DriveCount) -> Int {
  var ends = List.filled(drives, 0)
  for visit in order {
    ends[0] += lengths_ms[visit]
    ends.sort()
  }

  ends[drives - 1]
}

type Length = Int where 3 <= it <= 9
type FewLengths = List<Length> where 4 <= it.size <= 6

test "a few visits get the order that the plain version picks" (
  drawn: FewLengths,
  drives: FewDrives,
) {
  lengths = drawn.map(length => Int(length))
  best = all_orders(List.filled_by(lengths.size, at => at)).min_by(order => {
    (plain_finish_ms(order, lengths, drives), order.map(visit => (-lengths[visit], visit)))
  })

  expect choose(lengths, drives) == best
}

test "many visits finish no later than ranked or in label order" (
  first: [Length; 9],
  more: List<Length>,
  drives: FewDrives,
) {
  lengths = (first.list() + more).map(length => Int(length))
  by_label = List.filled_by(lengths.size, at => at)
  order = choose(lengths, drives)
  expect order.sorted() == by_label
  for other in [by_label, by_label.sorted_by(visit => lengths[visit]).reversed()] {
    expect plain_finish_ms(order, lengths, drives) <= plain_finish_ms(other, lengths, drives)
  }
}
