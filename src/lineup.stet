// Chooses the order of a recall's visits, when no two of them need the same cartridge.
import ./library { DriveCount }

const most_to_search = 8

// How many orders there are of each number of visits.
const order_counts: [Int; 9] = [1, 1, 2, 6, 24, 120, 720, 5040, 40_320]

// Takes each visit's length, in label order. Returns the visits' positions, in the order to hand
// them out.
pub fn choose(lengths_ms: [Int], drives: DriveCount) -> List<Int> {
  proved require can_be_added(lengths_ms)
  claim never panics
  claim terminates
  claim is_order_of(result, lengths_ms)

  by_label = List.filled_by(lengths_ms.size, at => at)
  ranked = by_label.sorted_by(at => -lengths_ms[at])
  if ranked.size <= most_to_search { return soonest(ranked, lengths_ms, drives) }

  // Longest first is usually sooner, but where it isn't, it could lose to address order.
  is_ranked_later = finish_ms(ranked, lengths_ms, drives) > finish_ms(by_label, lengths_ms, drives)
  if is_ranked_later { by_label } else { ranked }
}

// Tries every order, from the best-ranked on, so that the first to finish soonest wins a tie.
fn soonest(ranked: [Int], lengths_ms: [Int], drives: DriveCount) -> List<Int> {
  proved require ranked.size <= most_to_search
  proved require can_be_added(lengths_ms) and is_order_of(ranked, lengths_ms)
  claim never panics
  claim is_order_of(result, lengths_ms)

  var best = copy ranked, best_ms = finish_ms(ranked, lengths_ms, drives)
  for number in 1..order_counts[ranked.size] {
    order = nth_order(ranked, number)
    ms = finish_ms(order, lengths_ms, drives)
    if ms < best_ms { (best, best_ms) = (order, ms) }
  }

  best
}

// Numbers the orders from 0 as a dictionary would list them, with `ranked` as its alphabet.
fn nth_order(ranked: [Int], number: Int) -> List<Int> {
  proved require ranked.size <= most_to_search and number >= 0
  claim never panics
  claim is_permutation(result, ranked)

  var order = copy ranked
  for at in 0..order.size {
    left = order.size - at
    skipped = number / order_counts[left - 1] % left
    order[at..=at + skipped].rotate_right(1)
  }

  order
}

// No visit waits for its cartridge, so this is all of the library's rule that's needed.
fn finish_ms(order: [Int], lengths_ms: [Int], drives: DriveCount) -> Int {
  proved require can_be_added(lengths_ms) and is_order_of(order, lengths_ms)
  claim never panics

  prove order.sum(visit => lengths_ms.get(visit) else 0) == lengths_ms.sum()

  var free_ms = List.filled(drives, 0)
  for at, visit in order {
    invariant every ms in free_ms {
      0 <= ms <= order[..at].sum(done => lengths_ms.get(done) else 0)
    }

    free_ms[library.first_free(free_ms)] += lengths_ms[visit]
  }

  free_ms.max() else panic("there's a drive")
}

pub spec fn can_be_added(lengths_ms: [Int]) -> Bool {
  (every ms in lengths_ms { ms >= 0 }) and lengths_ms.sum() <= Int.max_value()
}

// Every visit has one place.
pub spec fn is_order_of(order: [Int], lengths_ms: [Int]) -> Bool {
  is_permutation(order, range_list(0, lengths_ms.size))
}
