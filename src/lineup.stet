// Chooses the order of a recall's visits, when no two of them need the same cartridge.
import ./library { DriveCount }

// This many visits have 40,320 orders.
const most_to_search = 8

// Takes each visit's length, in label order. Returns the visits' positions, in the order to hand
// them out.
pub fn choose(lengths_ms: [Int], drives: DriveCount) -> List<Int> {
  by_label = List.filled_by(lengths_ms.size, at => at)
  ranked = by_label.sorted_by(at => -lengths_ms[at])
  if ranked.size <= most_to_search { return soonest(ranked, lengths_ms, drives) }

  // Longest first is usually sooner, but where it isn't, it could lose to address order.
  is_ranked_later = finish_ms(ranked, lengths_ms, drives) > finish_ms(by_label, lengths_ms, drives)
  if is_ranked_later { by_label } else { ranked }
}

// Tries every order, from the best-ranked on, so that the first to finish soonest wins a tie.
fn soonest(ranked: [Int], lengths_ms: [Int], drives: DriveCount) -> List<Int> {
  var best = copy ranked, best_ms = finish_ms(ranked, lengths_ms, drives)
  for number in 1..order_count(ranked.size) {
    order = nth_order(ranked, number)
    ms = finish_ms(order, lengths_ms, drives)
    if ms < best_ms { (best, best_ms) = (order, ms) }
  }

  best
}

// Numbers the orders from 0 as a dictionary would list them, with `ranked` as its alphabet.
fn nth_order(ranked: [Int], number: Int) -> List<Int> {
  var order = copy ranked
  for at in 0..order.size {
    left = order.size - at
    skipped = number / order_count(left - 1) % left
    order[at..=at + skipped].rotate_right(1)
  }

  order
}

fn order_count(visits: Int) -> Int {
  var count = 1
  for factor in 1..=visits { count *= factor }
  count
}

// No visit waits for its cartridge, so this is all of the library's rule that's needed.
fn finish_ms(order: [Int], lengths_ms: [Int], drives: DriveCount) -> Int {
  var free_ms = List.filled(drives, 0)
  for visit in order { free_ms[library.first_free(free_ms)] += lengths_ms[visit] }
  free_ms.max() else panic("there's a drive")
}
