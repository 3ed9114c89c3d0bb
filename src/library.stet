// The simulated library. It hands a list's visits out to its drives, and times them.
import ./cost
import ./drive
import ./limits
import ./tape { File, Label }

const mount_ms = 30_000
const put_away_ms = 20_000

// No visit takes this long for each of its reads.
pub const longest_visit_ms = 33_000_000

pub type DriveCount = Int where 1 <= it <= 64

// A run of reads on one cartridge, from the start of mounting to the end of putting away. Drives
// are numbered from 1.
pub data Visit { cartridge: Label, reads: List<File>, drive: Int, from_ms: Int, to_ms: Int }

// What the library did with an order of reads.
pub type Schedule {
  pub readonly order: List<File>,
  pub readonly visits: List<Visit>,
  pub readonly winding_ms: Int,
  pub readonly reading_ms: Int,
  pub readonly finish_ms: Int,
}
  claim @order.size <= limits.most_files
  // The visits are the order's runs, so each read is made once, and on its own cartridge.
  claim @visits.map(visit => visit.reads) == runs_of(@order)
  claim @visits.flat_map(visit => visit.reads) == @order
  claim every visit in @visits { is_whole(visit) }
  // No cartridge is ever in two drives at once, and no drive holds two cartridges.
  claim are_apart(@visits)
  // Neither total has any mounting, putting away or waiting.
  claim 0 <= @winding_ms == @visits.sum(visit => cost.recall_ms(visit.reads)) - @reading_ms
  claim 0 <= @reading_ms == cost.reading_ms(@order)
  // It finishes when the last cartridge is put away.
  claim 0 <= @finish_ms == last_end_ms(@visits, _ => true)

pub fn replay(order: [File], drives: DriveCount) -> Schedule {
  proved require order.size <= limits.most_files
  claim never panics
  claim terminates
  claim result.order == order
  claim are_handed_out(result.visits, drives)

  var free_ms = List.filled(drives, 0), shelved_ms = Map<Label, Int>()
  var visits = List<Visit>(), tape_ms = 0, finish_ms = 0
  runs = order.chunks_by(file => file.cartridge)
  proof runs_make_the_order(order)
  for at, reads in runs {
    spec done = runs[..at].sum(run => run.size)

    invariant visits.map(visit => visit.reads) == runs[..at] and visits.size == at
    invariant free_ms.size == drives and shelved_ms.size <= at
    invariant every number, ms in free_ms { ms == drive_free_ms(visits, number + 1) }
    invariant every label: Label {
      (shelved_ms.get(label) else 0) == cartridge_free_ms(visits, label)
    }

    invariant finish_ms == last_end_ms(visits, _ => true) and finish_ms <= longest_visit_ms * done
    invariant every visit in visits { is_whole(visit) and visit.to_ms <= finish_ms }
    invariant every ms in free_ms { 0 <= ms <= finish_ms }
    invariant every _, ms in shelved_ms { 0 <= ms <= finish_ms }
    invariant tape_ms == visits.sum(visit => cost.recall_ms(visit.reads))
    invariant runs[..at].sum(run => cost.reading_ms(run)) <= tape_ms <= longest_visit_ms * done
    invariant are_apart(visits) and are_handed_out(visits, drives)

    prove done + reads.size <= order.size
    cartridge = reads[0].cartridge
    free = first_free(free_ms)
    from_ms = max(free_ms[free], shelved_ms.get(cartridge) else 0)
    to_ms = from_ms + visit_ms(reads)
    visits.push(Visit { cartridge, reads, drive: free + 1, from_ms, to_ms })
    free_ms[free] = to_ms
    shelved_ms[cartridge] = to_ms
    tape_ms += to_ms - from_ms - mount_ms - put_away_ms
    finish_ms = max(finish_ms, to_ms)
  }

  proof flat_map_same(visits, visit => visit.reads, runs_of(order), run => run)
  reading_ms = cost.total_read_ms(order)
  Schedule { order, visits, winding_ms: tape_ms - reading_ms, reading_ms, finish_ms }
}

pub fn visit_ms(reads: [File]) -> Int {
  proved require 1 <= reads.size <= limits.most_files
  claim never panics
  claim result == 30_000 + cost.recall_ms(reads) + 20_000
  claim 0 <= result <= longest_visit_ms * reads.size

  mount_ms + drive.replay(reads) + put_away_ms
}

// Returns the position of the drive that's free first, or the lowest on a tie.
pub fn first_free(free_ms: [Int]) -> Int {
  proved require free_ms.size >= 1
  claim never panics
  claim 0 <= result < free_ms.size
  claim every at, ms in free_ms {
    if at < result { ms > free_ms[result] } else { ms >= free_ms[result] }
  }

  free_ms.find_min_by(ms => ms) else panic("there's a drive")
}

pub proof fn runs_make_the_order(order: [File]) {
  claim runs_of(order).flat_map(run => run) == order
  claim runs_of(order).sum(run => run.size) == order.size
  claim runs_of(order).sum(run => cost.reading_ms(run)) == cost.reading_ms(order)
  claim every run in runs_of(order) {
    every file in run { file.cartridge == run[0].cartridge }
  }
}

// The rest of this file is the library as README.md gives it, with its figures written out again.
pub spec fn runs_of(order: [File]) -> [List<File>] { order.chunks_by(file => file.cartridge) }

pub spec fn is_whole(visit: Visit) -> Bool {
  (every file in visit.reads { file.cartridge == visit.cartridge })
    and visit.from_ms >= 0
    and visit.to_ms == visit.from_ms + 30_000 + cost.recall_ms(visit.reads) + 20_000
}

pub spec fn are_apart(visits: [Visit]) -> Bool {
  every at, visit in visits {
    every earlier in visits[..at] {
      if earlier.cartridge == visit.cartridge or earlier.drive == visit.drive {
        earlier.to_ms <= visit.from_ms
      }
    }
  }
}

pub spec fn are_handed_out(visits: [Visit], drives: Int) -> Bool {
  every at, visit in visits { comes_next(visits[..at], visit, drives) }
}

// The visit has the drive that's free first, or the lowest-numbered on a tie. It begins as soon as
// that drive and its cartridge are both free.
spec fn comes_next(earlier: [Visit], visit: Visit, drives: Int) -> Bool {
  free_ms = drive_free_ms(earlier, visit.drive)
  1 <= visit.drive <= drives
    and (every other in 1..visit.drive { drive_free_ms(earlier, other) > free_ms })
    and (every other in visit.drive..=drives { drive_free_ms(earlier, other) >= free_ms })
    and visit.from_ms == max(free_ms, cartridge_free_ms(earlier, visit.cartridge))
}

spec fn drive_free_ms(visits: [Visit], number: Int) -> Int {
  last_end_ms(visits, visit => visit.drive == number)
}

spec fn cartridge_free_ms(visits: [Visit], cartridge: Label) -> Int {
  last_end_ms(visits, visit => visit.cartridge == cartridge)
}

// When the last of the visits that count has ended, or 0 if there are none.
spec fn last_end_ms(visits: [Visit], counts: fn(Visit) -> Bool) -> Int {
  claim result >= 0 and every visit in visits {
    if counts(visit) { visit.to_ms <= result }
  }

  last = visits.last() else return 0
  earlier_ms = last_end_ms(visits[..visits.size - 1], counts)
  if counts(last) { max(earlier_ms, last.to_ms) } else { earlier_ms }
}
