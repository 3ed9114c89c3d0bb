// Prices a route from the tape's geometry, without running the drive.
import ./drive
import ./limits
import ./tape { File, Spot }

// It winds the length of the tape, reverses twice and changes band.
pub const longest_hop_ms = tape.blocks_per_wrap * tape.wind_ms_per_block
  + 2 * tape.reversal_ms
  + tape.wrap_change_ms
  + tape.band_change_ms

// No file takes this long to reach and read, even if it fills the tape.
pub const longest_read_ms = 32_000_000

// The time to get from where one read ends to where the next begins.
pub inline fn hop_ms(from: Spot, to: Spot) -> Int {
  wind_ms(from, to)
    + reversals(from, to) * tape.reversal_ms
    + Int(from.wrap != to.wrap) * tape.wrap_change_ms
    + Int(tape.band_of(from.wrap) != tape.band_of(to.wrap)) * tape.band_change_ms
}

pub inline fn wind_ms(from: Spot, to: Spot) -> Int {
  (to.offset - from.offset).abs() * tape.wind_ms_per_block
}

// This is what makes a hop cost more one way than the other. A target that's read in the direction
// that the tape is already moving needs no reversal if it's ahead, and two if it's behind.
inline fn reversals(from: Spot, to: Spot) -> Int {
  is_outward = tape.runs_outward(from.wrap)
  if is_outward != tape.runs_outward(to.wrap) { return 1 }
  is_behind = if is_outward { to.offset < from.offset } else { to.offset > from.offset }
  2 * Int(is_behind)
}

// The time to read a file, including the turn at the end of each wrap that it runs over.
pub fn read_ms(file: File) -> Int {
  file.blocks * tape.read_ms_per_block + wrap_ends_ms(file.start().wrap, file.end().wrap)
}

// The part of a recall that no order can change.
pub fn total_read_ms(files: [File]) -> Int {
  proved require files.size <= limits.most_files
  claim never panics
  claim result == reading_ms(files)

  files.sum(file => read_ms(file))
}

// The time to turn onto each following wrap, from `first` until `last`.
pub fn wrap_ends_ms(first: tape.Wrap, last: tape.Wrap) -> Int {
  (last - first) * (tape.reversal_ms + tape.wrap_change_ms)
    + (tape.band_of(last) - tape.band_of(first)) * tape.band_change_ms
}

// The time for a whole recall, from the load point and back to it.
pub fn predict_ms(order: [File]) -> Int {
  proved require order.size <= limits.most_files
  claim never panics
  claim terminates
  claim result == recall_ms(order)

  var head = tape.load_point, total = 0
  for at, file in order {
    invariant head == head_after(order[..at]) and total == elapsed_ms(order[..at])

    total += hop_ms(head, file.start()) + read_ms(file)
    head = file.end()
  }

  total + hop_ms(head, tape.load_point)
}

// The drive takes what's predicted, so these hold it to README.md's figures too.
pub proof fn a_hop_costs_what_the_readme_says(from: Spot, to: Spot) {
  spec is_same_way = from.wrap % 2 == to.wrap % 2
  spec is_ahead = if from.wrap % 2 == 0 {
    to.offset >= from.offset
  } else {
    to.offset <= from.offset
  }

  claim hop_ms(from, to)
    == 2 * (to.offset - from.offset).abs()
      + 2500 * (if not is_same_way { 1 } else if is_ahead { 0 } else { 2 })
      + (if from.wrap == to.wrap { 0 } else if from.wrap / 52 == to.wrap / 52 { 500 } else { 2500 })
}

pub proof fn a_read_costs_what_the_readme_says(file: File) {
  spec last = file.address + file.blocks - 1
  claim read_ms(file)
    == 3 * file.blocks
      + (2500 + 500) * (last / 50_000 - file.address / 50_000)
      + 2000 * (last / (52 * 50_000) - file.address / (52 * 50_000))
}

// Reading a file on the way from one spot to another never gets the head there sooner.
pub proof fn a_detour_saves_no_time(from: Spot, file: File, to: Spot) {
  claim hop_ms(from, to) <= hop_ms(from, file.start()) + read_ms(file) + hop_ms(file.end(), to)

  // Winding over the file is no slower than reading it, and one hop is no slower than two.
  prove hop_ms(file.start(), file.end()) <= read_ms(file)

  no_shortcut(from, file.start(), file.end())
}

proof fn no_shortcut(from: Spot, via: Spot, to: Spot) {
  claim hop_ms(from, to) <= hop_ms(from, via) + hop_ms(via, to)
}

pub proof fn the_drive_takes_the_predicted_time(order: [File]) {
  require order.size <= limits.most_files
  claim predict_ms(order) == drive.replay(order)
}

// The prediction and the drive are each proved to come to this.
pub spec fn recall_ms(order: [File]) -> Int {
  elapsed_ms(order) + hop_ms(head_after(order), tape.load_point)
}

pub spec fn elapsed_ms(done: [File]) -> Int {
  claim 0 <= reading_ms(done) <= result <= longest_read_ms * done.size

  last = done.last() else return 0
  earlier = done[..done.size - 1]
  elapsed_ms(earlier) + hop_ms(head_after(earlier), last.start()) + read_ms(last)
}

pub spec fn reading_ms(files: [File]) -> Int { files.sum(file => read_ms(file)) }

pub spec fn head_after(done: [File]) -> Spot {
  if done.last() is some(last) { last.end() } else { tape.load_point }
}
