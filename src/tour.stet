// A route as a ring of stops, in which a run of reads can be relocated in constant time.
//
// Stop i is file i, and the last stop is the load point. A run is never reversed: hops cost more
// one way than the other, so that would change the price of every hop inside it.
import ./cost
import ./tape { File, Spot }

const longest_run = 8

// `next_ms` is the price of the hop to `next`.
type Stop { start: Spot, end: Spot, previous: Size = 0, next: Size = 0, next_ms: Int = 0 }

pub type Tour { stops: List<Stop> }

// Takes out the stops from `first` to `last`, and puts them back behind `after`.
pub type Relocation { first: Size, last: Size, after: Size, pub readonly change_ms: Int }

// The tour begins by reading the files in the order given.
pub fn Tour.new(files: [File]) -> Tour {
  var stops = files.map(file => Stop { start: file.start(), end: file.end() })
  stops.push(Stop { start: tape.load_point, end: tape.load_point })
  var tour = Tour { stops }
  for stop in 0..=files.size {
    tour.link(stop, if stop == files.size { 0 } else { stop + 1 })
  }

  tour
}

pub fn Tour.starts(self) -> List<Spot> { @stops.map(stop => stop.start) }

pub fn Tour.ends(self) -> List<Spot> { @stops.map(stop => stop.end) }

// The time spent between reads, which is all that the order can change.
pub fn Tour.winding_ms(self) -> Int { @stops.sum(stop => stop.next_ms) }

// Returns each file's turn, where 0 is read first.
pub fn Tour.turns(self) -> List<Int> {
  file_count = @stops.size - 1
  var turn_of = List.filled(file_count, 0), stop = file_count
  for turn in 0..file_count {
    stop = @stops[stop].next
    turn_of[stop] = turn
  }

  turn_of
}

// Returns the best way to make `to` follow `from`: by bringing a short run that begins with `to`,
// or by sending one that ends with `from`. Returns none if there's nothing to change.
pub fn Tour.best_join(self, from: Size, to: Size) -> Relocation? {
  if to == from or to == @stops[from].next { return none }

  var best = @relocation(to, to, from), last = to
  for _ in 1..longest_run {
    last = @stops[last].next
    if last == from { break }
    brought = @relocation(to, last, from)
    if brought.change_ms < best.change_ms { best = brought }
  }

  var first = from
  for _ in 0..longest_run {
    if first == to { break }
    sent = @relocation(first, from, @stops[to].previous)
    if sent.change_ms < best.change_ms { best = sent }
    first = @stops[first].previous
  }

  best
}

// The relocation has to have been found since the tour last changed.
pub fn Tour.relocate(edit self, move: Relocation) {
  @link(@stops[move.first].previous, @stops[move.last].next)
  @link(move.last, @stops[move.after].next)
  @link(move.after, move.first)
}

// `after` has to be outside the run, and not the stop just before it.
inline fn Tour.relocation(self, first: Size, last: Size, after: Size) -> Relocation {
  before = @stops[first].previous
  added =
    @hop_ms(before, @stops[last].next) + @hop_ms(after, first) + @hop_ms(last, @stops[after].next)
  removed = @stops[before].next_ms + @stops[last].next_ms + @stops[after].next_ms
  Relocation { first, last, after, change_ms: added - removed }
}

fn Tour.link(edit self, from: Size, to: Size) {
  @stops[from].next_ms = @hop_ms(from, to)
  @stops[from].next = to
  @stops[to].previous = from
}

inline fn Tour.hop_ms(self, from: Size, to: Size) -> Int {
  cost.hop_ms(@stops[from].end, @stops[to].start)
}
