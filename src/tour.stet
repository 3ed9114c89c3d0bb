// A route as a ring of stops, in which a run of reads can be relocated in constant time.
//
// Stop i is leg i, and the last stop is the load point. A run is never reversed: hops cost more
// one way than the other, so that would change the price of every hop inside it.
import ./cost
import ./limits
import ./tape { File, Spot }

const longest_run = 8

// Reads that stay together, such as one file's: where they begin, and where they leave the head.
pub data Leg { start: Spot, end: Spot }

pub fn legs_of(files: [File]) -> List<Leg> {
  claim result.size == files.size

  files.map(file => Leg { start: file.start(), end: file.end() })
}

// `next_ms` is the price of the hop to `next`.
type Stop { start: Spot, end: Spot, previous: Size = 0, next: Size = 0, next_ms: Int = 0 }

// The stops make one ring, so following `next` visits them all. `places` numbers them around it.
pub type Tour { stops: List<Stop>, places: ProofOnly<List<Int>> }
  claim is_ring(@stops, @places)
  claim every stop in @stops { is_priced(stop, @stops) }

// Takes out the stops from `first` to `last`, and puts them back behind `after`.
pub type Relocation { first: Size, last: Size, after: Size, pub readonly change_ms: Int }

// The tour begins by reading the legs in the order given.
pub fn Tour.new(legs: [Leg]) -> Tour {
  claim result.stop_count() == legs.size + 1

  var stops = legs.map(leg => Stop { start: leg.start, end: leg.end })
  stops.push(Stop { start: tape.load_point, end: tape.load_point })
  for stop in 0..legs.size + 1 {
    invariant every done in 0..stop {
      stops[done].next == (if done == legs.size { 0 } else { done + 1 })
        and stops[stops[done].next].previous == done
        and is_priced(stops[done], stops)
    }

    link(edit stops, stop, if stop == legs.size { 0 } else { stop + 1 })
  }

  Tour { stops, places: proof_only(range_list(0, legs.size + 1)) }
}

pub spec fn Tour.stop_count(self) -> Int { @stops.size }

pub fn Tour.starts(self) -> List<Spot> {
  claim result.size == @stop_count()

  @stops.map(stop => stop.start)
}

pub fn Tour.ends(self) -> List<Spot> {
  claim result.size == @stop_count()

  @stops.map(stop => stop.end)
}

// The time spent between reads, which is all that the order can change.
pub fn Tour.winding_ms(self) -> Int {
  proved require @stop_count() <= limits.most_files + 1
  claim never panics
  claim 0 <= result <= cost.longest_hop_ms * @stop_count()

  @stops.sum(stop => stop.next_ms)
}

// Returns each leg's turn, where 0 is read first.
pub fn Tour.turns(self) -> List<Int> {
  claim never panics
  claim result.size == @stop_count() - 1

  leg_count = @stops.size - 1
  var turn_of = List.filled(leg_count, 0), stop = leg_count
  for turn in 0..leg_count {
    invariant 0 <= stop < @stops.size and distance(@places, leg_count, stop) == turn

    stop = @stops[stop].next
    turn_of[stop] = turn
  }

  turn_of
}

// Returns the best way to make `to` follow `from`: by bringing a short run that begins with `to`,
// or by sending one that ends with `from`. Returns none if there's nothing to change.
pub fn Tour.best_join(self, from: Size, to: Size) -> Relocation? {
  proved require from < @stop_count() and to < @stop_count()
  claim never panics
  claim if result is some(move) { @allows(move) }

  if to == from or to == @stops[from].next { return none }

  var best = @relocation(to, to, from), last = to
  for _ in 1..longest_run {
    invariant last < @stops.size and distance(@places, to, last) < distance(@places, to, from)
    invariant @allows(best)

    last = @stops[last].next
    if last == from { break }
    brought = @relocation(to, last, from)
    if brought.change_ms < best.change_ms { best = brought }
  }

  var first = from
  for _ in 0..longest_run {
    invariant first < @stops.size and distance(@places, to, first) <= distance(@places, to, from)

    if first == to { break }
    sent = @relocation(first, from, @stops[to].previous)
    if sent.change_ms < best.change_ms { best = sent }
    first = @stops[first].previous
  }

  best
}

pub fn Tour.relocate(edit self, move: Relocation) {
  proved require @allows(move)
  claim never panics
  claim @stop_count() == old @stop_count()

  link(edit @stops, @stops[move.first].previous, @stops[move.last].next)
  link(edit @stops, move.last, @stops[move.after].next)
  link(edit @stops, move.after, move.first)
  @places = proof_only(places_after(@places, move))
}

// `after` is outside the run, and isn't the stop just before it.
pub spec fn Tour.allows(self, move: Relocation) -> Bool {
  move.first < @stops.size
    and move.last < @stops.size
    and move.after < @stops.size
    and distance(@places, move.first, move.last)
      < distance(@places, move.first, move.after)
      < @stops.size - 1
}

inline fn Tour.relocation(self, first: Size, last: Size, after: Size) -> Relocation {
  before = @stops[first].previous
  added =
    @hop_ms(before, @stops[last].next) + @hop_ms(after, first) + @hop_ms(last, @stops[after].next)
  removed = @stops[before].next_ms + @stops[last].next_ms + @stops[after].next_ms
  Relocation { first, last, after, change_ms: added - removed }
}

fn link(edit stops: List<Stop>, from: Size, to: Size) {
  stops[from].next_ms = cost.hop_ms(stops[from].end, stops[to].start)
  stops[from].next = to
  stops[to].previous = from
}

inline fn Tour.hop_ms(self, from: Size, to: Size) -> Int {
  cost.hop_ms(@stops[from].end, @stops[to].start)
}

spec fn is_ring(stops: [Stop], places: [Int]) -> Bool {
  stops.size >= 1
    and places.size == stops.size
    and is_numbering(places)
    and every at, stop in stops {
      stop.next < stops.size
        and stop.previous < stops.size
        and follows(places, at, stop.next)
        and follows(places, stop.previous, at)
    }
}

spec fn is_numbering(places: [Int]) -> Bool {
  (every place in places { 0 <= place < places.size }) and every a in 0..places.size {
    every b in 0..places.size { a == b or places[a] != places[b] }
  }
}

spec fn follows(places: [Int], from: Int, to: Int) -> Bool {
  require 0 <= from < places.size and 0 <= to < places.size

  places[to] == if places[from] == places.size - 1 { 0 } else { places[from] + 1 }
}

spec fn is_priced(stop: Stop, stops: [Stop]) -> Bool {
  stop.next < stops.size and stop.next_ms == cost.hop_ms(stop.end, stops[stop.next].start)
}

// How many hops it takes to get from one stop to another.
spec fn distance(places: [Int], from: Int, to: Int) -> Int {
  require 0 <= from < places.size and 0 <= to < places.size

  ahead = places[to] - places[from]
  if ahead < 0 { ahead + places.size } else { ahead }
}

// Counting from where the run was, it changes places with the stops between it and `after`.
spec fn place_after(places: [Int], move: Relocation, stop: Int) -> Int {
  require move.first < places.size and move.last < places.size and move.after < places.size
  require 0 <= stop < places.size

  run_end = distance(places, move.first, move.last)
  passed_end = distance(places, move.first, move.after)
  place = distance(places, move.first, stop)
  if place <= run_end {
    place + passed_end - run_end
  } else if place <= passed_end {
    place - run_end - 1
  } else {
    place
  }
}

spec fn places_after(places: [Int], move: Relocation) -> [Int] {
  require move.first < places.size and move.last < places.size and move.after < places.size

  range_list(0, places.size).map(stop => place_after(places, move, stop))
}
