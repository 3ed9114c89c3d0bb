// Improves a route by relocating short runs of reads.
import random
import ./cost
import ./limits
import ./nearby { StartIndex }
import ./tape { File }
import ./tour { Leg, Tour, legs_of }

// A good route seldom follows a read with anything but one of its few cheapest hops.
const candidates_per_stop = 8

// The effort is counted in tries and not on a clock, so a request always gets the same plan.
const most_tries = 10_000_000
const rounds_per_stop = 10
const seed = 1

// A route has few pieces, so they can be searched harder. It can take a large loss to get from one
// order of them to a better one: this many times the winding to an average piece and past it.
const piece_rounds = 1000
const piece_tolerance = 3

// Where many pieces lie side by side, they all have the same few cheapest hops, and the rest of
// them would never be tried. So this share of the tries is of any piece at all.
const piece_roaming_percent = 25

// The slowest descent that has been seen took 78 passes. Nothing else rules out a far slower one.
const most_passes = 200

// In a round of annealing, each stop gets one try.
type Rounds = Int where 0 <= it <= most_tries

// How far annealing strays. The loss that it tolerates at first is the price of `hops` average
// hops, and `extra_ms` more.
data Daring { hops: u8, extra_ms: u32 = 0, roaming_percent: u8 = 0 }

// Starts from the order given. Returns each file's new turn, where 0 is read first.
pub fn turns(files: [File]) -> List<Int> {
  proved require files.size <= limits.most_files
  claim never panics
  claim terminates
  claim result.size == files.size

  // However the files lie, the effort has a limit. Annealing makes at most ten million tries, and
  // each stop gets 3,200 more: two descents, of 200 passes over its 8 candidates. The claims write
  // these figures out, so that raising a constant above can't raise the limit unnoticed.
  claim Tour.best_join.calls.size <= 10_000_000 + 3200 * (files.size + 1)

  stop_count = files.size + 1
  rounds = min(rounds_per_stop * stop_count, most_tries / stop_count)
  search(legs_of(files), rounds, Daring { hops: 1 })
}

// The same for the pieces of a route, each of which is moved whole.
pub fn piece_turns(pieces: [Leg]) -> List<Int> {
  proved require pieces.size <= limits.most_files
  claim never panics
  claim terminates
  claim result.size == pieces.size

  // Each stop gets a try in each of 1,000 rounds of annealing, and the two descents' 3,200.
  claim Tour.best_join.calls.size <= 4200 * (pieces.size + 1)

  // A piece that's moved leaves a hole as long as itself to wind past, however cheap its hops were.
  extra_ms = piece_tolerance * average_length_ms(pieces)
  daring = Daring { hops: piece_tolerance, extra_ms, roaming_percent: piece_roaming_percent }
  search(pieces, piece_rounds, daring)
}

// The time to wind from where an average leg starts to where it ends.
fn average_length_ms(legs: [Leg]) -> u32 {
  proved require legs.size <= limits.most_files
  claim never panics
  claim result <= cost.longest_hop_ms

  if legs.is_empty() { return 0 }
  u32(legs.sum(leg => cost.wind_ms(leg.start, leg.end)) / legs.size)
}

fn search(legs: [Leg], rounds: Rounds, daring: Daring) -> List<Int> {
  proved require legs.size <= limits.most_files
  claim never panics
  claim result.size == legs.size
  claim Tour.best_join.calls.size
    <= (rounds + 2 * most_passes * candidates_per_stop) * (legs.size + 1)

  var tour = Tour.new(legs)
  candidates = candidates_of(tour)
  descend(edit tour, candidates)
  anneal(edit tour, candidates, rounds, daring)
  descend(edit tour, candidates)
  tour.turns()
}

// Lists the stops that are worth trying after each stop.
fn candidates_of(tour: Tour) -> List<List<Size>> {
  claim are_candidates(result, tour.stop_count())

  index = StartIndex.new(tour.starts())
  tour.ends().map(end => index.cheapest_hops(end, candidates_per_stop).map(hop => hop.to))
}

// Makes every relocation that saves time, until none is left or the passes run out.
fn descend(edit tour: Tour, candidates: [List<Size>]) {
  proved require are_candidates(candidates, tour.stop_count())
  proved require tour.stop_count() <= limits.most_files + 1
  claim never panics
  claim tour.stop_count() == old tour.stop_count()
  claim Tour.best_join.calls.size <= most_passes * candidates_per_stop * candidates.size

  for pass in 0..most_passes {
    invariant Tour.best_join.calls.size <= pass * candidates_per_stop * candidates.size

    before_ms = tour.winding_ms()
    for from, followers in candidates {
      invariant Tour.best_join.calls.size <= candidates_per_stop * (pass * candidates.size + from)

      for to in followers {
        if tour.best_join(from, to) is some(move) and move.change_ms < 0 { tour.relocate(move) }
      }
    }

    if tour.winding_ms() == before_ms { return }
  }
}

// Gets out of a dead end by also making relocations that lose a little time. The loss that's
// tolerated shrinks to nothing. It ends with the fastest tour that it had between rounds.
fn anneal(edit tour: Tour, candidates: [List<Size>], rounds: Rounds, daring: Daring) {
  proved require are_candidates(candidates, tour.stop_count())
  proved require tour.stop_count() <= limits.most_files + 1
  claim never panics
  claim tour.stop_count() == old tour.stop_count()
  claim Tour.best_join.calls.size <= rounds * candidates.size

  stop_count = candidates.size
  first_tolerance_ms = tour.winding_ms() / stop_count * daring.hops + daring.extra_ms
  var rng = random.new(seed), best = copy tour, best_ms = tour.winding_ms()
  for rounds_left in reverse 0..rounds {
    invariant Tour.best_join.calls.size == (rounds - rounds_left) * stop_count

    tolerance_ms = first_tolerance_ms * rounds_left / rounds
    for from, followers in candidates {
      invariant Tour.best_join.calls.size == (rounds - rounds_left - 1) * stop_count + from

      roams = daring.roaming_percent > 0 and rng.below(100) < daring.roaming_percent
      to = if roams { rng.below(stop_count) } else { followers[rng.below(followers.size)] }
      move = tour.best_join(from, to) else continue
      if move.change_ms <= rng.between(0, tolerance_ms) { tour.relocate(move) }
    }

    winding_ms = tour.winding_ms()
    if winding_ms < best_ms {
      best = copy tour
      best_ms = winding_ms
    }
  }

  tour = best
}

// Every stop has some followers to try, and they're all stops.
spec fn are_candidates(candidates: [List<Size>], stop_count: Int) -> Bool {
  candidates.size == stop_count and every followers in candidates {
    1 <= followers.size <= candidates_per_stop and every to in followers { to < stop_count }
  }
}
