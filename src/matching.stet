// Orders legs by finding the cheapest way to give each a different one to follow it.
//
// Long legs that lead on from each other have one good order, and nearly any step towards it loses
// time, so relocating seldom finds it. A matching does, though it may make several separate rings,
// which then have to be spliced into one.
import ./cost
import ./tape
import ./tour { Leg }

// At worst, the work grows with the cube of this. The stops are the legs and the load point.
pub const most_legs = 1023

// No stop follows itself if there's another, because this is dearer than any two hops.
const own_follower_ms = 2 * cost.longest_hop_ms + 1

type Price = i32 where 0 <= it <= own_follower_ms

// The cheapest series of handovers that's known to end with `taker` getting `holder`'s follower.
data Offer { holder: Size, follower: Size, taker: Size, change_ms: i32 }

// Returns each leg's turn, where 0 is read first.
pub fn turns(legs: [Leg]) -> List<Int> {
  proved require legs.size <= most_legs
  claim never panics
  claim terminates
  claim result.size == legs.size

  prices = prices_between(legs + [Leg { start: tape.load_point, end: tape.load_point }])
  var next = cheapest_followers(prices)
  splice_rings(prices, edit next)

  var turn_of = List.filled(next.size, 0), stop = legs.size
  for turn in 0..legs.size {
    stop = next[stop]
    turn_of[stop] = turn
  }

  turn_of.truncate(legs.size)
  turn_of
}

// Each stop has a row, with the price of the hop from it to each stop.
fn prices_between(stops: [Leg]) -> List<List<Price>> {
  claim result.size == stops.size and is_square(result)

  List.filled_by(stops.size, from => List.filled_by(stops.size, to => {
    Price(if from == to { own_follower_ms } else { cost.hop_ms(stops[from].end, stops[to].start) })
  }))
}

// Gives each stop a different follower, so that the hops cost as little as they can in all. This is
// the Hungarian method: the stops choose in turn, and a follower that several want gets a toll.
fn cheapest_followers(prices: [List<Price>]) -> List<Size> {
  proved require is_square(prices) and prices.size <= most_legs + 1
  claim never panics
  claim result.size == prices.size and are_stops(result, prices.size)

  var next = List.filled_by(prices.size, stop => Size(stop))
  var tolls_ms = List.filled(prices.size, i32(0))
  for newest in 0..prices.size { choose_follower(prices, newest, edit next, edit tolls_ms) }

  next
}

// The stops before `newest` have chosen, and the rest of `next` is spare. It may take one of their
// followers, whose holder then takes another, and so on until one of them takes a spare.
fn choose_follower(prices: [List<Price>], newest: Size, edit next: [Size], edit tolls_ms: [i32]) {
  proved require is_square(prices) and newest < prices.size <= most_legs + 1
  proved require next.size == tolls_ms.size == prices.size and are_stops(next, next.size)
  claim never panics
  claim terminates
  claim are_stops(next, next.size)

  var open = List.filled_by(next.size, holder => {
    Offer { holder, follower: next[holder], taker: newest, change_ms: prices[newest][next[holder]] }
  })

  var passed = List<Offer>()
  while open.find_min_by(offer => offer.rank(newest, tolls_ms)) is some(at) {
    invariant open.size + passed.size == next.size
    invariant every offer in open { offer.is_in_range(next.size, passed.size) }
    invariant every offer in passed { offer.is_in_range(next.size, passed.size) }

    decreases open.size

    best = open.swap_remove(at)
    if best.holder >= newest {
      for offer in passed { tolls_ms[offer.follower] = best.change_ms - offer.change_ms }
      hand_over(best, passed, newest, edit next)
      return
    }

    passed.push(best)
    holders_prices = prices[best.holder]
    freed_ms = best.change_ms - holders_prices[best.follower]
    for edit offer in open {
      change_ms = freed_ms + holders_prices[offer.follower]
      if change_ms < offer.change_ms {
        offer.taker = best.holder
        offer.change_ms = change_ms
      }
    }
  }
}

// Cheaper offers come first, counting tolls. On a tie, it's one of a spare, which ends the search.
inline fn Offer.rank(self, newest: Size, tolls_ms: [i32]) -> Int {
  2 * (Int(@change_ms) + tolls_ms[@follower]) + Int(@holder < newest)
}

// Works back from the spare. Each taker gets what `newest` is holding, and leaves it its own.
fn hand_over(spare: Offer, passed: [Offer], newest: Size, edit next: [Size]) {
  proved require newest < next.size and spare.holder < next.size and are_stops(next, next.size)
  proved require every offer in passed { offer.holder < next.size }
  claim never panics
  claim are_stops(next, next.size)

  next.swap(newest, spare.holder)
  var taker = spare.taker
  for offer in reverse passed {
    if offer.holder == taker {
      next.swap(newest, taker)
      taker = offer.taker
    }
  }
}

// Two rings become one if a stop in each swaps followers. Taking the smallest ring each time keeps
// the number of swaps to price low.
fn splice_rings(prices: [List<Price>], edit next: [Size]) {
  proved require is_square(prices) and next.size == prices.size and are_stops(next, next.size)
  claim never panics
  claim terminates
  claim are_stops(next, next.size)

  var rings = rings_of(next)
  while rings.find_min_by(ring => ring.size) is some(smallest) {
    invariant every ring in rings { are_stops(ring, next.size) }

    decreases rings.size

    ring = rings.swap_remove(smallest)
    splice = cheapest_splice(prices, next, ring, rings) else return
    next.swap(splice.inside, splice.outside)
    rings[splice.other].extend(ring)
  }
}

fn rings_of(next: [Size]) -> List<List<Size>> {
  proved require are_stops(next, next.size)
  claim never panics
  claim terminates
  claim every ring in result { are_stops(ring, next.size) }

  var rings = List<List<Size>>(), is_seen = List.filled(next.size, false)
  for first in 0..next.size {
    var ring = List<Size>(), stop: Size = first
    while not is_seen[stop] {
      decreases is_seen.count_of(false)

      is_seen[stop] = true
      ring.push(stop)
      stop = next[stop]
    }

    if not ring.is_empty() { rings.push(ring) }
  }

  rings
}

// A stop inside one ring swaps followers with one outside it, which is in the ring `other`.
data Splice { inside: Size, outside: Size, other: Size }

fn cheapest_splice(
  prices: [List<Price>],
  next: [Size],
  ring: [Size],
  others: [List<Size>],
) -> Splice? {
  proved require is_square(prices) and next.size == prices.size and are_stops(next, next.size)
  proved require are_stops(ring, next.size)
    and every other in others { are_stops(other, next.size) }
  claim never panics
  claim if result is some(splice) {
    splice.inside < next.size and splice.outside < next.size and splice.other < others.size
  }

  var best: Splice? = none, best_ms = Int.max_value()
  for other, stops in others {
    for outside in stops {
      for inside in ring {
        added_ms = prices[inside][next[outside]] + prices[outside][next[inside]]
        change_ms = added_ms - prices[inside][next[inside]] - prices[outside][next[outside]]
        if change_ms < best_ms {
          best = Splice { inside, outside, other }
          best_ms = change_ms
        }
      }
    }
  }

  best
}

spec fn is_square(prices: [List<Price>]) -> Bool {
  every row in prices { row.size == prices.size }
}

spec fn are_stops(stops: [Size], stop_count: Int) -> Bool {
  every stop in stops { stop < stop_count }
}

// Each handover saves at most the dearest price.
spec fn Offer.is_in_range(self, stop_count: Int, handovers: Int) -> Bool {
  @holder < stop_count
    and @follower < stop_count
    and -own_follower_ms * handovers <= @change_ms <= own_follower_ms
}
