// Finds the spots that are cheapest to hop to, without pricing the hop to every one.
import ./cost
import ./tape { Spot }

// `to` is a position in the list of spots that the index was made from.
pub data Hop { to: Size, ms: Int }

pub data Start { id: Size, spot: Spot }

// Where each read starts, in order of distance from the load point.
pub type StartIndex { pub readonly starts: List<Start> }
  claim @starts.is_sorted_by(start => start.spot.offset)

// Each entry is one of these spots, under its position in them.
pub spec fn StartIndex.is_from(self, spots: [Spot]) -> Bool {
  every start in @starts { start.id < spots.size and start.spot == spots[start.id] }
}

pub fn StartIndex.new(spots: [Spot]) -> StartIndex {
  claim result.starts.size == spots.size and result.is_from(spots)

  var starts = List.filled_by(spots.size, id => Start { id, spot: spots[id] })
  starts.sort_by_int(start => start.spot.offset)
  StartIndex { starts }
}

pub fn StartIndex.remove(edit self, id: Size, spot: Spot) {
  proved require @starts.has(Start { id, spot })
  claim @starts.size == old @starts.size - 1
  claim every start in @starts { (old @starts).has(start) }

  var at = @first_at(spot.offset)
  while @starts[at].id != id { at += 1 }

  _ = @starts.remove(at)
}

// Returns the `count` cheapest hops, or all that there are, with the cheapest first.
pub fn StartIndex.cheapest_hops(self, from: Spot, count: Size) -> List<Hop> {
  require count >= 1
  claim result.size == min(count, @starts.size)
  claim every hop in result {
    any start in @starts { start.id == hop.to }
  }

  // It works outward on both sides, and stops once the winding alone costs too much.
  var hops = List<Hop>(), above = @first_at(from.offset), limit_ms = Int.max_value()
  var below = above
  while below > 0 or above < @starts.size {
    invariant 0 <= below <= above <= @starts.size
    invariant hops.size == min(count, above - below)
    invariant hops.size == count or limit_ms == Int.max_value()

    decreases @starts.size - above + below

    is_above_nearer = below == 0
      or (above < @starts.size
        and @starts[above].spot.offset - from.offset
          <= from.offset - @starts[below - 1].spot.offset)
    start = @starts[if is_above_nearer { above } else { below - 1 }]
    if is_above_nearer { above += 1 } else { below -= 1 }
    if cost.wind_ms(from, start.spot) >= limit_ms { break }

    ms = cost.hop_ms(from, start.spot)
    if ms >= limit_ms { continue }
    hops.insert(hops.partition_point(hop => hop.ms <= ms), Hop { to: start.id, ms })
    hops.truncate(count)
    if hops.size == count { limit_ms = hops[count - 1].ms }
  }

  hops
}

fn StartIndex.first_at(self, offset: tape.Offset) -> Int {
  claim 0 <= result <= @starts.size

  @starts.partition_point(start => start.spot.offset < offset)
}
