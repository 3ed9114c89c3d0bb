// Finds the spots that are cheapest to hop to, without pricing the hop to every one.
import ./cost
import ./tape { Spot }

// `to` is a position in the list of spots that the index was made from.
pub data Hop { to: Size, ms: Int }

type Start { id: Size, spot: Spot }

// Where each read starts, in order of distance from the load point.
pub type StartIndex { starts: List<Start> }

pub fn StartIndex.new(spots: [Spot]) -> StartIndex {
  var starts = List.filled_by(spots.size, id => Start { id, spot: spots[id] })
  starts.sort_by_int(start => start.spot.offset)
  StartIndex { starts }
}

pub fn StartIndex.remove(edit self, id: Size, spot: Spot) {
  var at = @first_at(spot.offset)
  while @starts[at].id != id { at += 1 }
  _ = @starts.remove(at)
}

// Returns the `count` cheapest hops, or all that there are, with the cheapest first.
pub fn StartIndex.cheapest_hops(self, from: Spot, count: Size) -> List<Hop> {
  require count >= 1

  // It works outward on both sides, and stops once the winding alone costs too much.
  var hops = List<Hop>(), above = @first_at(from.offset), limit_ms = Int.max_value()
  var below = above
  while below > 0 or above < @starts.size {
    is_above_nearer = below == 0
      or (above < @starts.size
        and @starts[above].spot.offset - from.offset
          <= from.offset - @starts[below - 1].spot.offset)
    start = @starts[if is_above_nearer { above } else { below - 1 }]
    if is_above_nearer { above += 1 } else { below -= 1 }
    if cost.wind_ms(from, start.spot) >= limit_ms { break }

    ms = cost.hop_ms(from, start.spot)
    if ms >= limit_ms { continue }
    hops.insert(hops.partition_point(hop => hop.ms <= ms), Hop { to: start.id, ms })
    hops.truncate(count)
    if hops.size == count { limit_ms = hops[count - 1].ms }
  }

  hops
}

fn StartIndex.first_at(self, offset: tape.Offset) -> Int {
  @starts.partition_point(start => start.spot.offset < offset)
}
