// Improves a route by relocating short runs of reads.
import ./nearby { StartIndex }
import ./tape { File }
import ./tour { Tour }

// A good route seldom follows a read with anything but one of its few cheapest hops.
const candidates_per_stop = 8

// Starts from the order given. Returns each file's new turn, where 0 is read first.
pub fn turns(files: [File]) -> List<Int> {
  var tour = Tour.new(files)
  candidates = candidates_of(tour)
  descend(edit tour, candidates)
  tour.turns()
}

// Lists the stops that are worth trying after each stop.
fn candidates_of(tour: Tour) -> List<List<Size>> {
  index = StartIndex.new(tour.starts())
  tour.ends().map(end => index.cheapest_hops(end, candidates_per_stop).map(hop => hop.to))
}

// Makes every relocation that saves time, until none is left.
fn descend(edit tour: Tour, candidates: [List<Size>]) {
  loop {
    before_ms = tour.winding_ms()
    for from, followers in candidates {
      for to in followers {
        if tour.best_join(from, to) is some(move) and move.change_ms < 0 { tour.relocate(move) }
      }
    }

    if tour.winding_ms() == before_ms { return }
  }
}
