// Cuts a route at its dearest hops, and reorders the pieces.
//
// A search of single files can't move a long stretch of neighbours: it's longer than any run, and
// its files' cheapest hops all lead to each other. As a piece, it's just one stop.
import ./cost
import ./improve
import ./matching
import ./tape { File }
import ./tour { Leg, Tour }
import ./limits

// Starts from the order given. Returns each file's new turn, which it shares with its whole piece.
pub fn turns(files: [File], most_pieces: Size) -> List<Int> {
  proved require files.size <= limits.most_files and most_pieces >= 1
  claim never panics
  claim terminates
  claim result.size == files.size
  claim Tour.best_join.calls.size <= 4200 * (min(most_pieces, files.size) + 1)

  if files.is_empty() { return [] }

  cuts = dearest_hops(files, most_pieces - 1)
  file_turns(files.size, cuts, improve.piece_turns(legs_between(files, cuts)))
}

// The same, but it matches each piece with a follower, whatever order they're in.
pub fn matched_turns(files: [File], most_pieces: Size) -> List<Int> {
  proved require 1 <= most_pieces < matching.most_stops
  claim never panics
  claim terminates
  claim result.size == files.size

  if files.is_empty() { return [] }

  cuts = dearest_hops(files, most_pieces - 1)
  file_turns(files.size, cuts, matching.turns(legs_between(files, cuts)))
}

fn file_turns(file_count: Size, cuts: [Size], piece_turns: [Int]) -> List<Int> {
  proved require piece_turns.size == cuts.size + 1
  claim result.size == file_count

  List.filled_by(file_count, at => piece_turns[cuts.partition_point(cut => cut < at)])
}

// Returns up to `most` hops, in the route's order. Hop i leads from file i to the next.
fn dearest_hops(files: [File], most: Size) -> List<Size> {
  proved require files.size >= 1
  claim result.size <= min(most, files.size - 1)
  claim every hop in result { hop < files.size - 1 }

  prices =
    List.filled_by(files.size - 1, hop => cost.hop_ms(files[hop].end(), files[hop + 1].start()))
  var hops = List.filled_by(prices.size, hop => Size(hop))
  if hops.size <= most { return hops }

  // Hops that tie with one that's left out are left out too. Otherwise the spare cuts would all
  // fall in the first stretch, and leave a crowd of single files there.
  hops.sort_by_int(hop => -prices[hop])
  left_out_ms = prices[hops[most]]
  hops[..most].filter(hop => prices[hop] > left_out_ms).sorted()
}

fn legs_between(files: [File], cuts: [Size]) -> List<Leg> {
  proved require cuts.size < files.size and every cut in cuts { cut < files.size - 1 }
  claim result.size == cuts.size + 1

  var legs = List<Leg>(), start = files[0].start()
  for cut in cuts {
    legs.push(Leg { start, end: files[cut].end() })
    start = files[cut + 1].start()
  }

  legs.push(Leg { start, end: files[files.size - 1].end() })
  legs
}
