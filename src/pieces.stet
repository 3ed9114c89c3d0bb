// Cuts a route at its dearest hops, so that a search can reorder the pieces.
//
// A search of single files can't move a long stretch of neighbours: it's longer than any run, and
// its files' cheapest hops all lead to each other. As a piece, it's just one stop.
import ./cost
import ./tape { File }
import ./tour { Leg }

// Each piece is a leg, in the route's order. Each file has its piece's position in `piece_of`.
pub type Pieces { pub readonly legs: List<Leg>, pub readonly piece_of: List<Size> }
  claim every piece in @piece_of { piece < @legs.size }

pub fn Pieces.new(files: [File], most_pieces: Size) -> Pieces {
  proved require most_pieces >= 1
  claim never panics
  claim terminates
  claim result.legs.size <= min(most_pieces, files.size) and result.piece_of.size == files.size

  if files.is_empty() { return Pieces { legs: [], piece_of: [] } }

  cuts = dearest_hops(files, most_pieces - 1)
  Pieces {
    legs: legs_between(files, cuts),
    piece_of: List.filled_by(files.size, at => Size(cuts.partition_point(cut => cut < at))),
  }
}

// Takes each piece's turn. Returns each file's, which it shares with its whole piece.
pub fn Pieces.file_turns(self, piece_turns: [Int]) -> List<Int> {
  proved require piece_turns.size == @legs.size
  claim result.size == @piece_of.size

  @piece_of.map(piece => piece_turns[piece])
}

// Returns up to `most` hops, in the route's order. Hop i leads from file i to the next.
fn dearest_hops(files: [File], most: Size) -> List<Size> {
  proved require files.size >= 1
  claim result.size <= min(most, files.size - 1)
  claim every hop in result { hop < files.size - 1 }

  prices =
    List.filled_by(files.size - 1, hop => cost.hop_ms(files[hop].end(), files[hop + 1].start()))
  var hops = List.filled_by(prices.size, hop => Size(hop))
  if hops.size <= most { return hops }

  // Hops that tie with one that's left out are left out too. Otherwise the spare cuts would all
  // fall in the first stretch, and leave a crowd of single files there.
  hops.sort_by_int(hop => -prices[hop])
  left_out_ms = prices[hops[most]]
  hops[..most].filter(hop => prices[hop] > left_out_ms).sorted()
}

fn legs_between(files: [File], cuts: [Size]) -> List<Leg> {
  proved require cuts.size < files.size and every cut in cuts { cut < files.size - 1 }
  claim result.size == cuts.size + 1

  var legs = List<Leg>(), start = files[0].start()
  for cut in cuts {
    legs.push(Leg { start, end: files[cut].end() })
    start = files[cut + 1].start()
  }

  legs.push(Leg { start, end: files[files.size - 1].end() })
  legs
}
