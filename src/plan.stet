// Chooses the order of a recall from one tape.
import ./cost
import ./drive
import ./greedy
import ./improve
import ./limits
import ./matching
import ./pieces { Pieces }
import ./tape { File, Spot }
import ./tour { Tour }

const most_pieces_at_first = 7

// An order of reads, and its predicted time. The drive is proved to take `recall_ms` too.
pub type Route { pub readonly order: List<File>, pub readonly ms: Int }
  claim @ms == cost.recall_ms(@order)
  claim @order.size <= limits.most_files

pub data Plan { chosen: Route, by_address: Route, by_request: Route }

pub fn Route.new(take order: List<File>) -> Route {
  proved require order.size <= limits.most_files

  Route { ms: cost.predict_ms(order), order }
}

pub fn Plan.new(requested: [File]) -> Plan {
  proved require requested.size <= limits.most_files
  claim never panics
  claim terminates

  // This is README.md's limit on tries. For each stop, the pieces take 3 * 4,200 and
  // `improve.turns` takes 3,200, which come to 15,800 and are rounded up.
  claim Tour.best_join.calls.size <= 10_000_000 + 16_000 * (requested.size + 1)

  // Every requested file is read exactly once, and nothing else is read.
  claim every file in requested { result.chosen.order.count_of(file) == 1 }
  claim every file in result.chosen.order { requested.has(file) }
  claim is_permutation(result.chosen.order, result.by_request.order)

  // Neither of the simpler orders would take the drive less time.
  claim drive.replay(result.chosen.order) <= drive.replay(result.by_request.order)
  claim drive.replay(result.chosen.order) <= drive.replay(result.by_address.order)

  // Nor would the list as it was written, with its repeats.
  claim drive.replay(result.chosen.order) <= drive.replay(requested) by {
    repeats_save_no_time(requested, tape.load_point)
  }

  // The simpler orders are what their names say.
  claim result.by_request.order == without_repeats(requested)
  claim is_permutation(result.by_address.order, result.by_request.order)
  claim result.by_address.order.is_sorted_by(file => file.address)

  by_request = Route.new(first_mentions(requested))
  by_address = Route.new(by_request.order.sorted_by(file => file.address))
  nearest_first = by_request.rearranged(greedy.turns(by_request.order))
  by_pieces = by_address.reordered_in_pieces()
  draft = faster(faster(by_request, by_pieces), nearest_first)
  improved = draft.rearranged(improve.turns(draft.order))
  chosen = faster(draft, improved)
  prove is_permutation(chosen.order, by_request.order)

  Plan { chosen, by_address, by_request }
}

// Settles the route's outline while it's in a few long pieces, and then in twice as many each time,
// counting the load point. In the end each of a thousand files can be a piece, since nothing shows
// where two stretches that touch should part.
fn Route.reordered_in_pieces(self) -> Route {
  claim never panics
  claim terminates
  claim is_permutation(result.order, @order) and result.ms <= @ms

  // Annealing makes 4,200 tries for each stop, which is a piece or the load point. The last cut has
  // at most a stop for each file and one more. The stops double, so all of the cuts before it have
  // at most two for each file.
  claim Tour.best_join.calls.size <= 3 * 4200 * (@order.size + 1)

  var route = copy self, most_pieces = most_pieces_at_first
  loop {
    invariant most_pieces is 7 | 15 | 31 | 63 | 127 | 255 | 511 | 1023
    invariant Tour.best_join.calls.size <= 4200 * min(most_pieces + 1, 2 * @order.size)

    decreases matching.most_legs - most_pieces

    pieces = Pieces.new(route.order, most_pieces)
    annealed = route.rearranged(pieces.file_turns(improve.piece_turns(pieces.legs)))
    matched = route.rearranged(pieces.file_turns(matching.turns(pieces.legs)))
    route = faster(faster(route, annealed), matched)
    if most_pieces >= min(@order.size, matching.most_legs) { return route }
    most_pieces = 2 * most_pieces + 1
  }
}

// A search only says when each file's turn comes, so no slip in one can lose or repeat a file.
// Files that share a turn keep their order.
fn Route.rearranged(self, turn_of: [Int]) -> Route {
  require turn_of.size == @order.size
  claim is_permutation(result.order, @order)

  numbered = List.filled_by(@order.size, at => (turn_of[at], @order[at]))
  prove numbered.map(pair => pair.1) == @order
  in_turn = numbered.sorted_by(pair => pair.0)
  Route.new(in_turn.map(pair => pair.1))
}

fn faster(take first: Route, take second: Route) -> Route {
  if second.ms < first.ms { second } else { first }
}

pub fn first_mentions(requested: [File]) -> List<File> {
  proved require requested.size <= limits.most_files
  claim result == without_repeats(requested) and result.size <= requested.size

  var seen = Set<File>(), files = List<File>()
  for at, file in requested {
    invariant every other: File { seen.has(other) == requested[..at].has(other) }

    if not seen.has(file) {
      seen.add(file)
      files.push(file)
    }
  }

  files
}

pub spec fn without_repeats(files: [File]) -> [File] {
  claim every file: File {
    result.count_of(file) == if files.has(file) { 1 } else { 0 }
  }

  last = files.last() else return []
  earlier = files[..files.size - 1]
  if earlier.has(last) { without_repeats(earlier) } else { without_repeats(earlier) + [last] }
}

pub proof fn different_files_have_no_repeats(files: [File]) {
  require every file: File { files.count_of(file) <= 1 }
  claim without_repeats(files) == files

  if files.size > 0 { different_files_have_no_repeats(files[..files.size - 1]) }
}

// The time to read the files and then get to `to`.
spec fn ms_until(files: [File], to: Spot) -> Int {
  cost.elapsed_ms(files) + cost.hop_ms(cost.head_after(files), to)
}

proof fn repeats_save_no_time(files: [File], to: Spot) {
  claim ms_until(without_repeats(files), to) <= ms_until(files, to)

  if files.last() is some(last) {
    earlier = files[..files.size - 1]
    repeats_save_no_time(earlier, to)
    repeats_save_no_time(earlier, last.start())
    cost.a_detour_saves_no_time(cost.head_after(earlier), last, to)
  }
}
