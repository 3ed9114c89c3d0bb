// Builds a first route, by always reading next whichever file is cheapest to reach.
import ./nearby { StartIndex }
import ./tape { File }

// Returns each file's turn, where 0 is read first.
pub fn turns(files: [File]) -> List<Int> {
  claim never panics
  claim terminates
  claim result.size == files.size

  var unread = StartIndex.new(files.map(file => file.start()))
  var turn_of = List.filled(files.size, 0), head = tape.load_point
  for turn in 0..files.size {
    // So there's always an unread file to hop to.
    invariant unread.starts.size == files.size - turn

    next = unread.cheapest_hops(head, 1)[0].to
    unread.remove(next, files[next].start())
    turn_of[next] = turn
    head = files[next].end()
  }

  turn_of
}
