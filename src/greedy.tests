import ./cost
import ./fixtures { Crowded, file_at }

test "it reads outward files on the way out, and inward ones on the way home" {
  files = [file_at(99_000, 10), file_at(100_100, 10), file_at(98_000, 10), file_at(1900, 10)]
  expect turns(files) == [3, 0, 2, 1]
}

fn check_greedy(files: [File]) {
  turn_of = turns(files)
  expect turn_of.sorted() == List.filled_by(files.size, turn => turn)

  var head = tape.load_point
  for turn in 0..files.size {
    chosen = files[turn_of.find(turn) else panic("every turn is taken")]
    for at, other in files {
      if turn_of[at] > turn {
        expect cost.hop_ms(head, chosen.start()) <= cost.hop_ms(head, other.start())
      }
    }

    head = chosen.end()
  }
}

test "no unread file is cheaper than the one it picks" (files: List<File>, crowd: List<Crowded>) {
  check_greedy(files + crowd.map(crowded => crowded.file()))
}
