import ./drive
import ./fixtures { Crowded, file_at, in_turn, scattered }

test "a run is moved whole, and keeps its direction" {
  files = [0, 30, 40, 10, 20, 50].map(address => file_at(address, 10))
  var tour = Tour.new(legs_of(files))
  tour.relocate(tour.best_join(0, 3) else panic("3 doesn't follow 0 yet"))
  expect in_turn(files, tour.turns()).map(file => file.address) == [0, 10, 20, 30, 40, 50]
}

// The plain version keeps the ring as a list, and replays it on the drive to price it.
fn ring_from(tour: Tour, first: Size) -> List<Size> {
  var ring: List<Size> = [first]
  while ring.size < tour.stops.size { ring.push(tour.stops[ring[ring.size - 1]].next) }
  ring
}

fn replay_ring(files: [File], ring: [Size]) -> Int {
  home = ring.find(files.size) else panic("the load point is missing")
  drive.replay((ring[home + 1..] + ring[..home]).map(stop => files[stop]))
}

// `ring` begins with the stop to join from. Returns each ring in which a short run has moved so
// that the stop at `to_at` follows it.
fn plain_joins(ring: [Size], to_at: Size) -> List<List<Size>> {
  between = ring[1..to_at]
  rest = ring[to_at..] + [ring[0]]
  var rings = List<List<Size>>()
  for cut in 1..rest.size {
    if cut <= 8 or rest.size - cut <= 8 { rings.push(rest[..cut] + between + rest[cut..]) }
  }

  rings
}

fn check_joins(files: [File], joins: [(u8, u8)]) {
  var tour = Tour.new(legs_of(files))
  for (a, b) in joins {
    from = Int(a) % (files.size + 1)
    to = Int(b) % (files.size + 1)
    ring = ring_from(tour, from)
    to_at = ring.find(to) else panic("a stop is missing")
    move = tour.best_join(from, to) else {
      expect to_at <= 1
      continue
    }

    choices = plain_joins(ring, to_at)
    tour.relocate(move)
    expect choices.has(ring_from(tour, to))

    time = drive.replay(in_turn(files, tour.turns()))
    expect time == replay_ring(files, ring) + move.change_ms
    expect time == choices.map(choice => replay_ring(files, choice)).min()
    expect time == tour.winding_ms() + files.sum(file => cost.read_ms(file))
  }
}

test "a join is the best of its kind, and saves what it says" (seed: u8, joins: List<(u8, u8)>) {
  check_joins(scattered(Int(seed) % 30, seed), joins)
}

test "joins are priced rightly among ties" (crowd: List<Crowded>, joins: List<(u8, u8)>) {
  check_joins(crowd.map(crowded => crowded.file()), joins)
}
