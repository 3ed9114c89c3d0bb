import ./fixtures { Crowded, file_at, in_turn, scattered }
import ./tape { File }
import ./tour { legs_of }

fn total_ms(prices: [List<Price>], next: [Size]) -> Int {
  List.filled_by(next.size, stop => Int(prices[stop][next[stop]])).sum()
}

// The plain version tries every way to share out the followers.
fn least_total_ms(prices: [List<Price>], edit next: [Size], settled: Size) -> Int {
  var best_ms = total_ms(prices, next)
  for at in settled..next.size {
    next.swap(settled, at)
    best_ms = min(best_ms, least_total_ms(prices, edit next, settled + 1))
    next.swap(settled, at)
  }

  best_ms
}

fn check_matching(files: [File]) {
  prices = prices_between(legs_of(files))
  var next = cheapest_followers(prices)
  expect next.sorted() == List.filled_by(files.size, stop => Size(stop))
  expect files.size == 1 or rings_of(next).all(ring => ring.size > 1)

  found_ms = total_ms(prices, next)
  expect found_ms == least_total_ms(prices, edit next, 0)
}

test "no matching is cheaper" (files: List<File>) { check_matching(files.first_items(7)) }

test "no matching is cheaper among ties" (crowd: List<Crowded>) {
  check_matching(crowd.first_items(7).map(crowded => crowded.file()))
}

test "the rings become one, so each leg has its own turn" (seed: u8, crowd: List<Crowded>) {
  files = scattered(seed, seed) + crowd.map(crowded => crowded.file())
  expect turns(legs_of(files)).sorted() == List.filled_by(files.size, turn => turn)
}

test "a ring is spliced in where that costs least" {
  // The last two run out from the end of the first, and back to it.
  (first, second) = (file_at(0, 10_000), file_at(10_000, 40_000))
  (home, out, back) = (file_at(150_000, 50_000), file_at(210_000, 5000), file_at(285_000, 5000))
  files = [first, second, home, out, back]
  order = in_turn(files, turns(legs_of(files)))
  expect order == [first, out, back, second, home]
}
