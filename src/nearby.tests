import ./fixtures { Crowded }
import ./tape { File }

// The plain version prices every hop and sorts them.
fn check_against_plain(files: [File], from: Spot, count: Size) {
  hops = StartIndex.new(files.map(file => file.start())).cheapest_hops(from, count)
  all_prices = files.map(file => cost.hop_ms(from, file.start())).sorted()
  expect hops.map(hop => hop.ms) == all_prices.first_items(count)
  expect hops.all(hop => hop.ms == cost.hop_ms(from, files[hop.to].start()))
  expect Set.of(hops.map(hop => hop.to)).size == hops.size
}

test "it finds the cheapest hops to any files" (files: List<File>, from: Spot) {
  check_against_plain(files, from, each(1, 3))
}

test "it finds the cheapest hops among ties" (crowd: List<Crowded>, from: Crowded) {
  check_against_plain(crowd.map(crowded => crowded.file()), from.file().end(), each(1, 3))
}
