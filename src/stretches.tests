// Tests the routes that stretches of neighbouring files get. NOTES.md lets them wind for 10% more
// than if each stretch were planned as one file, and then read through. test/stretches.sh has lists
// of a thousand files.
import random
import ./cost
import ./drive
import ./fixtures { file_at }
import ./plan { Plan }
import ./tape { File }

fn winding_ms(order: [File]) -> Int { drive.replay(order) - order.sum(file => cost.read_ms(file)) }

// `count` files of `blocks` each, with `gap` blocks between them.
fn stretch_at(address: Int, count: Size, blocks: tape.BlockCount, gap: Int = 0) -> List<File> {
  List.filled_by(count, at => file_at(address + at * (blocks + gap), blocks))
}

// Each of these three times is the drive's winding for the order that its test expects.
test "four stretches of files that touch are read in the best order" {
  (a, b) = (stretch_at(280_000, 10, 10), stretch_at(307_000, 10, 10))
  (c, d) = (stretch_at(369_000, 10, 10), stretch_at(195_000, 10, 10))
  order = Plan.new(a + b + c + d).chosen.order
  expect order == b + c + a + d
  expect winding_ms(order) == 130_700
}

test "four stretches of files with gaps are read in the best order" {
  (a, b) = (stretch_at(379_000, 9, 10, gap: 10), stretch_at(289_000, 9, 10, gap: 10))
  (c, d) = (stretch_at(176_000, 9, 10, gap: 10), stretch_at(207_000, 9, 10, gap: 10))
  order = Plan.new(a + b + c + d).chosen.order
  expect order == d + c + a + b
  expect winding_ms(order) == 102_780
}

test "a stretch is split where that saves time" {
  (first, second) = (file_at(130_000, 20_000), file_at(150_000, 20_000))
  (b, c) = (file_at(451_000, 100), file_at(429_000, 500))
  order = Plan.new([first, second, b, c]).chosen.order
  expect order == [c, first, b, second]
  expect winding_ms(order) == 135_700
}

// `read_through_ms` is the winding if each stretch is planned as one file, and then read through.
// For the lists that once broke the rule it's written out, so that a worse search can't raise it.
fn check_winding(requested: [File], read_through_ms: Int) {
  expect 10 * winding_ms(Plan.new(requested).chosen.order) <= 11 * read_through_ms
}

test "four stretches of large files wind for at most 10% more than they need" {
  (blocks, stretches, read_through_ms) = each(
    (2000, [(209_000, 13), (240_000, 23), (302_000, 20), (365_000, 19)], 44_500),
    (3000, [(39_000, 19), (102_000, 18), (165_000, 11), (206_000, 10)], 39_500),
  )
  requested = stretches.flat_map(((address, count)) => stretch_at(address, count, blocks))
  check_winding(requested, read_through_ms)
}

test "sixteen stretches that lead on from each other wind for at most 10% more than they need" {
  stretches = [
    (272_167, 7),
    (416_501, 12),
    (497_859, 10),
    (557_807, 5),
    (687_154, 5),
    (1_014_987, 6),
    (1_469_399, 11),
    (1_819_896, 5),
    (1_844_961, 11),
    (1_892_950, 5),
    (2_019_269, 6),
    (2_300_000, 7),
    (2_368_512, 7),
    (2_494_204, 12),
    (2_532_115, 6),
    (2_568_512, 12),
  ]
  requested = stretches.flat_map(((address, count)) => stretch_at(address, count, 2141))
  check_winding(requested, read_through_ms: 33_810)
}

// The first 581 files are six stretches with no gap between them. The four short ones can be read
// on the way from one of those to the next.
test "six hundred files in stretches that touch wind for at most 10% more than they need" {
  set_time_limit(120s)
  requested = stretch_at(0, 581, 500)
    + stretch_at(3_550_600, 7, 200)
    + stretch_at(5_248_000, 7, 200)
    + stretch_at(5_828_000, 15, 50)
    + stretch_at(6_471_250, 15, 50)
  check_winding(requested, read_through_ms: 60_000)
}

// A stretch's files have up to `most_blocks`, with gaps of up to `widest_gap` between them.
table Layout | most_blocks: Int | widest_gap: Int {
  scans      | 180              | 0
  small      | 5                | 5
  large      | 1500             | 0
}

// Each stretch is somewhere in its own part of the tape, and at least half of its files are wanted.
fn scattered_stretches(layouts: [Layout], edit rng: random.Rng) -> List<List<File>> {
  room = tape.capacity / layouts.size
  var stretches = List<List<File>>()
  for part, layout in layouts {
    var wanted = List<File>(), address = part * room + rng.below(room / 2)
    for passed in 0..rng.between(5, 25) {
      blocks = rng.between(1, layout.most_blocks)
      if 2 * wanted.size <= passed or rng.below(4) > 0 { wanted.push(file_at(address, blocks)) }
      address += blocks + rng.between(0, layout.widest_gap)
    }

    stretches.push(wanted)
  }

  stretches
}

// Plans each stretch as if it were one file, and then reads each through.
fn read_through(stretches: [List<File>]) -> List<File> {
  var by_span = Map<File, List<File>>()
  for stretch in stretches {
    (first, last) = (stretch[0], stretch[stretch.size - 1])
    by_span[file_at(first.address, last.address + last.blocks - first.address)] = stretch
  }

  Plan.new(by_span.keys()).chosen.order
    .flat_map(span => by_span.get(span) else panic("no such span"))
}

fn check_stretches(stretches: [List<File>], edit rng: random.Rng) {
  var requested = stretches.flat_map(stretch => stretch)
  rng.shuffle(edit requested)
  check_winding(requested, winding_ms(read_through(stretches)))
}

type Layouts = List<Layout> where 4 <= it.size <= 8

test "scattered stretches wind for at most 10% more than if each were one file" (
  layouts: Layouts,
  seed: u32,
) {
  var rng = random.new(seed)
  check_stretches(scattered_stretches(layouts, edit rng), edit rng)
}

// Each stretch begins beside the end of the one before, on some other wrap, and the last ends near
// the load point. So one order hardly winds at all, and most changes to it cost a great deal.
fn chained_stretches(count: Size, edit rng: random.Rng) -> List<List<File>> {
  blocks = rng.between(500, 4000)
  var pairs_of_wraps = List.filled_by(max(13, count), at => 4 * at)
  loop {
    rng.shuffle(edit pairs_of_wraps)
    var stretches = List<List<File>>(), offset = 0
    for wrap in pairs_of_wraps[..count] {
      along = if rng.below(2) == 0 { offset } else { 100_000 - offset }
      stretch = stretch_at(wrap * 50_000 + along, rng.between(5, 12), blocks)
      offset = stretch[stretch.size - 1].end().offset
      stretches.push(stretch)
    }

    if offset < 5000 { return stretches }
  }
}

test "chained stretches wind for at most 10% more than if each were one file" {
  set_time_limit(120s)
  var rng = random.new(each(0..60))
  check_stretches(chained_stretches(rng.between(4, 12), edit rng), edit rng)
}

// This measure doesn't come from the planner, so the two can't miss the good order together.
test "chained stretches wind no longer than in the order that they were drawn in" {
  set_time_limit(120s)
  var rng = random.new(each(0..40))
  in_order = chained_stretches(26, edit rng).flat_map(stretch => stretch)
  var requested = copy in_order
  rng.shuffle(edit requested)
  expect winding_ms(Plan.new(requested).chosen.order) <= winding_ms(in_order)
}

// Six hundred files with no gaps end beside the load point. Where some of their stretches meet, one
// short stretch leads away and another leads back, so the best route breaks off there.
fn touching_stretches(edit rng: random.Rng) -> List<List<File>> {
  blocks = 500 * rng.between(1, 3)
  touching =
    stretch_at(0, 600, blocks).chunks([75, 120, 150][rng.below(3)]).map(files => copy files)
  var stretches = copy touching
  for at, stretch in touching[1..] {
    if at > 0 and rng.below(2) == 0 { continue }
    (count, offset) = (rng.between(5, 20), stretch[0].start().offset)
    stretches.push(stretch_at((40 + 8 * at) * 50_000 + offset, count, 20))
    stretches.push(stretch_at((44 + 8 * at) * 50_000 - offset - count * 20, count, 20))
  }

  stretches
}

test "a long list of touching stretches winds for at most 10% more than if each were one file" {
  set_time_limit(120s)
  var rng = random.new(each(0..4))
  check_stretches(touching_stretches(edit rng), edit rng)
}
