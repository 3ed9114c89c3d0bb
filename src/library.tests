import ./fixtures { FewDrives, Shelved, file_on }

fn timetable(order: [File], drives: DriveCount) -> List<Text> {
  replay(order, drives).visits
    .map(visit => "{visit.cartridge} in {visit.drive}: {visit.from_ms} to {visit.to_ms}")
}

// Reading this and rewinding takes the drive 10 seconds, so a visit takes a minute.
fn short(cartridge: Label) -> File { file_on(cartridge, 0, 1000) }

// A visit takes 200 seconds.
fn long(cartridge: Label) -> File { file_on(cartridge, 0, 29_000) }

test "an empty list has no visits, and takes no time" {
  schedule = replay([], each(1, 64))
  expect schedule.visits.is_empty() and schedule.finish_ms == 0
}

test "consecutive reads on a cartridge share one mount" {
  expect timetable([short("A"), file_on("A", 1000, 1000)], 2) == ["A in 1: 0 to 65000"]
}

test "a visit goes to the drive that's free first, or the lowest on a tie" {
  expect timetable([long("A"), short("B"), short("C"), short("D"), short("E")], 3) == [
    "A in 1: 0 to 200000",
    "B in 2: 0 to 60000",
    "C in 3: 0 to 60000",
    "D in 2: 60000 to 120000",
    "E in 3: 60000 to 120000",
  ]
}

test "the recall finishes when every cartridge is put away, and not when the last visit does" {
  expect replay([long("A"), short("B")], 2).finish_ms == 200_000
}

test "a drive waits for a cartridge that's in another, and takes nothing else meanwhile" {
  expect timetable([long("A"), short("B"), short("A"), short("C")], 2) == [
    "A in 1: 0 to 200000",
    "B in 2: 0 to 60000",
    "A in 2: 200000 to 260000",
    "C in 1: 200000 to 260000",
  ]
}

test "a drive mounts a cartridge again, even if it has just put it away" {
  expect timetable([short("A"), long("B"), short("A")], 2)[2] == "A in 1: 60000 to 120000"
}

test "labels that differ in case are different cartridges" {
  expect timetable([short("A"), short("a")], 2) == ["A in 1: 0 to 60000", "a in 2: 0 to 60000"]
}

test "no two visits share a drive or a cartridge at any moment" (
  shelved: List<Shelved>,
  drives: FewDrives,
) {
  order = shelved.map(item => item.file())
  visits = replay(order, drives).visits
  expect visits.flat_map(visit => visit.reads) == order
  for visit in visits {
    expect visit.reads.all(file => file.cartridge == visit.cartridge)
    mounted = visits.filter(other => other.from_ms <= visit.from_ms < other.to_ms)
    expect mounted.count(other => other.drive == visit.drive) == 1
    expect mounted.count(other => other.cartridge == visit.cartridge) == 1
    expect mounted.size <= drives
  }
}
