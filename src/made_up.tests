import ./catalogue as listing

test "the files fill the tape, with no gap or overlap" {
  var next = 0
  for file in catalogue(1) {
    expect file.address == next
    next += file.blocks
  }

  expect tape.capacity - next < largest_scan
}

test "a made-up catalogue reads back as it was written" {
  files = catalogue(2)
  expect listing.Catalogue.parse(listing.catalogue_text(files)).files() == files
}

test "requests are different files, and follow from the seed" {
  files = catalogue(1)[..2000].list()
  picked = requests(files, 1000, 7)
  expect Set.of(picked).size == 1000 and Set.of(files).has_all(Set.of(picked))
  expect requests(files, 1000, 7) == picked
  expect requests(files, 1000, 8) != picked
}
