import ./catalogue as listing

fn check_full(files: [File]) {
  var next = 0
  for file in files {
    expect file.address == next
    next += file.blocks
  }

  expect tape.capacity - next < largest_scan
}

test "the files fill the tape, with no gap or overlap" { check_full(catalogue(1)) }

test "a made-up catalogue reads back as it was written" {
  files = catalogue(2)
  expect listing.Catalogue.parse(listing.catalogue_text(files)).files() == files
}

test "each cartridge is full, different and labelled in turn" {
  files = catalogue(1, 3)
  tapes = files.chunks_by(file => file.cartridge)
  expect tapes.map(held => held[0].cartridge) == ["ICE001", "ICE002", "ICE003"]
  for held in tapes { check_full(held) }
  expect Set.of(tapes.map(held => held.map(file => file.address))).size == 3
  expect tapes[0].map(file => File { ..file, cartridge: "" }) == catalogue(1)
  expect listing.Catalogue.parse(listing.catalogue_text(files)).files() == files
}

test "requests are different files, and follow from the seed" {
  files = catalogue(1)[..2000].list()
  picked = requests(files, 1000, 7)
  expect Set.of(picked).size == 1000 and Set.of(files).has_all(Set.of(picked))
  expect requests(files, 1000, 7) == picked
  expect requests(files, 1000, 8) != picked
}
