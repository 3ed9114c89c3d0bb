// Why `Catalogue.look_up` finds just the files that a list asks for.
part of catalogue

// The index has the files of every folder on the line.
spec fn Catalogue.is_indexed(self, line: [u8], by_folder: folders.Index) -> Bool {
  every column in line.parts('\t') {
    if is_folder(column) {
      by_folder.get(column) is some(positions) and @are_at(positions, @held_by(column))
    }
  }
}

spec fn Catalogue.are_at(self, positions: [Int], files: [File]) -> Bool {
  positions.size == files.size and every at, position in positions {
    0 <= position < @by_name.size and @contents()[position] == files[at]
  }
}

proof fn positions_lead_to_the_files(known: Catalogue, folder: [u8], count: Int) {
  require 0 <= count <= known.by_name.size
  claim known.are_at(
    folders.positions_in(folder, known.by_name.keys()[..count]),
    known.contents()[..count].filter(file => file.name.bytes.starts_with(folder)),
  )

  if count > 0 { positions_lead_to_the_files(known, folder, count - 1) }
}

// How many columns are folders, outside comments. The index has to have room for them all.
pub spec fn folder_count(lines: [Str]) -> Int {
  entries(lines).sum(line => line.bytes.parts('\t').count(column => is_folder(column)))
}

pub proof fn folders_take_a_byte_each(list: Str) {
  claim folder_count(list.lines()) <= list.size

  prove every line in list.lines() {
    line.bytes.parts('\t').count(column => is_folder(column)) <= line.size
  }

  lines_fit(list)
  prove list.lines().sum(line => line.size) <= list.size
}

proof fn lines_fit(text: [u8]) {
  claim text.line_list().sum(line => line.size) <= text.size

  if text.cut('\n').1 is some(rest) { lines_fit(rest) }
}

proof fn requests_are_met(known: Catalogue, requests: [Str], files: [File]) {
  require files == requests.flat_map(line => known.asked_for_by(line))
  require every line in requests { known.is_good_request(line) }
  claim every file in files { known.has(file) }
  claim has_whole_folders(known, requests, files) and has_no_strays(requests, files)
  claim every line in requests { has_named_files(known, line, files) }

  prove every line in requests {
    every file in known.asked_for_by(line) { known.has(file) and files.has(file) }
  } by {
    a_request_is_met(known, line)
  }

  prove every _, file in known.by_name { known.contents().has(file) }
  prove every file in files {
    any line in requests { known.asked_for_by(line).has(file) }
  }

  prove every line in requests { has_named_files(known, line, known.asked_for_by(line)) } by {
    a_request_is_met(known, line)
  }
}

proof fn a_request_is_met(known: Catalogue, line: Str) {
  require not known.is_shared(line)
  claim every file in known.asked_for_by(line) { known.has(file) }
  claim has_named_files(known, line, known.asked_for_by(line))
}
