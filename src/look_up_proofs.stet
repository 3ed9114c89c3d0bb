// Why `Catalogue.look_up` finds just the files that a list asks for.
part of catalogue

import ./limits

// The index has the files of every folder on the line.
spec fn Catalogue.is_indexed(self, line: [u8], by_folder: folders.Index) -> Bool {
  every column in line.parts('\t') {
    if is_folder(column) {
      by_folder.get(column) is some(positions) and @are_at(positions, @held_by(column))
    }
  }
}

spec fn Catalogue.are_at(self, positions: [Int], files: [File]) -> Bool {
  positions.size == files.size and every at, position in positions {
    0 <= position < @by_name.size and @contents()[position] == files[at]
  }
}

proof fn positions_lead_to_the_files(known: Catalogue, folder: [u8], count: Int) {
  require 0 <= count <= known.by_name.size
  claim known.are_at(
    folders.positions_in(folder, known.by_name.keys()[..count]),
    known.contents()[..count].filter(file => file.name.bytes.starts_with(folder)),
  )

  if count > 0 { positions_lead_to_the_files(known, folder, count - 1) }
}

// How many columns are folders, outside comments. The index has to have room for them all.
pub spec fn folder_count(lines: [Str]) -> Int {
  entries(lines).sum(line => line.bytes.parts('\t').count(column => is_folder(column)))
}

pub proof fn folders_take_a_byte_each(list: Str) {
  claim folder_count(list.lines()) <= list.size

  prove every line in list.lines() {
    line.bytes.parts('\t').count(column => is_folder(column)) <= line.size
  }

  lines_fit(list)
  prove list.lines().sum(line => line.size) <= list.size
}

proof fn lines_fit(text: [u8]) {
  claim text.line_list().sum(line => line.size) <= text.size

  if text.cut('\n').1 is some(rest) { lines_fit(rest) }
}

proof fn requests_are_met(known: Catalogue, requests: [Str], files: [File]) {
  require files == requests.flat_map(line => known.asked_for_by(line))
  require every line in requests { known.is_good_request(line) }
  claim every file in files { known.has(file) }
  claim has_whole_folders(known, requests, files) and has_no_strays(requests, files)
  claim every line in requests { has_named_files(known, line, files) }

  prove every line in requests {
    every file in known.asked_for_by(line) { known.has(file) and files.has(file) }
  } by {
    a_request_is_met(known, line)
  }

  prove every _, file in known.by_name { known.contents().has(file) }
  prove every file in files {
    any line in requests { known.asked_for_by(line).has(file) }
  }

  prove every line in requests { has_named_files(known, line, known.asked_for_by(line)) } by {
    a_request_is_met(known, line)
  }
}

proof fn a_request_is_met(known: Catalogue, line: Str) {
  require not known.is_shared(line)
  claim every file in known.asked_for_by(line) { known.has(file) }
  claim has_named_files(known, line, known.asked_for_by(line))
}

proof fn a_line_reads_back(known: Catalogue, line: Str, file: File) {
  require known.has(file), asks_for(line, file)
  claim known.asked_for_by(line) == [file] and known.is_good_request(line)
  claim known.folder_size(line) == 0
  claim line.bytes.parts('\t').count(column => is_folder(column)) <= 1
}

// A list of a catalogue's files leads back to those files.
pub proof fn a_list_reads_back(known: Catalogue, files: [File], list: Str) {
  require is_list_of(list.lines(), files), every file in files { known.has(file) }
  require files.size <= limits.most_files
  claim folder_count(list.lines()) <= limits.most_files and known.look_up(list) == files

  requests = entries(list.lines())
  prove every at, line in requests {
    known.asked_for_by(line) == [files[at]]
      and known.is_good_request(line)
      and known.folder_size(line) == 0
      and line.bytes.parts('\t').count(column => is_folder(column)) <= 1
  } by {
    a_line_reads_back(known, line, files[at])
  }

  flat_map_same(requests, line => known.asked_for_by(line), files, file => [file])
  prove files.flat_map(file => [file]) == files
}

// Every plan is a list of its files. With notes after any of its lines' last columns, it's either
// refused or leads to the same reads, and so to the same time.
pub proof fn notes_change_no_read(known: Catalogue, files: [File], list: Str, noted: Str) {
  require is_list_of(list.lines(), files), every file in files { known.has(file) }
  require adds_only_notes(entries(noted.lines()), entries(list.lines()))
  require folder_count(noted.lines()) <= limits.most_files
  claim if known.look_up(noted) returns reads { reads == files }

  requests = entries(noted.lines())
  prove every at, line in requests { known.asked_for_by(line) == [files[at]] } by {
    a_noted_line_reads_back(known, entries(list.lines())[at], line, files[at])
  }

  flat_map_same(requests, line => known.asked_for_by(line), files, file => [file])
  prove files.flat_map(file => [file]) == files
}

proof fn a_noted_line_reads_back(known: Catalogue, line: Str, noted: Str, file: File) {
  require known.has(file), asks_for(line, file)
  require noted == line or noted.bytes.starts_with(line.bytes + ['\t'])
  claim known.asked_for_by(noted) == [file]

  if noted != line {
    notes = noted.bytes[line.size + 1..]
    parts_join(line, '\t', notes)
  }
}

spec fn adds_only_notes(noted: [Str], lines: [Str]) -> Bool {
  noted.size == lines.size and every at, line in lines {
    noted[at] == line or noted[at].bytes.starts_with(line.bytes + ['\t'])
  }
}
