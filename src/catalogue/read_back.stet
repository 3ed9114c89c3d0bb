// When the lines that the program prints are a list of some files, and why `look_up` then finds
// those files again. The reports rely on this to show that a plan can be replayed.
part of catalogue

// The lines ask for just these files, in this order.
pub spec fn is_list_of(lines: [Str], files: [File]) -> Bool {
  lines.all(line => text_lines.is_one_line(line))
    and entries(lines).size == files.size
    and every at, file in files { asks_for(entries(lines)[at], file) }
}

pub spec fn asks_for(line: [u8], file: File) -> Bool {
  text_lines.is_one_line(line)
    and not is_skipped(line)
    and line.cut('\t').0 == file.name
    and has_one_name(line)
    and (not is_folder(file.name) or is_plan_line_of(line, file))
}

// No catalogue could make this a shared line.
spec fn has_one_name(line: [u8]) -> Bool {
  every column in line.parts('\t')[1..] { is_number(column) }
}

pub spec fn can_all_be_listed(files: [File]) -> Bool {
  every file in files { can_be_listed(file.name) }
}

// Wherever it stands in a plan, this name is read as itself.
pub spec fn can_be_listed(name: [u8]) -> Bool {
  text_lines.is_one_line(name)
    and not name.has('\t')
    and not is_skipped(name)
    and not name.starts_with("\u{feff}")
}

pub proof fn columns_of_numbers_are_ignored(file: File, more: Str) {
  require can_be_listed(file.name), text_lines.is_one_line(more)
  require every column in more.parts('\t') { is_number(column) }
  require is_plan_line_of(file.name.bytes + ['\t'] + more, file)
  claim asks_for(file.name.bytes + ['\t'] + more, file)
}

// Lines that ask for the files are still a list of them with comments above and below.
pub proof fn comments_leave_a_list(lines: [Str], first: Int, files: [File]) {
  require 0 <= first and first + files.size <= lines.size
  require every at, file in files { asks_for(lines[first + at], file) }
  require every at, line in lines {
    first <= at < first + files.size
      or ((line == "" or line.starts_with("# ")) and text_lines.is_one_line(line))
  }

  claim is_list_of(lines, files)

  above = lines[..first]
  below = lines[first + files.size..]
  prove entries(above) == [] and entries(below) == []
}

pub proof fn lists_join(above: [Str], first: [File], below: [Str], second: [File]) {
  require is_list_of(above, first), is_list_of(below, second)
  claim is_list_of(above + below, first + second)
}

// A list of a catalogue's files leads back to those files.
pub proof fn a_list_reads_back(known: Catalogue, files: [File], list: Str) {
  require is_list_of(list.lines(), files), every file in files { known.has(file) }
  require files.size <= limits.most_files
  claim folder_count(list.lines()) <= limits.most_files and known.look_up(list) == files

  requests = entries(list.lines())
  prove every at, line in requests {
    known.asked_for_by(line) == [files[at]]
      and known.is_good_request(line)
      and known.folder_size(line) == 0
      and line.bytes.parts('\t').count(column => is_folder(column)) <= 1
  } by {
    a_line_reads_back(known, line, files[at])
  }

  flat_map_same(requests, line => known.asked_for_by(line), files, file => [file])
  prove files.flat_map(file => [file]) == files
}

proof fn a_line_reads_back(known: Catalogue, line: Str, file: File) {
  require known.has(file), asks_for(line, file)
  claim known.asked_for_by(line) == [file] and known.is_good_request(line)
  claim known.folder_size(line) == 0
  claim line.bytes.parts('\t').count(column => is_folder(column)) <= 1
}

// Every plan is a list of its files. With notes after any of its lines' last columns, it's either
// refused or leads to the same reads, and so to the same time.
pub proof fn notes_change_no_read(known: Catalogue, files: [File], list: Str, noted: Str) {
  require is_list_of(list.lines(), files), every file in files { known.has(file) }
  require adds_only_notes(entries(noted.lines()), entries(list.lines()))
  require folder_count(noted.lines()) <= limits.most_files
  claim if known.look_up(noted) returns reads { reads == files }

  requests = entries(noted.lines())
  prove every at, line in requests { known.asked_for_by(line) == [files[at]] } by {
    a_noted_line_reads_back(known, entries(list.lines())[at], line, files[at])
  }

  flat_map_same(requests, line => known.asked_for_by(line), files, file => [file])
  prove files.flat_map(file => [file]) == files
}

proof fn a_noted_line_reads_back(known: Catalogue, line: Str, noted: Str, file: File) {
  require known.has(file), asks_for(line, file)
  require noted == line or noted.bytes.starts_with(line.bytes + ['\t'])
  claim known.asked_for_by(noted) == [file]

  if noted != line {
    notes = noted.bytes[line.size + 1..]
    parts_join(line, '\t', notes)
  }
}

spec fn adds_only_notes(noted: [Str], lines: [Str]) -> Bool {
  noted.size == lines.size and every at, line in lines {
    noted[at] == line or noted[at].bytes.starts_with(line.bytes + ['\t'])
  }
}
