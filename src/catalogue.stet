// Which files are on which tape, and the two kinds of text that name them.
//
// A catalogue has a line for each file: its name, address and size in blocks, and perhaps its
// cartridge's label, with tabs between. A list has a name or a folder on each line. Further
// columns are ignored, so a plan is a list too, but they may not name another file, or a folder
// that holds one.
part look_up_proofs, catalogue/parse, catalogue/parse_spec

import ./folders
import ./lines as text_lines
import ./tape { Address, BlockCount, File, Label }
import ./limits

// Every plan begins with this line, and no catalogue may.
pub const plan_heading = "# name\twrap\toffset\thop_ms"

pub type Catalogue { by_name: Map<Text, File>, labels: Set<Text> }
  claim every name, file in @by_name { file.name == name and can_be_listed(name) }
  // Every file has a label or none does, and `labels` has just theirs.
  claim every _, file in @by_name {
    if file.cartridge == "" { @labels.is_empty() } else { @labels.has(file.cartridge) }
  }
  claim every label in @labels {
    any _, file in @by_name { file.cartridge == label }
  }
  claim @labels.size <= @by_name.size

// Every file, in the catalogue's order.
pub spec fn Catalogue.contents(self) -> [File] { @by_name.entry_list().map(entry => entry.value) }

// This is the catalogue's file of its name.
pub spec fn Catalogue.has(self, file: File) -> Bool { @by_name.get(file.name) == file }

// `parse` makes its claims of `contents`, and `look_up` makes its own of `has`. Nothing calls this,
// but it keeps those two from drifting apart, so a file that's found is one that a line gave.
pub proof fn it_has_just_its_contents(known: Catalogue, file: File) {
  claim known.has(file) == known.contents().has(file)
}

pub table Problem | message: Str {
  is_a_plan       | "this is a plan, and not a catalogue"
  cut_short       | "the catalogue may have been cut short: a whole one needs a final line ending"
  stray_line_end  | "a line has to end with LF or CR LF, and not with CR alone, NUL or the like"
  bad_columns     | "expected a name, an address and a size, with tabs between"
  bad_name        | "a name can't be blank or have control characters"
  marked_name     | "a name can't begin with a byte-order mark"
  bad_address     | "the address isn't a block on the tape"
  bad_size        | "the size isn't a number of blocks that a tape can hold"
  past_the_end    | "the file runs past the end of the tape"
  repeated_name   | "an earlier file has the same name"
  bad_label       | "a cartridge's label has to be 1 to 16 ASCII letters and digits"
  missing_label   | "the first file has a cartridge's label, and this one has none"
  stray_label     | "this file has a cartridge's label, and the first one has none"
  label_is_name   | "a cartridge's label is also a file's name"
  shared_line     | "another file is named after a tab, and each name needs its own line"
  shared_folder   | "a folder is named after a tab, and each folder needs its own line"
  unknown_file    | "the catalogue has no file of this name"
  empty_folder    | "the catalogue has no file in this folder"
  too_many_files  | "the list's folders come to more than ten million files, counting repeats"
}

pub data BadLine { number: Int, problem: Problem }

// Without labels, it's one tape that's already mounted.
pub fn Catalogue.has_labels(self) -> Bool {
  claim result == any file in @contents() { file.cartridge != "" }

  not @labels.is_empty()
}

pub fn Catalogue.files(self) -> List<File> {
  claim result == @contents()

  @by_name.values()
}

// Returns the files that a list asks for, in its order, with a folder's in the catalogue's order.
pub fn Catalogue.look_up(self, list: Str) -> List<File> {
  proved require folder_count(list.lines()) <= limits.most_files
  claim terminates
  claim if succeeds { result.size <= list.size + 10_000_000 }

  // No request is skipped or taken for another.
  spec requests = entries(list.lines())
  claim if succeeds { result == requests.flat_map(line => @asked_for_by(line)) }
  claim if succeeds {
    every file in result { @has(file) }
  }

  // A folder asks for all of its files and no others, and one that holds none isn't passed over.
  claim if succeeds {
    has_whole_folders(self, requests, result) and has_no_strays(requests, result)
  }

  // Whichever column a file's name stands in, that file is fetched, unless the name is a number.
  claim if succeeds {
    every line in requests { has_named_files(self, line, result) }
  }

  // A list is only refused for a line that finds no file or could hide a request, or for the size
  // of its folders.
  claim succeeds
    == (list.lines().all(line => text_lines.is_one_line(line))
      and requests.all(line => @is_good_request(line))
      and requests.sum(line => @folder_size(line)) <= 10_000_000)

  lines = list.lines()
  by_folder = @index_folders(lines)

  // No file is copied until the whole list has been accepted.
  var positions = List<Int>(), folder_files = 0
  for index, line in lines {
    spec done = entries(lines[..index])

    invariant @are_at(positions, done.flat_map(earlier => @asked_for_by(earlier)))
    invariant folder_files == done.sum(earlier => @folder_size(earlier))
    invariant 0 <= folder_files <= limits.most_folder_files
      and positions.size <= index + folder_files
    invariant done.all(earlier => @is_good_request(earlier))
    invariant lines[..index].all(earlier => text_lines.is_one_line(earlier))

    number = index + 1
    if has_line_end(line) { fail BadLine { number, problem: :stray_line_end } }
    if is_blank_or_comment(line) { continue }
    prove requests == done + [line] + entries(lines[index + 1..])
    added = @add_request(line, by_folder, edit positions) catch problem {
      fail BadLine { number, problem }
    }

    folder_files += added
    if folder_files > limits.most_folder_files { fail BadLine { number, problem: :too_many_files } }
  }

  prove every position in positions { 0 <= position < @by_name.size }
  files = positions.map(position => @by_name.value_at(position))
  prove files == requests.flat_map(line => @asked_for_by(line))
  proof requests_are_met(self, requests, files)
  files
}

// Adds the positions of the files that a line asks for. Returns how many came from a folder.
fn Catalogue.add_request(
  self,
  line: Str,
  by_folder: folders.Index,
  edit positions: List<Int>,
) -> Int {
  proved require @is_indexed(line, by_folder)
  claim never panics
  claim succeeds == @is_good_request(line)
  claim if succeeds {
    result == @folder_size(line) and 0 <= result <= @by_name.size
  }

  claim if succeeds {
    old positions.size <= positions.size <= old positions.size + max(result, 1)
      and positions[..old positions.size] == old positions
      and @are_at(positions[old positions.size..], @asked_for_by(line))
  }

  if @names_another_file(line) { fail Problem.shared_line }
  if @names_a_later_folder(line, by_folder) { fail Problem.shared_folder }
  (name, _) = line.cut('\t')
  if name.ends_with("/") and not @is_plan_line(line) {
    prove line.parts('\t')[0] == name
    held = by_folder[name]
    if held.is_empty() { fail Problem.empty_folder }
    positions.extend(held)
    held.size
  } else {
    positions.push(@by_name.position(name) else fail Problem.unknown_file)
    0
  }
}

fn Catalogue.index_folders(self, lines: [Str]) -> folders.Index {
  proved require folder_count(lines) <= limits.most_files
  claim terminates
  claim every line in entries(lines) { @is_indexed(line, result) }

  var named = List<Str>()
  for index, line in lines {
    invariant named.size == folder_count(lines[..index])
    invariant every earlier in entries(lines[..index]) {
      every column in earlier.bytes.parts('\t') {
        if is_folder(column) {
          any folder in named { folder.bytes == column }
        }
      }
    }

    if not is_blank_or_comment(line) { named.extend(folders_in(line)) }
  }

  by_folder = folders.index(named, @by_name)
  prove every folder in named {
    by_folder.get(folder) is some(positions) and @are_at(positions, @held_by(folder))
  } by {
    positions_lead_to_the_files(self, folder, @by_name.size)
  }

  by_folder
}

fn folders_in(line: Str) -> List<Str> {
  claim result == line.parts('\t').filter(column => is_folder(column))

  line.split('\t').list().filter(column => column.ends_with("/"))
}

fn Catalogue.names_a_later_folder(self, line: Str, by_folder: folders.Index) -> Bool {
  proved require @is_indexed(line, by_folder)
  claim result == @hides_a_folder(line)

  columns = line.split('\t').list()
  columns[1..].any(column => column.ends_with("/") and not by_folder[column].is_empty())
}

// A file's name may end with a slash. Its line in a plan mustn't be taken for a folder, or `replay`
// would make reads that the plan doesn't have.
fn Catalogue.is_plan_line(self, line: Str) -> Bool {
  claim result == @is_plan_line_of_its_file(line)

  [name, wrap, offset, hop_ms, ..] = line.split('\t').list() else return false
  start = (@by_name.get(name) else return false).start()
  wrap.to_int() == start.wrap
    and offset.to_int() == start.offset
    and hop_ms != ""
    and is_all_digits(hop_ms)
}

// A number never counts as a name here, since the columns of a plan or a catalogue could match one.
fn Catalogue.names_another_file(self, line: Str) -> Bool {
  claim result == @is_shared(line)

  (first, _) = line.cut('\t')
  line.split('\t')
    .list()
    .any(column => column != first and not is_all_digits(column) and @by_name.has(column))
}

pub fn catalogue_text(files: [File]) -> Text {
  has_labels = files.any(file => file.cartridge != "")
  var text = "# name\taddress\tblocks{if has_labels { "\tcartridge" } else { "" }}\n"
  for file in files {
    text.add("{file.name}\t{file.address}\t{file.blocks}")
    if has_labels { text.add("\t{file.cartridge}") }
    text.add("\n")
  }

  text
}

pub fn list_text(files: [File]) -> Text {
  claim if can_all_be_listed(files) and not files.any(file => is_folder(file.name)) {
    is_list_of(result.lines(), files)
  }

  text_lines.text_of(files.map(file => file.name))
}

// The lines ask for just these files, in this order.
pub spec fn is_list_of(lines: [Str], files: [File]) -> Bool {
  lines.all(line => text_lines.is_one_line(line))
    and entries(lines).size == files.size
    and every at, file in files { asks_for(entries(lines)[at], file) }
}

pub spec fn can_all_be_listed(files: [File]) -> Bool {
  every file in files { can_be_listed(file.name) }
}

// Wherever it stands in a plan, this name is read as itself.
pub spec fn can_be_listed(name: [u8]) -> Bool {
  text_lines.is_one_line(name)
    and not name.has('\t')
    and not is_skipped(name)
    and not name.starts_with("\u{feff}")
}

pub spec fn asks_for(line: [u8], file: File) -> Bool {
  text_lines.is_one_line(line)
    and not is_skipped(line)
    and line.cut('\t').0 == file.name
    and has_one_name(line)
    and (not is_folder(file.name) or is_plan_line_of(line, file))
}

pub proof fn columns_of_numbers_are_ignored(file: File, more: Str) {
  require can_be_listed(file.name), text_lines.is_one_line(more)
  require every column in more.parts('\t') { is_number(column) }
  require is_plan_line_of(file.name.bytes + ['\t'] + more, file)
  claim asks_for(file.name.bytes + ['\t'] + more, file)
}

// Lines that ask for the files are still a list of them with comments above and below.
pub proof fn comments_leave_a_list(lines: [Str], first: Int, files: [File]) {
  require 0 <= first and first + files.size <= lines.size
  require every at, file in files { asks_for(lines[first + at], file) }
  require every at, line in lines {
    first <= at < first + files.size
      or ((line == "" or line.starts_with("# ")) and text_lines.is_one_line(line))
  }

  claim is_list_of(lines, files)

  above = lines[..first]
  below = lines[first + files.size..]
  prove entries(above) == [] and entries(below) == []
}

pub proof fn lists_join(above: [Str], first: [File], below: [Str], second: [File]) {
  require is_list_of(above, first), is_list_of(below, second)
  claim is_list_of(above + below, first + second)
}

// Text whose lines end in another way looks like one long line, most of which could be skipped.
fn has_line_end(line: Str) -> Bool {
  claim result == not text_lines.is_one_line(line)

  line.bytes.any(byte => byte is 0x00 | 0x0a..=0x0d | 0x1c..=0x1e)
    or line.contains("\u{85}")
    or line.contains("\u{2028}")
    or line.contains("\u{2029}")
}

// A comment needs the space, so that a file such as #12.tif isn't taken for one.
fn is_blank_or_comment(line: Str) -> Bool {
  claim result == is_skipped(line)

  line.is_blank() or line.starts_with("# ")
}

fn is_all_digits(column: Str) -> Bool {
  claim result == is_number(column)

  column.bytes.all(byte => byte.is_digit())
}

// The rest of this file is the two formats as README.md and NOTES.md give them. It calls none of
// the code above, so that a slip there can't change both.
spec fn is_skipped(line: [u8]) -> Bool {
  utf8_chars(line).all(c => is_blank_char(c))
    or (line.size >= 2 and line[0] == '#' and line[1] == ' ')
}

spec fn entries(lines: [Str]) -> [Str] { lines.filter(line => not is_skipped(line)) }

spec fn Catalogue.asked_for_by(self, line: Str) -> [File] {
  name = line.cut('\t').0
  if @asks_for_a_folder(line) { return @held_by(name) }
  if @by_name.get(name) is some(file) { [file] } else { [] }
}

spec fn Catalogue.is_good_request(self, line: Str) -> Bool {
  @asked_for_by(line).size > 0 and not @is_shared(line) and not @hides_a_folder(line)
}

spec fn Catalogue.folder_size(self, line: Str) -> Int {
  claim result >= 0

  if @asks_for_a_folder(line) { @asked_for_by(line).size } else { 0 }
}

spec fn Catalogue.asks_for_a_folder(self, line: Str) -> Bool {
  is_folder(line.cut('\t').0) and not @is_plan_line_of_its_file(line)
}

// The line begins with a file's name, and is that file's line in a plan.
spec fn Catalogue.is_plan_line_of_its_file(self, line: Str) -> Bool {
  @by_name.get(line.cut('\t').0) is some(file) and is_plan_line_of(line, file)
}

// After the name, the line has what a plan gives: the file's wrap and offset, and a hop's price.
// Any further columns are notes.
spec fn is_plan_line_of(line: [u8], file: File) -> Bool {
  columns = line.parts('\t')
  columns.size >= 4
    and parsed_int(columns[1]) == file.start().wrap
    and parsed_int(columns[2]) == file.start().offset
    and columns[3] != ""
    and is_number(columns[3])
}

spec fn is_folder(column: [u8]) -> Bool { column.last() == '/' }

spec fn Catalogue.held_by(self, folder: [u8]) -> [File] {
  @contents().filter(file => file.name.bytes.starts_with(folder))
}

spec fn has_whole_folders(known: Catalogue, requests: [Str], files: [File]) -> Bool {
  every line in requests {
    folder = line.cut('\t').0
    if known.asks_for_a_folder(line) {
      (any file in files { file.name.starts_with(folder) }) and every _, file in known.by_name {
        if file.name.starts_with(folder) { files.has(file) }
      }
    }
  }
}

// The files include each one whose name fills a column of the line, unless that name is a number.
spec fn has_named_files(known: Catalogue, line: Str, files: [File]) -> Bool {
  every name, file in known.by_name {
    if line.parts('\t').has(name) and not is_number(name) { files.has(file) }
  }
}

spec fn has_no_strays(requests: [Str], files: [File]) -> Bool {
  every file in files {
    any line in requests {
      asked = line.cut('\t').0
      file.name == asked or (is_folder(asked) and file.name.starts_with(asked))
    }
  }
}

// Some column is the name of a file, and not the one that the line begins with.
spec fn Catalogue.is_shared(self, line: [u8]) -> Bool {
  any name, _ in @by_name {
    line.parts('\t').has(name) and name != line.cut('\t').0 and not is_number(name)
  }
}

// Some column after the first is a folder that holds a file.
spec fn Catalogue.hides_a_folder(self, line: [u8]) -> Bool {
  any column in line.parts('\t')[1..] { is_folder(column) and @held_by(column).size > 0 }
}

// No catalogue could make this a shared line.
spec fn has_one_name(line: [u8]) -> Bool {
  every column in line.parts('\t')[1..] { is_number(column) }
}

spec fn is_number(column: [u8]) -> Bool {
  every byte in column { '0' <= byte <= '9' }
}
