// Finds the files that a list asks for.
//
// A line's first column is a name or a folder. The columns after it ask for nothing, so a plan is a
// list too, but they matter in two ways. They may not name another file, or a folder that holds
// one. And if they make the line a plan's, a first column such as `core/` is a file and not a
// folder.
part of catalogue

// Returns the files that a list asks for, in its order, with a folder's in the catalogue's order.
pub fn Catalogue.look_up(self, list: Str) -> List<File> {
  proved require folder_count(list.lines()) <= limits.most_files
  claim terminates
  claim if succeeds { result.size <= list.size + 10_000_000 }

  // No request is skipped or taken for another.
  spec requests = entries(list.lines())
  claim if succeeds { result == requests.flat_map(line => @asked_for_by(line)) }
  claim if succeeds {
    every file in result { @has(file) }
  }

  // A folder asks for all of its files and no others, and one that holds none isn't passed over.
  claim if succeeds {
    has_whole_folders(self, requests, result) and has_no_strays(requests, result)
  }

  // Whichever column a file's name stands in, that file is fetched, unless the name is a number.
  claim if succeeds {
    every line in requests { has_named_files(self, line, result) }
  }

  // A list is only refused for a line that finds no file or could hide a request, or for the size
  // of its folders.
  claim succeeds
    == (list.lines().all(line => text_lines.is_one_line(line))
      and requests.all(line => @is_good_request(line))
      and requests.sum(line => @folder_size(line)) <= 10_000_000)

  lines = list.lines()
  by_folder = @index_folders(lines)

  // No file is copied until the whole list has been accepted.
  var positions = List<Int>(), folder_files = 0
  for index, line in lines {
    spec done = entries(lines[..index])

    invariant @are_at(positions, done.flat_map(earlier => @asked_for_by(earlier)))
    invariant folder_files == done.sum(earlier => @folder_size(earlier))
    invariant 0 <= folder_files <= limits.most_folder_files
      and positions.size <= index + folder_files
    invariant done.all(earlier => @is_good_request(earlier))
    invariant lines[..index].all(earlier => text_lines.is_one_line(earlier))

    number = index + 1
    if has_line_end(line) { fail BadLine { number, problem: :stray_line_end } }
    if is_blank_or_comment(line) { continue }
    prove requests == done + [line] + entries(lines[index + 1..])
    added = @add_request(line, by_folder, edit positions) catch problem {
      fail BadLine { number, problem }
    }

    folder_files += added
    if folder_files > limits.most_folder_files { fail BadLine { number, problem: :too_many_files } }
  }

  prove every position in positions { 0 <= position < @by_name.size }
  files = positions.map(position => @by_name.value_at(position))
  prove files == requests.flat_map(line => @asked_for_by(line))
  proof requests_are_met(self, requests, files)
  files
}

// Adds the positions of the files that a line asks for. Returns how many came from a folder.
fn Catalogue.add_request(
  self,
  line: Str,
  by_folder: folders.Index,
  edit positions: List<Int>,
) -> Int {
  proved require @is_indexed(line, by_folder)
  claim never panics
  claim succeeds == @is_good_request(line)
  claim if succeeds {
    result == @folder_size(line) and 0 <= result <= @by_name.size
  }

  claim if succeeds {
    old positions.size <= positions.size <= old positions.size + max(result, 1)
      and positions[..old positions.size] == old positions
      and @are_at(positions[old positions.size..], @asked_for_by(line))
  }

  if @names_another_file(line) { fail Problem.shared_line }
  if @names_a_later_folder(line, by_folder) { fail Problem.shared_folder }
  (name, _) = line.cut('\t')
  if name.ends_with("/") and not @is_plan_line(line) {
    prove line.parts('\t')[0] == name
    held = by_folder[name]
    if held.is_empty() { fail Problem.empty_folder }
    positions.extend(held)
    held.size
  } else {
    positions.push(@by_name.position(name) else fail Problem.unknown_file)
    0
  }
}

// A file's name may end with a slash. Its line in a plan mustn't be taken for a folder, or `replay`
// would make reads that the plan doesn't have.
fn Catalogue.is_plan_line(self, line: Str) -> Bool {
  claim result == @is_plan_line_of_its_file(line)

  [name, wrap, offset, hop_ms, ..] = line.split('\t').list() else return false
  start = (@by_name.get(name) else return false).start()
  wrap.to_int() == start.wrap
    and offset.to_int() == start.offset
    and hop_ms != ""
    and is_all_digits(hop_ms)
}

// A number never counts as a name here, since the columns of a plan or a catalogue could match one.
fn Catalogue.names_another_file(self, line: Str) -> Bool {
  claim result == @is_shared(line)

  (first, _) = line.cut('\t')
  line.split('\t')
    .list()
    .any(column => column != first and not is_all_digits(column) and @by_name.has(column))
}

fn Catalogue.names_a_later_folder(self, line: Str, by_folder: folders.Index) -> Bool {
  proved require @is_indexed(line, by_folder)
  claim result == @hides_a_folder(line)

  columns = line.split('\t').list()
  columns[1..].any(column => column.ends_with("/") and not by_folder[column].is_empty())
}

fn Catalogue.index_folders(self, lines: [Str]) -> folders.Index {
  proved require folder_count(lines) <= limits.most_files
  claim terminates
  claim every line in entries(lines) { @is_indexed(line, result) }

  var named = List<Str>()
  for index, line in lines {
    invariant named.size == folder_count(lines[..index])
    invariant every earlier in entries(lines[..index]) {
      every column in earlier.bytes.parts('\t') {
        if is_folder(column) {
          any folder in named { folder.bytes == column }
        }
      }
    }

    if not is_blank_or_comment(line) { named.extend(folders_in(line)) }
  }

  by_folder = folders.index(named, @by_name)
  prove every folder in named {
    by_folder.get(folder) is some(positions) and @are_at(positions, @held_by(folder))
  } by {
    positions_lead_to_the_files(self, folder, @by_name.size)
  }

  by_folder
}

fn folders_in(line: Str) -> List<Str> {
  claim result == line.parts('\t').filter(column => is_folder(column))

  line.split('\t').list().filter(column => column.ends_with("/"))
}

fn is_all_digits(column: Str) -> Bool {
  claim result == is_number(column)

  column.bytes.all(byte => byte.is_digit())
}
