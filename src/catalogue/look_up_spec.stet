// What a list asks for, as README.md and NOTES.md give it. This calls none of look_up.stet, so that
// a slip there can't change both.
part of catalogue

spec fn Catalogue.asked_for_by(self, line: Str) -> [File] {
  name = line.cut('\t').0
  if @asks_for_a_folder(line) { return @held_by(name) }
  if @by_name.get(name) is some(file) { [file] } else { [] }
}

spec fn Catalogue.asks_for_a_folder(self, line: Str) -> Bool {
  is_folder(line.cut('\t').0) and not @is_plan_line_of_its_file(line)
}

spec fn is_folder(column: [u8]) -> Bool { column.last() == '/' }

spec fn Catalogue.held_by(self, folder: [u8]) -> [File] {
  @contents().filter(file => file.name.bytes.starts_with(folder))
}

spec fn Catalogue.folder_size(self, line: Str) -> Int {
  claim result >= 0

  if @asks_for_a_folder(line) { @asked_for_by(line).size } else { 0 }
}

// The line begins with a file's name, and is that file's line in a plan.
spec fn Catalogue.is_plan_line_of_its_file(self, line: Str) -> Bool {
  @by_name.get(line.cut('\t').0) is some(file) and is_plan_line_of(line, file)
}

// After the name, the line has what a plan gives: the file's wrap and offset, and a hop's price.
// Any further columns are notes.
spec fn is_plan_line_of(line: [u8], file: File) -> Bool {
  columns = line.parts('\t')
  columns.size >= 4
    and parsed_int(columns[1]) == file.start().wrap
    and parsed_int(columns[2]) == file.start().offset
    and columns[3] != ""
    and is_number(columns[3])
}

spec fn Catalogue.is_good_request(self, line: Str) -> Bool {
  @asked_for_by(line).size > 0 and not @is_shared(line) and not @hides_a_folder(line)
}

// Some column is the name of a file, and not the one that the line begins with.
spec fn Catalogue.is_shared(self, line: [u8]) -> Bool {
  any name, _ in @by_name {
    line.parts('\t').has(name) and name != line.cut('\t').0 and not is_number(name)
  }
}

// Some column after the first is a folder that holds a file.
spec fn Catalogue.hides_a_folder(self, line: [u8]) -> Bool {
  any column in line.parts('\t')[1..] { is_folder(column) and @held_by(column).size > 0 }
}

spec fn is_number(column: [u8]) -> Bool {
  every byte in column { '0' <= byte <= '9' }
}

spec fn has_whole_folders(known: Catalogue, requests: [Str], files: [File]) -> Bool {
  every line in requests {
    folder = line.cut('\t').0
    if known.asks_for_a_folder(line) {
      (any file in files { file.name.starts_with(folder) }) and every _, file in known.by_name {
        if file.name.starts_with(folder) { files.has(file) }
      }
    }
  }
}

// The files include each one whose name fills a column of the line, unless that name is a number.
spec fn has_named_files(known: Catalogue, line: Str, files: [File]) -> Bool {
  every name, file in known.by_name {
    if line.parts('\t').has(name) and not is_number(name) { files.has(file) }
  }
}

spec fn has_no_strays(requests: [Str], files: [File]) -> Bool {
  every file in files {
    any line in requests {
      asked = line.cut('\t').0
      file.name == asked or (is_folder(asked) and file.name.starts_with(asked))
    }
  }
}
