// Which files are on which tape, and the two kinds of text that name them: a catalogue and a list.
//
// This file has what those two share. Its parts read a catalogue, look up a list and write both,
// with the specs and proofs in files of their own.
part catalogue/parse, catalogue/parse_spec
part catalogue/look_up, catalogue/look_up_spec, catalogue/look_up_proofs
part catalogue/write, catalogue/read_back

import ./folders
import ./limits
import ./lines as text_lines
import ./tape { Address, BlockCount, File, Label }

// Every plan begins with this line, and no catalogue may.
pub const plan_heading = "# name\twrap\toffset\thop_ms"

pub type Catalogue { by_name: Map<Text, File>, labels: Set<Text> }
  claim every name, file in @by_name { file.name == name and can_be_listed(name) }
  // Every file has a label or none does, and `labels` has just theirs.
  claim every _, file in @by_name {
    if file.cartridge == "" { @labels.is_empty() } else { @labels.has(file.cartridge) }
  }
  claim every label in @labels {
    any _, file in @by_name { file.cartridge == label }
  }
  claim @labels.size <= @by_name.size

// Every file, in the catalogue's order.
pub spec fn Catalogue.contents(self) -> [File] { @by_name.entry_list().map(entry => entry.value) }

// This is the catalogue's file of its name.
pub spec fn Catalogue.has(self, file: File) -> Bool { @by_name.get(file.name) == file }

// `parse` makes its claims of `contents`, and `look_up` makes its own of `has`. Nothing calls this,
// but it keeps those two from drifting apart, so a file that's found is one that a line gave.
pub proof fn it_has_just_its_contents(known: Catalogue, file: File) {
  claim known.has(file) == known.contents().has(file)
}

pub table Problem | message: Str {
  is_a_plan       | "this is a plan, and not a catalogue"
  cut_short       | "the catalogue may have been cut short: a whole one needs a final line ending"
  stray_line_end  | "a line has to end with LF or CR LF, and not with CR alone, NUL or the like"
  bad_columns     | "expected a name, an address and a size, with tabs between"
  bad_name        | "a name can't be blank or have control characters"
  marked_name     | "a name can't begin with a byte-order mark"
  bad_address     | "the address isn't a block on the tape"
  bad_size        | "the size isn't a number of blocks that a tape can hold"
  past_the_end    | "the file runs past the end of the tape"
  repeated_name   | "an earlier file has the same name"
  bad_label       | "a cartridge's label has to be 1 to 16 ASCII letters and digits"
  missing_label   | "the first file has a cartridge's label, and this one has none"
  stray_label     | "this file has a cartridge's label, and the first one has none"
  label_is_name   | "a cartridge's label is also a file's name"
  shared_line     | "another file is named after a tab, and each name needs its own line"
  shared_folder   | "a folder is named after a tab, and each folder needs its own line"
  unknown_file    | "the catalogue has no file of this name"
  empty_folder    | "the catalogue has no file in this folder"
  too_many_files  | "the list's folders come to more than ten million files, counting repeats"
}

pub data BadLine { number: Int, problem: Problem }

// Without labels, it's one tape that's already mounted.
pub fn Catalogue.has_labels(self) -> Bool {
  claim result == any file in @contents() { file.cartridge != "" }

  not @labels.is_empty()
}

pub fn Catalogue.files(self) -> List<File> {
  claim result == @contents()

  @by_name.values()
}

// Text whose lines end in another way looks like one long line, most of which could be skipped.
fn has_line_end(line: Str) -> Bool {
  claim result == not text_lines.is_one_line(line)

  line.bytes.any(byte => byte is 0x00 | 0x0a..=0x0d | 0x1c..=0x1e)
    or line.contains("\u{85}")
    or line.contains("\u{2028}")
    or line.contains("\u{2029}")
}

// A comment needs the space, so that a file such as #12.tif isn't taken for one.
fn is_blank_or_comment(line: Str) -> Bool {
  claim result == is_skipped(line)

  line.is_blank() or line.starts_with("# ")
}

// This is README.md's rule, kept apart from `is_blank_or_comment` so that a slip can't change both.
spec fn is_skipped(line: [u8]) -> Bool {
  utf8_chars(line).all(c => is_blank_char(c))
    or (line.size >= 2 and line[0] == '#' and line[1] == ' ')
}

spec fn entries(lines: [Str]) -> [Str] { lines.filter(line => not is_skipped(line)) }
