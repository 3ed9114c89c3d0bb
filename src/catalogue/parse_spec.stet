// What a catalogue has to be, as README.md and NOTES.md give it. This calls none of parse.stet, so
// that a slip there can't change both.
part of catalogue

// Something follows the last LF, other than a byte-order mark at the very start.
spec fn stops_in_a_line(text: [u8]) -> Bool {
  text.last() is some(byte) and byte != '\n' and text != "\u{feff}"
}

spec fn begins_as_a_plan(lines: [Str]) -> Bool {
  lines.size > 0 and lines[0] == "# name\twrap\toffset\thop_ms"
}

spec fn describes(line: [u8], file: File) -> Bool {
  columns = line.parts('\t')
  3 <= columns.size <= 4
    and columns[0] == file.name
    and label_in(line) == file.cartridge
    and parsed_int(columns[1]) == file.address
    and parsed_int(columns[2]) == file.blocks
}

spec fn is_good_entry(line: [u8]) -> Bool {
  columns = line.parts('\t')
  (columns.size == 3 or (columns.size == 4 and is_good_label(columns[3])))
    and is_good_name(columns[0])
    and parsed_int(columns[1]) is some(address)
    and parsed_int(columns[2]) is some(blocks)
    and address >= 0
    and blocks >= 1
    and address + blocks <= tape.capacity
}

spec fn is_good_name(name: [u8]) -> Bool {
  not utf8_chars(name).all(c => is_blank_char(c))
    and not utf8_chars(name).any(c => is_control(c))
    and not name.starts_with("\u{feff}")
}

spec fn is_control(code: Int) -> Bool {
  0 <= code < 0x11_0000 and Char.of(u32(code)) is some(c) and c.is_unsafe_to_print()
}

spec fn label_in(line: [u8]) -> [u8] { line.parts('\t').get(3) else [] }

spec fn is_good_label(label: [u8]) -> Bool {
  1 <= label.size <= 16 and every byte in label { byte is 'A'..='Z' | 'a'..='z' | '0'..='9' }
}

spec fn have_distinct_names(lines: [Str]) -> Bool {
  lines.all_distinct(line => line.parts('\t')[0])
}

// Every file has a label or none does, and no label is a file's name.
spec fn are_well_labelled(lines: [Str]) -> Bool {
  every at in 0..lines.size {
    every other in 0..lines.size {
      (label_in(lines[at]) == "") == (label_in(lines[other]) == "")
        and label_in(lines[at]) != lines[other].parts('\t')[0]
    }
  }
}

// The last two rules again, for one more file after some that already keep them.
spec fn fits(earlier: [File], file: File) -> Bool {
  file.cartridge != file.name and every other in earlier {
    other.name != file.name
      and (other.cartridge == "") == (file.cartridge == "")
      and other.cartridge != file.name
      and other.name != file.cartridge
  }
}

proof fn a_line_fits_as_its_file_does(
  above: [Str],
  earlier: [File],
  line: Str,
  file: File,
  below: [Str],
) {
  require earlier.size == above.size and every at, other in earlier { describes(above[at], other) }
  require describes(line, file)
  require have_distinct_names(above) and are_well_labelled(above)
  claim if fits(earlier, file) {
    have_distinct_names(above + [line]) and are_well_labelled(above + [line])
  } else {
    not (have_distinct_names(above + [line] + below) and are_well_labelled(above + [line] + below))
  }
}
