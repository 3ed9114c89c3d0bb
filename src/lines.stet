// Joins lines into a text that splits into the same lines again.

pub fn text_of(lines: [Text]) -> Text {
  claim if can_be_joined(lines) { result.lines() == lines }

  var text = ""
  for at, line in lines {
    invariant text == joined(lines[..at])

    text.add("{line}\n")
  }

  prove if can_be_joined(lines) { joined(lines).line_list() == lines } by { splits_again(lines) }
  text
}

// A reader drops a byte-order mark from the first line.
pub spec fn can_be_joined(lines: [Text]) -> Bool {
  (every line in lines { is_one_line(line) })
    and (lines.size == 0 or not lines[0].starts_with("\u{feff}"))
}

// Whatever wrote this or reads it, it's one line and not several.
pub spec fn is_one_line(line: [u8]) -> Bool {
  every at in 0..line.size { not is_line_end_at(line, at) }
}

// These are NUL, LF, VT, FF, CR, the three ASCII separators that end lines, and the UTF-8 of
// U+0085, U+2028 and U+2029.
spec fn is_line_end_at(text: [u8], at: Int) -> Bool {
  require 0 <= at < text.size

  text[at] is 0x00 | 0x0a..=0x0d | 0x1c..=0x1e
    or (at + 1 < text.size and text[at] == 0xc2 and text[at + 1] == 0x85)
    or (at + 2 < text.size
      and text[at] == 0xe2
      and text[at + 1] == 0x80
      and text[at + 2] is 0xa8 | 0xa9)
}

spec fn joined(lines: [Text]) -> [u8] { lines.flat_map(line => line.bytes + ['\n']) }

proof fn splits_again(lines: [Text]) {
  require every line in lines { is_one_line(line) }
  claim joined(lines).line_list() == lines

  if lines.size > 0 {
    splits_again(lines[1..])
    prove joined(lines) == lines[0].bytes + ['\n'] + joined(lines[1..])
  }
}

expect text_of([]) == ""
expect text_of(["a", "", "b"]) == "a\n\nb\n"
