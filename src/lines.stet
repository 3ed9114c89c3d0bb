// Joins lines into a text that splits into the same lines again.

pub fn text_of(lines: [Text]) -> Text {
  claim if can_be_joined(lines) { result.lines() == lines }

  var text = ""
  for at, line in lines {
    invariant text == joined(lines[..at])

    text.add("{line}\n")
  }

  prove if can_be_joined(lines) { joined(lines).line_list() == lines } by { splits_again(lines) }
  text
}

// A reader drops a byte-order mark from the first line.
pub spec fn can_be_joined(lines: [Text]) -> Bool {
  (every line in lines { is_one_line(line) })
    and (lines.size == 0 or not lines[0].starts_with("\u{feff}"))
}

pub spec fn is_one_line(line: [u8]) -> Bool { not line.has('\n') and not line.has('\r') }

spec fn joined(lines: [Text]) -> [u8] { lines.flat_map(line => line.bytes + ['\n']) }

proof fn splits_again(lines: [Text]) {
  require every line in lines { is_one_line(line) }
  claim joined(lines).line_list() == lines

  if lines.size > 0 {
    splits_again(lines[1..])
    prove joined(lines) == lines[0].bytes + ['\n'] + joined(lines[1..])
  }
}

expect text_of([]) == ""
expect text_of(["a", "", "b"]) == "a\n\nb\n"
