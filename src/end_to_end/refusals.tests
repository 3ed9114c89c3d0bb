// Input that's wrong gets a message and no answer. The refusals of folders and notes are tested
// with those.
import server/scenarios { CommandResult, run_command, write_file }
import ../main { plan_for_two_scans, refusal, with_tape, with_three_files }

test "bad input is refused, and nothing is printed" with scenarios {
  with_three_files(() => {
    expect run_command("{each("plan", "replay")} tape -", input: "a\nz\n")
      == refusal(1, "standard input, line 2: the catalogue has no file of this name")
    expect run_command("replay wanted wanted")
      == refusal(1, "wanted, line 1: expected a name, an address and a size, with tabs between")
    write_file("latin", [0xe9])
    expect run_command("replay tape latin") == refusal(1, "latin: it isn't UTF-8")
    expect run_command("replay tape lost") == refusal(2, "lost: no such file or folder")
    expect run_command("replay tape").exit_code == 2
  })
}

test "a list is refused for a CR alone, even in a comment" with scenarios {
  with_tape("a.tif\t100\t10\nb.tif\t500\t10\n", () => {
    reason = "a line has to end with LF or CR LF, and not with CR alone, NUL or the like"
    expect run_command("plan tape -", input: "a.tif\n# and also\rb.tif\n")
      == refusal(1, "standard input, line 2: {reason}")
  })
}

test "a file past the end of the tape is refused, even if it isn't asked for" with scenarios {
  with_tape("a.tif\t10399990\t10\nb.tif\t10399990\t11\n", () => {
    expect run_command("replay tape -", input: "a.tif\n")
      == refusal(1, "tape, line 2: the file runs past the end of the tape")
  })
}

test "a catalogue with bad labels is refused, with the line's number" with scenarios {
  command = "{each("plan", "replay")} tape -"
  with_tape("# our archive\na.tif\t0\t10\tICE001\nb.tif\t10\t10\tICE001\nc.tif\t20\t10\n", () => {
    expect run_command(command, input: "a.tif\n")
      == refusal(1, "tape, line 4: the first file has a cartridge's label, and this one has none")
  })

  with_tape("a.tif\t0\t10\tICE001\nINDEX\t10\t10\tICE001\nc.tif\t0\t10\tINDEX\n", () => {
    expect run_command(command, input: "a.tif\n")
      == refusal(1, "tape, line 3: a cartridge's label is also a file's name")
  })
}

fn cut_short_at(line_number: Int) -> CommandResult {
  reason = "the catalogue may have been cut short: a whole one needs a final line ending"
  refusal(1, "tape, line {line_number}: {reason}")
}

test "a catalogue that's cut short is refused at its last line" with scenarios {
  with_tape("core-1/a.tif\t0\t10\tICE001\ncore-1/b.tif\t10\t10\tICE00", () => {
    expect run_command("plan tape -", input: "core-1/\n") == cut_short_at(2)
  })

  with_tape("# name\taddress\tblocks\ncore-1/a.tif\t0\t133\n\n# the second ha", () => {
    expect run_command("replay tape -", input: "core-1/\n") == cut_short_at(4)
  })
}

// Each command that reads a catalogue, asking for nothing that a catalogue could lack.
const catalogue_readers = ["plan tape -", "replay tape -", "sample --count 0 tape"]

test "wherever a catalogue is cut, it only gets an answer if that's between lines" with scenarios {
  mark = each("", "\u{feff}")
  whole = "{mark}# é\r\na\t10\t25\tT1\n \n\r\né\t0\t17\tT22\r\n"
  command = each(catalogue_readers)
  with_tape(whole, () => {
    for size in 0..=whole.size {
      kept = whole.bytes[..size]
      write_file("tape", kept)
      ran = run_command(command, input: "")
      match kept.utf8() {
        none => expect ran == refusal(1, "tape: it isn't UTF-8")
        some(text) if text == "" or text == mark or text.ends_with("\n") =>
          expect ran.exit_code == 0
        some(text) => expect ran == cut_short_at(text.count("\n") + 1)
      }
    }
  })
}

const not_a_catalogue = "tape, line 1: this is a plan, and not a catalogue"

test "a plan is refused as a catalogue" with scenarios {
  saved = plan_for_two_scans.replace("\n", each("\n", "\r\n"))
  with_tape("{each("", "\u{feff}")}{saved}", () => {
    command = each("plan tape -", "replay tape -", "sample --count 1 tape")
    expect run_command(command, input: "b.tif\na.tif\n") == refusal(1, not_a_catalogue)
  })
}

test "after a catalogue's first line, a plan's heading is a comment" with scenarios {
  with_tape("a.tif\t100\t10\r\n# name\twrap\toffset\thop_ms\r\nb.tif\t500\t10\r\n", () => {
    expect run_command("plan tape -", input: "b.tif\na.tif")
      == CommandResult { stdout: plan_for_two_scans }
  })
}
