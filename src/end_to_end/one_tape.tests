// Plans and replays recalls from a catalogue without labels.
import server/scenarios { CommandResult, run_command }
import ../catalogue
import ../clock
import ../cost
import ../drive
import ../fixtures { Crowded, once_each }
import ../main { with_tape, with_three_files }
import ../tape { File }

test "plan prints the order, and its time beside the simpler orders'" with scenarios {
  with_three_files(() => {
    expected = """
      # name\twrap\toffset\thop_ms
      a\t0\t0\t0
      b\t0\t10\t0
      c\t1\t1000\t4940

      # 3 files            winding      reading        total
      # this plan      0:00:09.740  0:00:00.390  0:00:10.130
      # address order  0:00:09.740  0:00:00.390  0:00:10.130
      # request order  0:00:19.860  0:00:00.390  0:00:20.250

      """
    expect run_command("plan tape wanted") == CommandResult { stdout: expected }
  })
}

test "a plan for one file, which runs over the edge of a band" with scenarios {
  with_tape("edge.tif\t2599960\t100\n", () => {
    expected = """
      # name\twrap\toffset\thop_ms
      edge.tif\t51\t40\t3080

      # 1 file             winding      reading        total
      # this plan      0:00:10.700  0:00:05.300  0:00:16.000
      # address order  0:00:10.700  0:00:05.300  0:00:16.000
      # request order  0:00:10.700  0:00:05.300  0:00:16.000

      """
    expect run_command("plan tape -", input: "edge.tif\n") == CommandResult { stdout: expected }
  })
}

test "of two files at one address, the plan reads the short one first" with scenarios {
  tapes = """
    short.tif\t1000\t10
    long.tar\t1000\t30000
    home.tif\t269000\t30500

    """
  with_tape(tapes, () => {
    expected = """
      # name\twrap\toffset\thop_ms
      short.tif\t0\t1000\t2000
      long.tar\t0\t1000\t5020
      home.tif\t5\t31000\t3000

      # 3 files            winding      reading        total
      # this plan      0:00:14.020  0:03:01.530  0:03:15.550
      # address order  0:02:13.980  0:03:01.530  0:05:15.510
      # request order  0:02:21.020  0:03:01.530  0:05:22.550

      """
    expect run_command("plan tape -", input: "home.tif\nlong.tar\nshort.tif\n")
      == CommandResult { stdout: expected }
  })
}

test "replay times the reads as they're listed" with scenarios {
  with_three_files(() => {
    expect run_command("replay tape wanted") == CommandResult { stdout: "0:00:20.250\n" }
    expect run_command("replay tape -", input: "a\nb\n").stdout == "0:00:05.150\n"
    expect run_command("replay tape -", input: "a\na\n").stdout == "0:00:10.100\n"
  })
}

type Name = a | b | c

test "the printed plan has each file once, and replays in the printed time" (names: List<Name>)
    with scenarios {
  with_three_files(() => {
    wanted = names.map(name => name.name)
    printed = run_command("plan tape -", input: wanted.join("\n")).stdout
    reads = printed.lines().filter(line => not line.is_empty() and not line.starts_with("# "))
    expect reads.map(line => line.cut('\t').0).sorted() == Set.of(wanted).keys().sorted()

    summary =
      printed.lines().first_where(line => line.starts_with("# this plan")) else panic("no time")
    replayed = run_command("replay tape -", input: printed).stdout
    expect summary.ends_with(" {replayed.trim()}")
  })
}

// Names made of these come close to comments, numbers and the comparison's rows.
table NamePart | text: Str {
  hash         | "#"
  space        | " "
  digit        | "7"
  accent       | "é"
  label        | "this plan"
}

data Entry { name: [NamePart; 3], place: Crowded?, anywhere: File }

// Leaves out the entries that a catalogue couldn't have: a blank name, a repeat or a comment.
fn drawn_files(entries: [Entry]) -> List<File> {
  var files = List<File>()
  for entry in entries {
    name = entry.name.map(part => part.text).join("")
    if name.is_blank() or name.starts_with("# ") or files.any(file => file.name == name) {
      continue
    }

    place = entry.place?.file() else entry.anywhere
    files.push(File { name, address: place.address, blocks: place.blocks })
  }

  files
}

fn check_row(line: Str, label: Str, order: [File]) {
  total_ms = drive.replay(order)
  reading_ms = order.sum(file => cost.read_ms(file))
  times = [total_ms - reading_ms, reading_ms, total_ms].map(ms => clock.text(ms))
  expect line.words().list().join(" ") == "# {label} {times.join(" ")}"
}

test "each row of a printed plan is right, for any catalogue" (
  entries: List<Entry>,
  picks: List<u8>,
) with scenarios {
  files = drawn_files(entries)
  wanted = if files.is_empty() { files } else { picks.map(pick => files[Int(pick) % files.size]) }
  by_request = once_each(wanted)

  with_tape(catalogue.catalogue_text(files), () => {
    printed = run_command("plan tape -", input: catalogue.list_text(wanted)).stdout
    lines = printed.lines()
    count = by_request.size
    expect lines.size == count + 6

    order = lines[1..=count].map(
      line => files.first_where(file => line.starts_with("{file.name}\t"))
        else panic("no such file")
    )
    expect Set.of(order) == Set.of(by_request)
    check_row(lines[count + 3], "this plan", order)
    check_row(lines[count + 4], "address order", by_request.sorted_by(file => file.address))
    check_row(lines[count + 5], "request order", by_request)
    expect run_command("replay tape -", input: printed).stdout
      == "{clock.text(drive.replay(order))}\n"
  })
}
