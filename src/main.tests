// These tests run the real main on a simulated machine.
import server/scenarios { CommandResult, run_command, start_command, write_file }
import ./cost
import ./fixtures { Crowded }

// The machine has the catalogue in a file named "tape".
fn with_tape(text: Str, scene: fn()) {
  scenarios.run(main, autostart: false, files: [("tape", text.bytes)], scene)
}

// It also has a list of the three, in a file named "wanted".
fn with_three_files(scene: fn()) {
  with_tape("a\t0\t10\nb\t10\t20\nc\t99000\t100\n", () => {
    write_file("wanted", "c\nb\na\n")
    scene()
  })
}

fn refusal(exit_code: u8, message: Str) -> CommandResult {
  CommandResult { exit_code, stderr: "tape-recall: {message}\n" }
}

test "plan prints the order, and its time beside the simpler orders'" with scenarios {
  with_three_files(() => {
    expected = """
      # name\twrap\toffset\thop_ms
      a\t0\t0\t0
      b\t0\t10\t0
      c\t1\t1000\t4940

      # 3 files            winding      reading        total
      # this plan      0:00:09.740  0:00:00.390  0:00:10.130
      # address order  0:00:09.740  0:00:00.390  0:00:10.130
      # request order  0:00:19.860  0:00:00.390  0:00:20.250

      """
    expect run_command("plan tape wanted") == CommandResult { stdout: expected }
  })
}

type Name = a | b | c

test "the printed plan has each file once, and replays in the printed time" (names: List<Name>)
    with scenarios {
  with_three_files(() => {
    wanted = names.map(name => name.name)
    printed = run_command("plan tape -", input: wanted.join("\n")).stdout
    reads = printed.lines().filter(line => not line.is_empty() and not line.starts_with("# "))
    expect reads.map(line => line.cut('\t').0).sorted() == Set.of(wanted).keys().sorted()

    summary =
      printed.lines().first_where(line => line.starts_with("# this plan")) else panic("no time")
    replayed = run_command("replay tape -", input: printed).stdout
    expect summary.ends_with(" {replayed.trim()}")
  })
}

// Names made of these come close to comments, numbers and the comparison's rows.
table Piece | text: Str {
  hash      | "#"
  space     | " "
  digit     | "7"
  accent    | "é"
  label     | "this plan"
}

data Entry { name: [Piece; 3], place: Crowded?, anywhere: File }

// Leaves out the entries that a catalogue couldn't have: a blank name, a repeat or a comment.
fn drawn_files(entries: [Entry]) -> List<File> {
  var files = List<File>()
  for entry in entries {
    name = entry.name.map(piece => piece.text).join("")
    if name.is_blank() or name.starts_with("# ") or files.any(file => file.name == name) {
      continue
    }

    place = entry.place?.file() else entry.anywhere
    files.push(File { name, address: place.address, blocks: place.blocks })
  }

  files
}

fn check_row(line: Str, label: Str, order: [File]) {
  total_ms = drive.replay(order)
  reading_ms = order.sum(file => cost.read_ms(file))
  times = [total_ms - reading_ms, reading_ms, total_ms].map(ms => clock.text(ms))
  expect line.words().list().join(" ") == "# {label} {times.join(" ")}"
}

test "each row of a printed plan is right, for any catalogue" (
  entries: List<Entry>,
  picks: List<u8>,
) with scenarios {
  files = drawn_files(entries)
  wanted = if files.is_empty() { files } else { picks.map(pick => files[Int(pick) % files.size]) }
  var once_each = List<File>()
  for file in wanted { once_each.push_unique(file) }

  with_tape(catalogue.catalogue_text(files), () => {
    printed = run_command("plan tape -", input: catalogue.list_text(wanted)).stdout
    lines = printed.lines()
    count = once_each.size
    expect lines.size == count + 6

    order = lines[1..=count].map(
      line => files.first_where(file => line.starts_with("{file.name}\t"))
        else panic("no such file")
    )
    expect Set.of(order) == Set.of(once_each)
    check_row(lines[count + 3], "this plan", order)
    check_row(lines[count + 4], "address order", once_each.sorted_by(file => file.address))
    check_row(lines[count + 5], "request order", once_each)
    expect run_command("replay tape -", input: printed).stdout
      == "{clock.text(drive.replay(order))}\n"
  })
}

test "replay times the reads as they're listed" with scenarios {
  with_three_files(() => {
    expect run_command("replay tape wanted") == CommandResult { stdout: "0:00:20.250\n" }
    expect run_command("replay tape -", input: "a\nb\n").stdout == "0:00:05.150\n"
    expect run_command("replay tape -", input: "a\na\n").stdout == "0:00:10.100\n"
  })
}

test "sample picks files from the catalogue" with scenarios {
  with_three_files(() => {
    expect run_command("sample tape --count 3").stdout.lines().sorted() == ["a", "b", "c"]
    expect run_command("sample tape --count 0") == CommandResult {}
    expect run_command("sample tape --count 4") == refusal(1, "the catalogue has only 3 files")
  })
}

test "bad input is refused, and nothing is printed" with scenarios {
  with_three_files(() => {
    expect run_command("{each("plan", "replay")} tape -", input: "a\nz\n")
      == refusal(1, "standard input, line 2: the catalogue has no file of this name")
    expect run_command("replay wanted wanted")
      == refusal(1, "wanted, line 1: expected a name, an address and a size, with tabs between")
    write_file("latin", [0xe9])
    expect run_command("replay tape latin") == refusal(1, "latin: it isn't UTF-8")
    expect run_command("replay tape lost") == refusal(2, "lost: no such file or folder")
    expect run_command("replay tape").exit_code == 2
  })
}

test "a catalogue that's cut short is refused at its last line" with scenarios {
  with_tape("core-1/a.tif\t0\t10\tICE001\ncore-1/b.tif\t10\t10\tICE00", () => {
    expect run_command("plan tape -", input: "core-1/\n") == cut_short_at(2)
  })

  with_tape("# name\taddress\tblocks\ncore-1/a.tif\t0\t133\n\n# the second ha", () => {
    expect run_command("replay tape -", input: "core-1/\n") == cut_short_at(4)
  })
}

// Each command that reads a catalogue, asking for nothing that a catalogue could lack.
const catalogue_readers = ["plan tape -", "replay tape -", "sample --count 0 tape"]

test "wherever a catalogue is cut, it only gets an answer if that's between lines" with scenarios {
  mark = each("", "\u{feff}")
  whole = "{mark}# é\r\na\t10\t25\tT1\n \n\r\né\t0\t17\tT22\r\n"
  command = each(catalogue_readers)
  with_tape(whole, () => {
    for size in 0..=whole.size {
      kept = whole.bytes[..size]
      write_file("tape", kept)
      ran = run_command(command, input: "")
      match kept.utf8() {
        none => expect ran == refusal(1, "tape: it isn't UTF-8")
        some(text) if text == "" or text == mark or text.ends_with("\n") =>
          expect ran.exit_code == 0
        some(text) => expect ran == cut_short_at(text.count("\n") + 1)
      }
    }
  })
}

fn cut_short_at(line_number: Int) -> CommandResult {
  reason = "the catalogue may have been cut short: a whole one needs a final line ending"
  refusal(1, "tape, line {line_number}: {reason}")
}

const plan_for_two_scans = """
  # name\twrap\toffset\thop_ms
  a.tif\t0\t100\t200
  b.tif\t0\t500\t780

  # 2 files            winding      reading        total
  # this plan      0:00:07.000  0:00:00.060  0:00:07.060
  # address order  0:00:07.000  0:00:00.060  0:00:07.060
  # request order  0:00:12.040  0:00:00.060  0:00:12.100

  """

const not_a_catalogue = "tape, line 1: this is a plan, and not a catalogue"

test "a plan is refused as a catalogue" with scenarios {
  saved = plan_for_two_scans.replace("\n", each("\n", "\r\n"))
  with_tape("{each("", "\u{feff}")}{saved}", () => {
    command = each("plan tape -", "replay tape -", "sample --count 1 tape")
    expect run_command(command, input: "b.tif\na.tif\n") == refusal(1, not_a_catalogue)
  })
}

test "after a catalogue's first line, a plan's heading is a comment" with scenarios {
  with_tape("a.tif\t100\t10\r\n# name\twrap\toffset\thop_ms\r\nb.tif\t500\t10\r\n", () => {
    expect run_command("plan tape -", input: "b.tif\na.tif")
      == CommandResult { stdout: plan_for_two_scans }
  })
}

// Two of these names are also numbers in the columns of the catalogue and of its plans.
const scans = "a.tif\t100\t10\nb.tif\t500\t10\nc.tif\t900\t5\n0\t2000\t1\n500\t3000\t1\n"

test "a list with several names on a line is refused" with scenarios {
  with_tape(scans, () => {
    command = each("plan", "replay")
    reason = "another file is named after a tab, and each name needs its own line"
    expect run_command("{command} tape -", input: "a.tif\tb.tif\tc.tif\n")
      == refusal(1, "standard input, line 1: {reason}")

    write_file("wanted", "# wanted\r\nc.tif\r\na.tif\tfor the paper\t\tc.tif\r\n")
    expect run_command("{command} tape wanted") == refusal(1, "wanted, line 3: {reason}")
  })
}

test "comments, numbers and other columns aren't taken for names" with scenarios {
  with_tape(scans, () => {
    list = "b.tif\tb.tif\n# a.tif\tc.tif\na.tif\tnewer than c.tif\tC.TIF\t\n"
    expect run_command("plan tape -", input: list) == CommandResult { stdout: plan_for_two_scans }
    expect run_command("replay tape -", input: plan_for_two_scans)
      == CommandResult { stdout: "0:00:07.060\n" }
    expect run_command("replay tape tape") == CommandResult { stdout: "0:00:17.031\n" }
  })
}

const archive = """
  a.tif\t1000\t100\tICE001
  b.tif\t20000\t100\tICE001
  c.tif\t85000\t200\tICE001
  d.tif\t1000\t100\tICE002
  e.tif\t30000\t50\tICE002
  f.tif\t5\t5\tICE003

  """

test "each cartridge gets one visit, and there's one drive by default" with scenarios {
  with_tape(archive, () => {
    expected = """
      # name\twrap\toffset\thop_ms
      # ICE002 in drive 1 from 0:00:00.000 to 0:02:55.350
      d.tif\t0\t1000\t2000
      e.tif\t0\t30000\t57800
      # ICE001 in drive 1 from 0:02:55.350 to 0:05:12.150
      a.tif\t0\t1000\t2000
      b.tif\t0\t20000\t37800
      c.tif\t1\t15000\t13200

      # 5 files        mounts      winding      reading       finish
      # this plan           2  0:03:30.500  0:00:01.650  0:05:12.150
      # address order       2  0:03:30.500  0:00:01.650  0:05:12.150
      # request order       5  0:04:54.300  0:00:01.650  0:09:05.950

      """
    expect run_command("plan tape -", input: "c.tif\ne.tif\na.tif\nd.tif\nb.tif\ne.tif\n")
      == CommandResult { stdout: expected }
  })
}

test "visits that tie go by label, each to the lowest-numbered free drive" with scenarios {
  tapes = """
    p.tif\t4000\t100\ta1
    q.tif\t4000\t100\tB9
    r.tif\t4000\t100\tB10
    s.tif\t100\t100\tA1

    """
  with_tape(tapes, () => {
    expected = """
      # name\twrap\toffset\thop_ms
      # B10 in drive 1 from 0:00:00.000 to 0:01:11.500
      r.tif\t0\t4000\t8000
      # B9 in drive 2 from 0:00:00.000 to 0:01:11.500
      q.tif\t0\t4000\t8000
      # a1 in drive 3 from 0:00:00.000 to 0:01:11.500
      p.tif\t0\t4000\t8000
      # A1 in drive 1 from 0:01:11.500 to 0:02:07.400
      s.tif\t0\t100\t200

      # 4 files        mounts      winding      reading       finish
      # this plan           4  0:01:09.200  0:00:01.200  0:02:07.400
      # address order       4  0:01:09.200  0:00:01.200  0:02:07.400
      # request order       4  0:01:09.200  0:00:01.200  0:02:07.400

      """
    expect run_command("plan --drives 3 tape -", input: "s.tif\np.tif\nq.tif\nr.tif\n")
      == CommandResult { stdout: expected }
  })
}

test "visits go in the order that finishes soonest" with scenarios {
  tapes = """
    a.tif\t30000\t1000\tT1
    b.tif\t15000\t1000\tT2
    c.tif\t30000\t1000\tT3
    d.tif\t15000\t1000\tT4
    e.tif\t15000\t1000\tT5

    """
  with_tape(tapes, () => {
    expected = """
      # name\twrap\toffset\thop_ms
      # T1 in drive 1 from 0:00:00.000 to 0:03:00.000
      a.tif\t0\t30000\t60000
      # T2 in drive 2 from 0:00:00.000 to 0:02:00.000
      b.tif\t0\t15000\t30000
      # T4 in drive 2 from 0:02:00.000 to 0:04:00.000
      d.tif\t0\t15000\t30000
      # T3 in drive 1 from 0:03:00.000 to 0:06:00.000
      c.tif\t0\t30000\t60000
      # T5 in drive 2 from 0:04:00.000 to 0:06:00.000
      e.tif\t0\t15000\t30000

      # 5 files        mounts      winding      reading       finish
      # this plan           5  0:07:35.000  0:00:15.000  0:06:00.000
      # address order       5  0:07:35.000  0:00:15.000  0:07:00.000
      # request order       5  0:07:35.000  0:00:15.000  0:07:00.000

      """
    expect run_command("plan --drives 2 tape -", input: "b.tif\nd.tif\ne.tif\na.tif\nc.tif\n")
      == CommandResult { stdout: expected }
  })
}

test "request order is the plan if a second visit makes it sooner" with scenarios {
  tapes = """
    a1.tar\t0\t100000\tA
    a2.tar\t100000\t100000\tA
    b.tar\t0\t200000\tB
    c.tar\t0\t200000\tC

    """
  with_tape(tapes, () => {
    expected = """
      # name\twrap\toffset\thop_ms
      # A in drive 1 from 0:00:00.000 to 0:05:56.000
      a1.tar\t0\t0\t0
      # B in drive 2 from 0:00:00.000 to 0:11:02.000
      b.tar\t0\t0\t0
      # C in drive 1 from 0:05:56.000 to 0:16:58.000
      c.tar\t0\t0\t0
      # A in drive 2 from 0:11:02.000 to 0:16:58.500
      a2.tar\t2\t0\t500

      # 4 files        mounts      winding      reading       finish
      # this plan           4  0:00:12.500  0:30:24.000  0:16:58.500
      # address order       3  0:00:12.000  0:30:24.000  0:22:04.000
      # request order       4  0:00:12.500  0:30:24.000  0:16:58.500

      """
    expect run_command("plan --drives 2 tape -", input: "a1.tar\nb.tar\nc.tar\na2.tar\n")
      == CommandResult { stdout: expected }
  })
}

test "a catalogue without labels is one mounted tape, whatever the drives" with scenarios {
  with_tape("a.tif\t1000\t100\nb.tif\t20000\t100\nc.tif\t85000\t200\n", () => {
    expected = """
      # name\twrap\toffset\thop_ms
      a.tif\t0\t1000\t2000
      b.tif\t0\t20000\t37800
      c.tif\t1\t15000\t13200

      # 3 files            winding      reading        total
      # this plan      0:01:25.600  0:00:01.200  0:01:26.800
      # address order  0:01:25.600  0:00:01.200  0:01:26.800
      # request order  0:02:26.600  0:00:01.200  0:02:27.800

      """
    expect run_command("plan --drives {each(1, 4, 64)} tape -", input: "c.tif\na.tif\nb.tif\n")
      == CommandResult { stdout: expected }
    expect run_command("replay --drives 4 tape -", input: expected).stdout == "0:01:26.800\n"
  })
}

test "replay makes every visit as it's listed, and waits for a cartridge" with scenarios {
  with_tape(archive, () => {
    expect run_command("replay --drives 2 tape -", input: "b.tif\nf.tif\na.tif\nd.tif\nf.tif\n")
      == CommandResult { stdout: "0:04:10.045\n" }
    expect run_command("replay tape -", input: "") == CommandResult { stdout: "0:00:00.000\n" }
  })
}

test "a catalogue with bad labels is refused, with the line's number" with scenarios {
  command = "{each("plan", "replay")} tape -"
  with_tape("# our archive\na.tif\t0\t10\tICE001\nb.tif\t10\t10\tICE001\nc.tif\t20\t10\n", () => {
    expect run_command(command, input: "a.tif\n")
      == refusal(1, "tape, line 4: the first file has a cartridge's label, and this one has none")
  })

  with_tape("a.tif\t0\t10\tICE001\nINDEX\t10\t10\tICE001\nc.tif\t0\t10\tINDEX\n", () => {
    expect run_command(command, input: "a.tif\n")
      == refusal(1, "tape, line 3: a cartridge's label is also a file's name")
  })
}

const cores = """
  vostok/core-1/c.tif\t85000\t200
  vostok/core-10/a.tif\t40000\t100
  vostok/core-1/a.tif\t120000\t100
  law/core-1/a.tif\t62000\t50
  vostok/core-1/raw/b.tif\t1000\t100
  old/vostok/core-1/a.tif\t7000\t100
  vostok/core-1.txt\t9000\t1

  """

const shelved_cores = """
  neem/core-7/b.tif\t30000\t50\tICE002
  neem/core-7/a.tif\t85000\t200\tICE001
  neem/core-70/a.tif\t5\t5\tICE003
  neem/core-7/c.tif\t1000\t100\tICE002
  law/core-1/a.tif\t12000\t100\tICE001

  """

test "a folder's plan has a line for each of its files" with scenarios {
  with_tape(cores, () => {
    expected = """
      # name\twrap\toffset\thop_ms
      vostok/core-1/raw/b.tif\t0\t1000\t2000
      vostok/core-1/a.tif\t2\t20000\t38300
      vostok/core-1/c.tif\t1\t15000\t13200

      # 3 files            winding      reading        total
      # this plan      0:01:26.100  0:00:01.200  0:01:27.300
      # address order  0:01:31.900  0:00:01.200  0:01:33.100
      # request order  0:01:37.300  0:00:01.200  0:01:38.500

      """
    expect run_command("plan tape -", input: "vostok/core-1/\n")
      == CommandResult { stdout: expected }
  })
}

test "a plan reads overlapping folders' files once, and replay each time" with scenarios {
  with_tape(cores, () => {
    list = "vostok/core-1/a.tif\r\nlaw/\trestore/\r\nvostok/core-1/raw/\r\nvostok/core-1/\r\n"
    expected = """
      # name\twrap\toffset\thop_ms
      vostok/core-1/raw/b.tif\t0\t1000\t2000
      vostok/core-1/a.tif\t2\t20000\t38300
      law/core-1/a.tif\t1\t38000\t38800
      vostok/core-1/c.tif\t1\t15000\t45900

      # 4 files            winding      reading        total
      # this plan      0:02:37.600  0:00:01.350  0:02:38.950
      # address order  0:03:03.800  0:00:01.350  0:03:05.150
      # request order  0:03:39.600  0:00:01.350  0:03:40.950

      """
    expect run_command("plan tape -", input: list) == CommandResult { stdout: expected }
    expect run_command("replay tape -", input: "vostok/core-1/\nvostok/core-1/a.tif\nvostok/\n")
      == CommandResult { stdout: "0:05:26.205\n" }
  })
}

test "replay reads each folder's stretch through" with scenarios {
  var text = ""
  for at, (address, count) in [(209_000, 13), (240_000, 23), (302_000, 20), (365_000, 19)] {
    for file in 0..count {
      text.add("s{at + 1}/{file}\t{address + 2000 * file}\t2000\n")
    }
  }

  with_tape(text, () => {
    expect run_command("replay tape -", input: "s3/\ns2/\ns1/\ns4/\n")
      == CommandResult { stdout: "0:08:17.500\n" }
  })
}

test "a folder's files can be on any cartridge" with scenarios {
  with_tape(shelved_cores, () => {
    expected = """
      # name\twrap\toffset\thop_ms
      # ICE002 in drive 1 from 0:00:00.000 to 0:02:55.350
      neem/core-7/c.tif\t0\t1000\t2000
      neem/core-7/b.tif\t0\t30000\t57800
      # ICE001 in drive 2 from 0:00:00.000 to 0:01:56.300
      law/core-1/a.tif\t0\t12000\t24000
      neem/core-7/a.tif\t1\t15000\t8800

      # 4 files        mounts      winding      reading       finish
      # this plan           2  0:03:10.300  0:00:01.350  0:02:55.350
      # address order       2  0:03:10.300  0:00:01.350  0:02:55.350
      # request order       4  0:04:13.100  0:00:01.350  0:04:38.750

      """
    expect run_command("plan --drives 2 tape -", input: "neem/core-7/\nlaw/core-1/a.tif\n")
      == CommandResult { stdout: expected }
  })
}

test "a folder with no files, or with no last slash, is refused" with scenarios {
  with_tape(cores, () => {
    command = "{each("plan", "replay")} tape -"
    expect run_command(command, input: "# two cores\nvostok/core-1/\nVostok/core-10/\n")
      == refusal(1, "standard input, line 3: the catalogue has no file in this folder")
    expect run_command(command, input: "vostok/\nlaw/core-1\n")
      == refusal(1, "standard input, line 2: the catalogue has no file of this name")
  })
}

test "a folder after a tab is refused" with scenarios {
  command = "{each("plan", "replay")} tape -"
  reason = "a folder is named after a tab, and each folder needs its own line"
  with_tape(cores, () => {
    expect run_command(command, input: "vostok/core-1/\tvostok/core-10/\n")
      == refusal(1, "standard input, line 1: {reason}")
  })

  with_tape(shelved_cores, () => {
    expect run_command(command, input: "neem/\n\nneem/core-7/a.tif\tlaw/\n")
      == refusal(1, "standard input, line 3: {reason}")
  })
}

test "a plan replays in its time when a file has its folder's name" with scenarios {
  label = each("", "\tT1")
  with_tape("core/a\t9000\t10{label}\ncore/\t60000\t10{label}\n", () => {
    printed = run_command("plan tape -", input: "core/\n").stdout
    reads = printed.lines().filter(line => line.starts_with("core/"))
    expect reads.map(line => line.cut('\t').0) == ["core/a", "core/"]

    summary =
      printed.lines().first_where(line => line.starts_with("# this plan")) else panic("no time")
    expect summary.ends_with(" {run_command("replay tape -", input: printed).stdout.trim()}")
  })
}

test "a plan's line asks for its file alone, even with notes after it" with scenarios {
  with_tape("core/\t0\t10\ncore/a\t100\t7\n", () => {
    noted = """
      # name\twrap\toffset\thop_ms
      core/\t0\t0\t0\tchecked
      core/a\t0\t100\t180\tchecked

      # 2 files            winding      reading        total
      # this plan      0:00:05.394  0:00:00.051  0:00:05.445
      # address order  0:00:05.394  0:00:00.051  0:00:05.445
      # request order  0:00:05.394  0:00:00.051  0:00:05.445

      """
    expect run_command("replay tape -", input: noted) == CommandResult { stdout: "0:00:05.445\n" }
    list = "core/\t0\t0\t0\tchecked\tfor the paper\ncore/\tchecked\n"
    expect run_command("replay tape -", input: list) == CommandResult { stdout: "0:00:10.495\n" }
  })
}

// Paths made of these are often inside each other, or only begin alike.
table Part | text: Str {
  short    | "a"
  long     | "ab"
  capital  | "A"
}

data Scan { top: Part, middle: Part?, place: fixtures.Shelved }
data Request { scan: u8, depth: Depth }
type Depth = Int where 1 <= it <= 3

test "a list with folders gets the answer that its files' names get" (
  drawn: List<Scan>,
  requests: List<Request>,
  has_labels: Bool,
) with scenarios {
  var files = List<File>()
  for at, scan in drawn.first_items(12) {
    file = scan.place.file()
    name = "{scan.top.text}/{scan.middle.map(part => "{part.text}/") else ""}{at}"
    files.push(File { ..file, name, cartridge: if has_labels { "T{file.cartridge}" } else { "" } })
  }

  var list = "", written_out = ""
  for request in requests.first_items(if files.is_empty() { 0 } else { 8 }) {
    path = files[Int(request.scan) % files.size].name.split('/').list()
    wanted = path.first_items(request.depth)
    list.add("{wanted.join("/")}{if wanted.size < path.size { "/" } else { "" }}\n")
    for file in files {
      if file.name.split('/').list().first_items(request.depth) == wanted {
        written_out.add("{file.name}\n")
      }
    }
  }

  with_tape(catalogue.catalogue_text(files), () => {
    for command in ["plan --drives 2 tape -", "replay --drives 2 tape -"] {
      expect run_command(command, input: list)
        == CommandResult { stdout: run_command(command, input: written_out).stdout }
    }
  })
}

test "there can be 1 to 64 drives" with scenarios {
  with_three_files(() => {
    ran = run_command(
      "{each("plan", "replay")} --drives {each("0", "65", "-1", "1.5", "two")} tape wanted"
    )
    expect ran.exit_code == 2 and ran.stdout == "" and ran.stderr.contains("--drives")
  })
}

test "there can be 1 to 64 made-up cartridges" with scenarios {
  with_three_files(() => {
    ran = run_command("catalogue --cartridges {each("0", "65", "-1", "1.5", "two")}")
    expect ran.exit_code == 2 and ran.stdout == "" and ran.stderr.contains("--cartridges")
  })
}

test "help is printed like any other answer" with scenarios {
  with_three_files(() => {
    expected = """
      usage: tape-recall plan [options] CATALOGUE LIST
      order the listed files, and predict the time
        --drives N  how many drives share the cartridges (1 to 64) (1 by default)
        -h, --help

      """
    expect run_command("plan --help") == CommandResult { stdout: expected }
  })
}

test "a reader that goes away ends the tool with 141" with scenarios {
  with_three_files(() => {
    process = start_command("replay tape wanted")
    process.close_output()
    expect process.wait_for_exit(1m) == 141
  })
}
