// Asks for whole folders.
import server/scenarios { CommandResult, run_command }
import ../catalogue
import ../fixtures
import ../main { refusal, with_tape }
import ../tape { File }

const cores = """
  vostok/core-1/c.tif\t85000\t200
  vostok/core-10/a.tif\t40000\t100
  vostok/core-1/a.tif\t120000\t100
  law/core-1/a.tif\t62000\t50
  vostok/core-1/raw/b.tif\t1000\t100
  old/vostok/core-1/a.tif\t7000\t100
  vostok/core-1.txt\t9000\t1

  """

const shelved_cores = """
  neem/core-7/b.tif\t30000\t50\tICE002
  neem/core-7/a.tif\t85000\t200\tICE001
  neem/core-70/a.tif\t5\t5\tICE003
  neem/core-7/c.tif\t1000\t100\tICE002
  law/core-1/a.tif\t12000\t100\tICE001

  """

test "a folder's plan has a line for each of its files" with scenarios {
  with_tape(cores, () => {
    expected = """
      # name\twrap\toffset\thop_ms
      vostok/core-1/raw/b.tif\t0\t1000\t2000
      vostok/core-1/a.tif\t2\t20000\t38300
      vostok/core-1/c.tif\t1\t15000\t13200

      # 3 files            winding      reading        total
      # this plan      0:01:26.100  0:00:01.200  0:01:27.300
      # address order  0:01:31.900  0:00:01.200  0:01:33.100
      # request order  0:01:37.300  0:00:01.200  0:01:38.500

      """
    expect run_command("plan tape -", input: "vostok/core-1/\n")
      == CommandResult { stdout: expected }
  })
}

test "a plan reads overlapping folders' files once, and replay each time" with scenarios {
  with_tape(cores, () => {
    list = "vostok/core-1/a.tif\r\nlaw/\trestore/\r\nvostok/core-1/raw/\r\nvostok/core-1/\r\n"
    expected = """
      # name\twrap\toffset\thop_ms
      vostok/core-1/raw/b.tif\t0\t1000\t2000
      vostok/core-1/a.tif\t2\t20000\t38300
      law/core-1/a.tif\t1\t38000\t38800
      vostok/core-1/c.tif\t1\t15000\t45900

      # 4 files            winding      reading        total
      # this plan      0:02:37.600  0:00:01.350  0:02:38.950
      # address order  0:03:03.800  0:00:01.350  0:03:05.150
      # request order  0:03:39.600  0:00:01.350  0:03:40.950

      """
    expect run_command("plan tape -", input: list) == CommandResult { stdout: expected }
    expect run_command("replay tape -", input: "vostok/core-1/\nvostok/core-1/a.tif\nvostok/\n")
      == CommandResult { stdout: "0:05:26.205\n" }
  })
}

test "replay reads each folder's stretch through" with scenarios {
  var text = ""
  for at, (address, count) in [(209_000, 13), (240_000, 23), (302_000, 20), (365_000, 19)] {
    for file in 0..count {
      text.add("s{at + 1}/{file}\t{address + 2000 * file}\t2000\n")
    }
  }

  with_tape(text, () => {
    expect run_command("replay tape -", input: "s3/\ns2/\ns1/\ns4/\n")
      == CommandResult { stdout: "0:08:17.500\n" }
  })
}

test "a folder's files can be on any cartridge" with scenarios {
  with_tape(shelved_cores, () => {
    expected = """
      # name\twrap\toffset\thop_ms
      # ICE002 in drive 1 from 0:00:00.000 to 0:02:55.350
      neem/core-7/c.tif\t0\t1000\t2000
      neem/core-7/b.tif\t0\t30000\t57800
      # ICE001 in drive 2 from 0:00:00.000 to 0:01:56.300
      law/core-1/a.tif\t0\t12000\t24000
      neem/core-7/a.tif\t1\t15000\t8800

      # 4 files        mounts      winding      reading       finish
      # this plan           2  0:03:10.300  0:00:01.350  0:02:55.350
      # address order       2  0:03:10.300  0:00:01.350  0:02:55.350
      # request order       4  0:04:13.100  0:00:01.350  0:04:38.750

      """
    expect run_command("plan --drives 2 tape -", input: "neem/core-7/\nlaw/core-1/a.tif\n")
      == CommandResult { stdout: expected }
  })
}

test "a folder with no files, or with no last slash, is refused" with scenarios {
  with_tape(cores, () => {
    command = "{each("plan", "replay")} tape -"
    expect run_command(command, input: "# two cores\nvostok/core-1/\nVostok/core-10/\n")
      == refusal(1, "standard input, line 3: the catalogue has no file in this folder")
    expect run_command(command, input: "vostok/\nlaw/core-1\n")
      == refusal(1, "standard input, line 2: the catalogue has no file of this name")
  })
}

test "a folder after a tab is refused" with scenarios {
  command = "{each("plan", "replay")} tape -"
  reason = "a folder is named after a tab, and each folder needs its own line"
  with_tape(cores, () => {
    expect run_command(command, input: "vostok/core-1/\tvostok/core-10/\n")
      == refusal(1, "standard input, line 1: {reason}")
  })

  with_tape(shelved_cores, () => {
    expect run_command(command, input: "neem/\n\nneem/core-7/a.tif\tlaw/\n")
      == refusal(1, "standard input, line 3: {reason}")
  })
}

test "a plan replays in its time when a file has its folder's name" with scenarios {
  label = each("", "\tT1")
  with_tape("core/a\t9000\t10{label}\ncore/\t60000\t10{label}\n", () => {
    printed = run_command("plan tape -", input: "core/\n").stdout
    reads = printed.lines().filter(line => line.starts_with("core/"))
    expect reads.map(line => line.cut('\t').0) == ["core/a", "core/"]

    summary =
      printed.lines().first_where(line => line.starts_with("# this plan")) else panic("no time")
    expect summary.ends_with(" {run_command("replay tape -", input: printed).stdout.trim()}")
  })
}

// Paths made of these are often inside each other, or only begin alike.
table FolderName | text: Str {
  short          | "a"
  long           | "ab"
  capital        | "A"
}

data Scan { top: FolderName, middle: FolderName?, place: fixtures.Shelved }
data Request { scan: u8, depth: Depth }
type Depth = Int where 1 <= it <= 3

test "a list with folders gets the answer that its files' names get" (
  drawn: List<Scan>,
  requests: List<Request>,
  has_labels: Bool,
) with scenarios {
  var files = List<File>()
  for at, scan in drawn.first_items(12) {
    file = scan.place.file()
    name = "{scan.top.text}/{scan.middle.map(folder => "{folder.text}/") else ""}{at}"
    files.push(File { ..file, name, cartridge: if has_labels { "T{file.cartridge}" } else { "" } })
  }

  var list = "", written_out = ""
  for request in requests.first_items(if files.is_empty() { 0 } else { 8 }) {
    path = files[Int(request.scan) % files.size].name.split('/').list()
    wanted = path.first_items(request.depth)
    list.add("{wanted.join("/")}{if wanted.size < path.size { "/" } else { "" }}\n")
    for file in files {
      if file.name.split('/').list().first_items(request.depth) == wanted {
        written_out.add("{file.name}\n")
      }
    }
  }

  with_tape(catalogue.catalogue_text(files), () => {
    for command in ["plan --drives 2 tape -", "replay --drives 2 tape -"] {
      expect run_command(command, input: list)
        == CommandResult { stdout: run_command(command, input: written_out).stdout }
    }
  })
}
