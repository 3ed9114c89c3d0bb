// Runs the real main on a simulated machine. This file tests the command line, and has the helpers
// for end_to_end/, which tests the answers.
import server/scenarios { CommandResult, run_command, start_command, write_file }

// The machine has the catalogue in a file named "tape".
pub fn with_tape(text: Str, scene: fn()) {
  scenarios.run(main, autostart: false, files: [("tape", text.bytes)], scene)
}

// It also has a list of the three, in a file named "wanted".
pub fn with_three_files(scene: fn()) {
  with_tape("a\t0\t10\nb\t10\t20\nc\t99000\t100\n", () => {
    write_file("wanted", "c\nb\na\n")
    scene()
  })
}

pub fn refusal(exit_code: u8, message: Str) -> CommandResult {
  CommandResult { exit_code, stderr: "tape-recall: {message}\n" }
}

// This is the plan for ten blocks at 500, and ten at 100.
pub const plan_for_two_scans = """
  # name\twrap\toffset\thop_ms
  a.tif\t0\t100\t200
  b.tif\t0\t500\t780

  # 2 files            winding      reading        total
  # this plan      0:00:07.000  0:00:00.060  0:00:07.060
  # address order  0:00:07.000  0:00:00.060  0:00:07.060
  # request order  0:00:12.040  0:00:00.060  0:00:12.100

  """

test "sample picks files from the catalogue" with scenarios {
  with_three_files(() => {
    expect run_command("sample tape --count 3").stdout.lines().sorted() == ["a", "b", "c"]
    expect run_command("sample tape --count 0") == CommandResult {}
    expect run_command("sample tape --count 4") == refusal(1, "the catalogue has only 3 files")
  })
}

test "sample can't pick more files than there are" with scenarios {
  with_tape("a.tif\t100\t10\nb.tif\t500\t10\n", () => {
    expect run_command("sample --count 3 tape") == refusal(1, "the catalogue has only 2 files")
  })
}

test "there can be 1 to 64 drives" with scenarios {
  with_three_files(() => {
    ran = run_command(
      "{each("plan", "replay")} --drives {each("0", "65", "-1", "1.5", "two")} tape wanted"
    )
    expect ran.exit_code == 2 and ran.stdout == "" and ran.stderr.contains("--drives")
  })
}

test "there can be 1 to 64 made-up cartridges" with scenarios {
  with_three_files(() => {
    ran = run_command("catalogue --cartridges {each("0", "65", "-1", "1.5", "two")}")
    expect ran.exit_code == 2 and ran.stdout == "" and ran.stderr.contains("--cartridges")
  })
}

test "help is printed like any other answer" with scenarios {
  with_three_files(() => {
    expected = """
      usage: tape-recall plan [options] CATALOGUE LIST
      order the listed files, and predict the time
        --drives N  how many drives share the cartridges (1 to 64) (1 by default)
        -h, --help

      """
    expect run_command("plan --help") == CommandResult { stdout: expected }
  })
}

test "a reader that goes away ends the tool with 141" with scenarios {
  with_three_files(() => {
    process = start_command("replay tape wanted")
    process.close_output()
    expect process.wait_for_exit(1m) == 141
  })
}
