// These tests run the real main on a simulated machine.
import server/scenarios { CommandResult, run_command, start_command, write_file }

fn with_tool(scene: fn()) {
  files = [("tape", "a\t0\t10\nb\t10\t20\nc\t99000\t100\n"), ("wanted", "c\nb\na\n")]
  scenarios.run(main, autostart: false, files: files.map(x => (x.0, x.1.bytes)), scene)
}

fn refusal(exit_code: u8, message: Str) -> CommandResult {
  CommandResult { exit_code, stderr: "tape-recall: {message}\n" }
}

test "replay times the reads as they're listed" with scenarios {
  with_tool(() => {
    expect run_command("replay tape wanted") == CommandResult { stdout: "0:00:20.250\n" }
    expect run_command("replay tape -", input: "a\nb\n").stdout == "0:00:05.150\n"
    expect run_command("replay tape -", input: "a\na\n").stdout == "0:00:10.100\n"
  })
}

test "sample picks files from the catalogue" with scenarios {
  with_tool(() => {
    expect run_command("sample tape --count 3").stdout.lines().sorted() == ["a", "b", "c"]
    expect run_command("sample tape --count 0") == CommandResult {}
    expect run_command("sample tape --count 4") == refusal(1, "the catalogue has only 3 files")
  })
}

test "bad input is refused, and nothing is printed" with scenarios {
  with_tool(() => {
    expect run_command("replay tape -", input: "a\nz\n")
      == refusal(1, "standard input, line 2: the catalogue has no file of this name")
    expect run_command("replay wanted wanted")
      == refusal(1, "wanted, line 1: expected a name, an address and a size, with tabs between")
    write_file("latin", [0xe9])
    expect run_command("replay tape latin") == refusal(1, "latin: it isn't UTF-8")
    expect run_command("replay tape lost") == refusal(2, "lost: no such file or folder")
    expect run_command("replay tape").exit_code == 2
  })
}

test "a reader that goes away ends the tool with 141" with scenarios {
  with_tool(() => {
    process = start_command("replay tape wanted")
    process.close_output()
    expect process.wait_for_exit(1m) == 141
  })
}
