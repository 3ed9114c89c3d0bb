// What may follow a tab on a line of a list or a plan.
import server/scenarios { CommandResult, run_command, write_file }
import ../main { plan_for_two_scans, refusal, with_tape }

// Two of these names are also numbers in the columns of the catalogue and of its plans.
const scans = "a.tif\t100\t10\nb.tif\t500\t10\nc.tif\t900\t5\n0\t2000\t1\n500\t3000\t1\n"

test "a list with several names on a line is refused" with scenarios {
  with_tape(scans, () => {
    command = each("plan", "replay")
    reason = "another file is named after a tab, and each name needs its own line"
    expect run_command("{command} tape -", input: "a.tif\tb.tif\tc.tif\n")
      == refusal(1, "standard input, line 1: {reason}")

    write_file("wanted", "# wanted\r\nc.tif\r\na.tif\tfor the paper\t\tc.tif\r\n")
    expect run_command("{command} tape wanted") == refusal(1, "wanted, line 3: {reason}")
  })
}

test "comments, numbers and other columns aren't taken for names" with scenarios {
  with_tape(scans, () => {
    list = "b.tif\tb.tif\n# a.tif\tc.tif\na.tif\tnewer than c.tif\tC.TIF\t\n"
    expect run_command("plan tape -", input: list) == CommandResult { stdout: plan_for_two_scans }
    expect run_command("replay tape -", input: plan_for_two_scans)
      == CommandResult { stdout: "0:00:07.060\n" }
    expect run_command("replay tape tape") == CommandResult { stdout: "0:00:17.031\n" }
  })
}

test "a plan's line asks for its file alone, even with notes after it" with scenarios {
  with_tape("core/\t0\t10\ncore/a\t100\t7\n", () => {
    noted = """
      # name\twrap\toffset\thop_ms
      core/\t0\t0\t0\tchecked
      core/a\t0\t100\t180\tchecked

      # 2 files            winding      reading        total
      # this plan      0:00:05.394  0:00:00.051  0:00:05.445
      # address order  0:00:05.394  0:00:00.051  0:00:05.445
      # request order  0:00:05.394  0:00:00.051  0:00:05.445

      """
    expect run_command("replay tape -", input: noted) == CommandResult { stdout: "0:00:05.445\n" }
    list = "core/\t0\t0\t0\tchecked\tfor the paper\ncore/\tchecked\n"
    expect run_command("replay tape -", input: list) == CommandResult { stdout: "0:00:10.495\n" }
  })
}
