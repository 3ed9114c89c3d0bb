// Plans and replays recalls from several cartridges, on several drives.
import server/scenarios { CommandResult, run_command }
import ../main { with_tape }

const archive = """
  a.tif\t1000\t100\tICE001
  b.tif\t20000\t100\tICE001
  c.tif\t85000\t200\tICE001
  d.tif\t1000\t100\tICE002
  e.tif\t30000\t50\tICE002
  f.tif\t5\t5\tICE003

  """

test "each cartridge gets one visit, and there's one drive by default" with scenarios {
  with_tape(archive, () => {
    expected = """
      # name\twrap\toffset\thop_ms
      # ICE002 in drive 1 from 0:00:00.000 to 0:02:55.350
      d.tif\t0\t1000\t2000
      e.tif\t0\t30000\t57800
      # ICE001 in drive 1 from 0:02:55.350 to 0:05:12.150
      a.tif\t0\t1000\t2000
      b.tif\t0\t20000\t37800
      c.tif\t1\t15000\t13200

      # 5 files        mounts      winding      reading       finish
      # this plan           2  0:03:30.500  0:00:01.650  0:05:12.150
      # address order       2  0:03:30.500  0:00:01.650  0:05:12.150
      # request order       5  0:04:54.300  0:00:01.650  0:09:05.950

      """
    expect run_command("plan tape -", input: "c.tif\ne.tif\na.tif\nd.tif\nb.tif\ne.tif\n")
      == CommandResult { stdout: expected }
  })
}

test "visits that tie go by label, each to the lowest-numbered free drive" with scenarios {
  tapes = """
    p.tif\t4000\t100\ta1
    q.tif\t4000\t100\tB9
    r.tif\t4000\t100\tB10
    s.tif\t100\t100\tA1

    """
  with_tape(tapes, () => {
    expected = """
      # name\twrap\toffset\thop_ms
      # B10 in drive 1 from 0:00:00.000 to 0:01:11.500
      r.tif\t0\t4000\t8000
      # B9 in drive 2 from 0:00:00.000 to 0:01:11.500
      q.tif\t0\t4000\t8000
      # a1 in drive 3 from 0:00:00.000 to 0:01:11.500
      p.tif\t0\t4000\t8000
      # A1 in drive 1 from 0:01:11.500 to 0:02:07.400
      s.tif\t0\t100\t200

      # 4 files        mounts      winding      reading       finish
      # this plan           4  0:01:09.200  0:00:01.200  0:02:07.400
      # address order       4  0:01:09.200  0:00:01.200  0:02:07.400
      # request order       4  0:01:09.200  0:00:01.200  0:02:07.400

      """
    expect run_command("plan --drives 3 tape -", input: "s.tif\np.tif\nq.tif\nr.tif\n")
      == CommandResult { stdout: expected }
  })
}

test "visits go in the order that finishes soonest" with scenarios {
  tapes = """
    a.tif\t30000\t1000\tT1
    b.tif\t15000\t1000\tT2
    c.tif\t30000\t1000\tT3
    d.tif\t15000\t1000\tT4
    e.tif\t15000\t1000\tT5

    """
  with_tape(tapes, () => {
    expected = """
      # name\twrap\toffset\thop_ms
      # T1 in drive 1 from 0:00:00.000 to 0:03:00.000
      a.tif\t0\t30000\t60000
      # T2 in drive 2 from 0:00:00.000 to 0:02:00.000
      b.tif\t0\t15000\t30000
      # T4 in drive 2 from 0:02:00.000 to 0:04:00.000
      d.tif\t0\t15000\t30000
      # T3 in drive 1 from 0:03:00.000 to 0:06:00.000
      c.tif\t0\t30000\t60000
      # T5 in drive 2 from 0:04:00.000 to 0:06:00.000
      e.tif\t0\t15000\t30000

      # 5 files        mounts      winding      reading       finish
      # this plan           5  0:07:35.000  0:00:15.000  0:06:00.000
      # address order       5  0:07:35.000  0:00:15.000  0:07:00.000
      # request order       5  0:07:35.000  0:00:15.000  0:07:00.000

      """
    expect run_command("plan --drives 2 tape -", input: "b.tif\nd.tif\ne.tif\na.tif\nc.tif\n")
      == CommandResult { stdout: expected }
  })
}

test "nine visits go in label order if longest first would finish later" with scenarios {
  tapes = """
    a.tar\t0\t49000\tT1
    b.tar\t0\t49000\tT2
    c.tar\t0\t13000\tT3
    d.tar\t0\t49000\tT4
    e.tar\t0\t37000\tT5
    f.tar\t0\t37000\tT6
    g.tar\t0\t25000\tT7
    h.tar\t0\t37000\tT8
    i.tar\t0\t25000\tT9

    """
  with_tape(tapes, () => {
    list = "c.tar\ng.tar\ni.tar\ne.tar\nf.tar\nh.tar\na.tar\nb.tar\nd.tar\n"
    expected = """
      # name\twrap\toffset\thop_ms
      # T1 in drive 1 from 0:00:00.000 to 0:05:00.000
      a.tar\t0\t0\t0
      # T2 in drive 2 from 0:00:00.000 to 0:05:00.000
      b.tar\t0\t0\t0
      # T3 in drive 3 from 0:00:00.000 to 0:02:00.000
      c.tar\t0\t0\t0
      # T4 in drive 4 from 0:00:00.000 to 0:05:00.000
      d.tar\t0\t0\t0
      # T5 in drive 3 from 0:02:00.000 to 0:06:00.000
      e.tar\t0\t0\t0
      # T6 in drive 1 from 0:05:00.000 to 0:09:00.000
      f.tar\t0\t0\t0
      # T7 in drive 2 from 0:05:00.000 to 0:08:00.000
      g.tar\t0\t0\t0
      # T8 in drive 4 from 0:05:00.000 to 0:09:00.000
      h.tar\t0\t0\t0
      # T9 in drive 3 from 0:06:00.000 to 0:09:00.000
      i.tar\t0\t0\t0

      # 9 files        mounts      winding      reading       finish
      # this plan           9  0:11:27.000  0:16:03.000  0:09:00.000
      # address order       9  0:11:27.000  0:16:03.000  0:09:00.000
      # request order       9  0:11:27.000  0:16:03.000  0:11:00.000

      """
    expect run_command("plan --drives 4 tape -", input: list) == CommandResult { stdout: expected }
  })
}

test "request order is the plan if a second visit makes it sooner" with scenarios {
  tapes = """
    a1.tar\t0\t100000\tA
    a2.tar\t100000\t100000\tA
    b.tar\t0\t200000\tB
    c.tar\t0\t200000\tC

    """
  with_tape(tapes, () => {
    expected = """
      # name\twrap\toffset\thop_ms
      # A in drive 1 from 0:00:00.000 to 0:05:56.000
      a1.tar\t0\t0\t0
      # B in drive 2 from 0:00:00.000 to 0:11:02.000
      b.tar\t0\t0\t0
      # C in drive 1 from 0:05:56.000 to 0:16:58.000
      c.tar\t0\t0\t0
      # A in drive 2 from 0:11:02.000 to 0:16:58.500
      a2.tar\t2\t0\t500

      # 4 files        mounts      winding      reading       finish
      # this plan           4  0:00:12.500  0:30:24.000  0:16:58.500
      # address order       3  0:00:12.000  0:30:24.000  0:22:04.000
      # request order       4  0:00:12.500  0:30:24.000  0:16:58.500

      """
    expect run_command("plan --drives 2 tape -", input: "a1.tar\nb.tar\nc.tar\na2.tar\n")
      == CommandResult { stdout: expected }
  })
}

test "an empty list still gets a library's columns" with scenarios {
  with_tape("a.tif\t0\t10\tICE001\n", () => {
    expected = """
      # name\twrap\toffset\thop_ms

      # 0 files        mounts      winding      reading       finish
      # this plan           0  0:00:00.000  0:00:00.000  0:00:00.000
      # address order       0  0:00:00.000  0:00:00.000  0:00:00.000
      # request order       0  0:00:00.000  0:00:00.000  0:00:00.000

      """
    expect run_command("plan --drives 2 tape -", input: "# nothing today\n\n")
      == CommandResult { stdout: expected }
  })
}

test "a catalogue without labels is one mounted tape, whatever the drives" with scenarios {
  with_tape("a.tif\t1000\t100\nb.tif\t20000\t100\nc.tif\t85000\t200\n", () => {
    expected = """
      # name\twrap\toffset\thop_ms
      a.tif\t0\t1000\t2000
      b.tif\t0\t20000\t37800
      c.tif\t1\t15000\t13200

      # 3 files            winding      reading        total
      # this plan      0:01:25.600  0:00:01.200  0:01:26.800
      # address order  0:01:25.600  0:00:01.200  0:01:26.800
      # request order  0:02:26.600  0:00:01.200  0:02:27.800

      """
    expect run_command("plan --drives {each(1, 4, 64)} tape -", input: "c.tif\na.tif\nb.tif\n")
      == CommandResult { stdout: expected }
    expect run_command("replay --drives 4 tape -", input: expected).stdout == "0:01:26.800\n"
  })
}

test "replay makes every visit as it's listed, and waits for a cartridge" with scenarios {
  with_tape(archive, () => {
    expect run_command("replay --drives 2 tape -", input: "b.tif\nf.tif\na.tif\nd.tif\nf.tif\n")
      == CommandResult { stdout: "0:04:10.045\n" }
    expect run_command("replay tape -", input: "") == CommandResult { stdout: "0:00:00.000\n" }
  })
}
