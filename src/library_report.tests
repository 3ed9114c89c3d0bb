import ./fixtures { file_on }

test "each visit's reads follow its line, and begin from the load point" {
  requested = [file_on("B", 500, 10), file_on("A", 1000, 10), file_on("B", 100, 10)]
  expected = """
    # name\twrap\toffset\thop_ms
    # A in drive 1 from 0:00:00.000 to 0:00:59.050
    A/1000+10\t0\t1000\t2000
    # B in drive 2 from 0:00:00.000 to 0:00:57.060
    B/100+10\t0\t100\t200
    B/500+10\t0\t500\t780

    # 3 files        mounts      winding      reading       finish
    # this plan           2  0:00:16.020  0:00:00.090  0:00:59.050
    # address order       2  0:00:16.020  0:00:00.090  0:00:59.050
    # request order       3  0:00:21.460  0:00:00.090  0:01:52.500

    """
  expect plan_text(LibraryPlan.new(requested, 2)) == expected
}

test "an empty list has no mounts, and takes no time" {
  expected = """
    # name\twrap\toffset\thop_ms

    # 0 files        mounts      winding      reading       finish
    # this plan           0  0:00:00.000  0:00:00.000  0:00:00.000
    # address order       0  0:00:00.000  0:00:00.000  0:00:00.000
    # request order       0  0:00:00.000  0:00:00.000  0:00:00.000

    """
  expect plan_text(LibraryPlan.new([], 2)) == expected
}

test "mounts are counted with commas" {
  order = List.filled_by(1000, at => file_on("T{at % 2}", 0, 1))
  expect totals(library.replay(order, 1))[0] == "1,000"
}
