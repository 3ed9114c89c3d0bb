const sample = "# name\taddress\tblocks\n\ncore a\t0\t10\r\n#12.tif\t10399999\t1\n"

fn names_in(list: Str) -> List<Text> {
  Catalogue.parse(sample).look_up(list).map(file => file.name)
}

test "a name leads to its file" {
  expect Catalogue.parse(sample).look_up("core a")
    == [File { name: "core a", address: 0, blocks: 10 }]
}

test "a list keeps its order and its repeats" {
  expect names_in("#12.tif\ncore a\n#12.tif\n") == ["#12.tif", "core a", "#12.tif"]
}

test "a list can have comments, blank lines and more columns" {
  expect names_in("# wanted\n\ncore a\t3\t4\r\n") == ["core a"]
}

test "a name has to match exactly" {
  expect names_in(
    "core a\n\n{each("core", "core a ", "Core a", "\tcore", "#wanted")}"
  ) fails BadLine { number: 3, problem: :unknown_file }
}

test "another file's name can't follow a tab, whatever the line begins with" {
  line = "{each("core a", "core", "")}\t{each("", "\t", "note\t")}#12.tif{each("", "\t3")}"
  expect names_in("core a\n\n{line}") fails BadLine { number: 3, problem: :shared_line }
}

test "a name of nothing but digits only counts in the first column" {
  name = each("7", "007", "99999999999999999999999")
  known = Catalogue.parse("a\t0\t1\n{name}\t1\t1\n")
  expect known.look_up("a\t{name}\n{name}").map(file => file.address) == [0, 1]
}

test "a name that's some other kind of number counts in any column" {
  name = each("+7", "-7", "7.0", "7 ", "٧")
  known = Catalogue.parse("a\t0\t1\n{name}\t1\t1\n")
  expect known.look_up("a\t{name}") fails BadLine { number: 1, problem: :shared_line }
}

// Taken for one long line, these would lose every request after a comment or a tab.
test "a list whose lines end with CR alone is refused" {
  expect names_in(each("# wanted\rcore a\r", "core a\t1\r#12.tif\t2\r")) fails BadLine {
    number: 1,
    problem: :stray_line_end,
  }
}

// `sort -z` ends lines with NUL, a mainframe's text with U+0085, and some editors with U+2028.
const other_line_ends = "\u{0}\u{b}\u{c}\u{1c}\u{1d}\u{1e}\u{85}\u{2028}\u{2029}"

test "a list whose lines end in some other way is refused" {
  end = each(other_line_ends.char_list())
  list = each("# wanted{end}core a{end}", "core a\t1{end}#12.tif\t2{end}")
  expect names_in(list) fails BadLine { number: 1, problem: :stray_line_end }
}

// Å and … share bytes with U+0085 and U+2028, and U+200F marks text that runs from right to left.
test "comments and further columns can have any other text" {
  note = each("Å…", "\u{200f}", "\u{1b}[0m")
  expect names_in("# {note}\ncore a\t{note}\n") == ["core a"]
}

const cores = """
  v/1/c\t30\t1
  v/10/a\t0\t1
  v/1/a\t20\t1
  old/v/1/a\t40\t1
  v/1/raw/b\t10\t1
  v/1\t50\t1

  """

fn scans_in(list: Str) -> List<Text> { Catalogue.parse(cores).look_up(list).map(file => file.name) }

test "a folder stands for the files that begin with it, in the catalogue's order" {
  expect scans_in(each("v/1/", "v/1/\tnote", "# v/\nv/1/\r\n")) == ["v/1/c", "v/1/a", "v/1/raw/b"]
  expect scans_in("v/1") == ["v/1"]
}

test "folders and names can be mixed, and can overlap" {
  expect scans_in("v/1/raw/\nv/1/a\nv/1/\nv/1/raw/")
    == ["v/1/raw/b", "v/1/a", "v/1/c", "v/1/a", "v/1/raw/b", "v/1/raw/b"]
}

test "a folder that holds no file is refused, at its line as it was written" {
  folder = each("V/", " v/", "v /", "v//", "/", "/v/", "1/", "v/*/", "v/1/a/", "./v/")
  expect scans_in("v/\n\n{folder}\nnothing") fails BadLine { number: 3, problem: :empty_folder }
}

test "without its last slash, a folder is a file's name" {
  expect scans_in("v/\n{each("v", "v/10", "v/1/ ")}") fails BadLine {
    number: 2,
    problem: :unknown_file,
  }
}

test "a folder that holds a file can't follow a tab, whatever the line begins with" {
  line = "{each("v/1/a", "old/", "v/1/", "nothing", "")}\t{each("", "\t", "note\t")}v/1/"
  expect scans_in("v/\n\n{line}{each("", "\t3")}") fails BadLine {
    number: 3,
    problem: :shared_folder,
  }
}

test "a file's name can't follow its own folder" {
  expect scans_in("v/1/\tv/1/a") fails BadLine { number: 1, problem: :shared_line }
}

test "a folder is ignored after a tab if it holds no file, and in a comment" {
  expect scans_in("# old\tv/\nold/\trestore/\tV/\t/\tv/ ") == ["old/v/1/a"]
}

test "a name that ends with a slash is a folder, except on its own line of a plan" {
  known = Catalogue.parse("v/a\t0\t1\nv/\t50007\t1\n")
  more =
    each("", "\t\t\t", "\t50007\t1", "\t0\t49993\t5", "\t1\t7\t5", "\t1\t49993", "\t1\t49993\t")
  expect known.look_up("v/{more}") == known.files()
  expect known.look_up("v/\t1\t49993\t5") == known.files()[1..]
}

test "the notes on a plan's line are checked as in any list" {
  known = Catalogue.parse("v/a\t0\t1\nv/\t50007\t1\n")
  line = "v/\t1\t49993\t5\t{each("", "\t", "note\t")}"
  expect known.look_up("{line}{each("", "note", "7", "old/")}") == known.files()[1..]
  expect known.look_up("{line}v/a") fails BadLine { number: 1, problem: :shared_line }
  expect known.look_up("{line}v/") fails BadLine { number: 1, problem: :shared_folder }
}

// Line 2,003 reaches the limit exactly, since the names on lines 1 and 2,004 don't count.
test "a list is refused at the line where its folders pass ten million files" {
  known = Catalogue.parse(List.filled_by(5000, at => "all/{at}/a\t0\t1\n").join(""))
  list = "all/0/a\n\n# again and again\n{"all/\n".repeat(2000)}all/1/a\n"
  expect known.look_up("{list}all/7/\nnothing") fails BadLine {
    number: 2005,
    problem: :too_many_files,
  }

  expect known.look_up("{list}nothing\nall/7/") fails BadLine {
    number: 2005,
    problem: :unknown_file,
  }
}

fn problem_with(line: Str) -> Problem? {
  _ = Catalogue.parse("first\t0\t1\n{line}\n") catch bad_line {
    expect bad_line.number == 2
    return bad_line.problem
  }

  none
}

test "a bad line in a catalogue is refused" {
  expect problem_with(each("a 1 1", "a\t1", "a\t1\t1\t1\t1")) == :bad_columns
  expect problem_with("a\t1\t1\t1") == :stray_label
  expect problem_with(each("\t1\t1", " \t1\t1", "a\u{1b}\t1\t1")) == :bad_name
  expect problem_with("a\t{each("-1", "10400000", "x", "")}\t1") == :bad_address
  expect problem_with("a\t1\t{each("0", "1.5", "9223372036854775807")}") == :bad_size
  expect problem_with("a\t10399999\t2") == :past_the_end
  expect problem_with("first\t5\t1") == :repeated_name
  expect problem_with(each("# more\ra\t1\t1", "a\t1\t1\rb\t2\t1")) == :stray_line_end
  expect problem_with("# more{each(other_line_ends.char_list())}a\t1\t1") == :stray_line_end
}

// At the top of a list the mark is dropped, so asking for this file would fetch the other.
test "a name can't begin with a byte-order mark" {
  expect problem_with("\u{feff}first\t5\t1") == :marked_name
}

test "a catalogue or a list can begin with a byte-order mark" {
  expect Catalogue.parse("\u{feff}a\t0\t1\n").look_up("\u{feff}a")
    == [File { name: "a", address: 0, blocks: 1 }]
}

test "an empty catalogue needs no line ending" {
  expect Catalogue.parse(each("", "\u{feff}")).files().is_empty()
  expect Catalogue.parse("\u{feff}\u{feff}") fails BadLine { number: 1, problem: :cut_short }
}

test "a first line that's only like a plan's heading is a comment" {
  line = each("{plan_heading} ", "{plan_heading}\tnote", "# name\twrap\toffset", "\n{plan_heading}")
  expect Catalogue.parse("{line}\na\t0\t1\n").files().size == 1
}

test "files may share blocks" { expect problem_with("second\t0\t1") is none }

test "a fourth column is the cartridge's label" {
  label = each("T", "7", "ICE001", "0123456789azAZxy")
  known = Catalogue.parse("a\t0\t1\t{label}\r\nb\t0\t1\tother\n")
  expect known.has_labels() and known.files().map(file => file.cartridge) == [label, "other"]
  expect not Catalogue.parse(each(sample, "", "# a\t0\t1\tT\n")).has_labels()
}

test "a malformed label is refused" {
  label = each("", " ", "T 1", "T1 ", "T-1", "T_1", "é", "٧", "@", "[", "0123456789azAZxyz")
  expect Catalogue.parse("a\t0\t1\tT\nb\t0\t1\t{label}\n") fails BadLine {
    number: 2,
    problem: :bad_label,
  }
}

test "the first line that differs from the first file's in having a label is refused" {
  expect Catalogue.parse("# a\n\na\t0\t1\tT\nb\t0\t1\nc\t0\t1\n") fails BadLine {
    number: 4,
    problem: :missing_label,
  }

  expect Catalogue.parse("# a\n\na\t0\t1\nb\t0\t1\tT\nc\t0\t1\tT\n") fails BadLine {
    number: 4,
    problem: :stray_label,
  }
}

test "a label can't be a file's name, whichever comes first" {
  word = each("INDEX", "7")
  lines = each(
    "{word}\t0\t1\tT\nb\t0\t1\t{word}\n",
    "a\t0\t1\t{word}\n{word}\t0\t1\tT\n",
    "a\t0\t1\tT\n{word}\t0\t1\t{word}\n",
  )
  expect Catalogue.parse(lines) fails BadLine { number: 2, problem: :label_is_name }
}

test "names are unique across cartridges" {
  expect Catalogue.parse("a\t0\t1\tT1\na\t0\t1\tT2\n") fails BadLine {
    number: 2,
    problem: :repeated_name,
  }
}

test "a catalogue with labels reads back as it was written, and serves as a list" {
  text = "# name\taddress\tblocks\tcartridge\nt1\t0\t1\tT1\nb\t0\t1\tT2\n"
  known = Catalogue.parse(text)
  expect catalogue_text(known.files()) == text and known.look_up(text) == known.files()
}

test "a damaged catalogue is read or refused, without a panic" (position: u8, byte: u8) {
  var damaged = copy sample.bytes
  damaged[Int(position) % damaged.size] = byte
  _ = Catalogue.parse(damaged.utf8_lossy()) catch bad_line {
    expect 1 <= bad_line.number <= 5
    return
  }
}
