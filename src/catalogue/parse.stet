// Reads a catalogue. It has a line for each file: its name, address and size in blocks, and perhaps
// its cartridge's label, with tabs between.
part of catalogue

const byte_order_mark = "\u{feff}"

pub fn Catalogue.parse(text: Str) -> Catalogue {
  proved require text.size <= limits.most_files
  claim terminates

  // Each line gives one file, with the name, address, size and label that it says, and there are
  // no others.
  spec wanted = entries(text.lines())
  claim if succeeds {
    result.contents().size == wanted.size
      and every at, line in wanted { describes(line, result.contents()[at]) }
  }

  // What's left of a line is never taken for all of it.
  claim if stops_in_a_line(text) { fails }

  // It's refused just when it breaks a rule.
  claim succeeds
    == (not stops_in_a_line(text)
      and not begins_as_a_plan(text.lines())
      and text.lines().all(line => text_lines.is_one_line(line))
      and wanted.all(line => is_good_entry(line))
      and have_distinct_names(wanted)
      and are_well_labelled(wanted))

  lines = text.lines()
  if lines.first() == plan_heading { fail BadLine { number: 1, problem: :is_a_plan } }
  if not lines.is_empty() and not text.ends_with("\n") {
    fail BadLine { number: lines.size, problem: :cut_short }
  }

  var known = Catalogue { by_name: Map(), labels: Set() }
  for index, line in lines {
    spec done = entries(lines[..index])

    invariant known.contents().size == done.size <= index
    invariant every at, file in known.contents() {
      describes(done[at], file) and is_good_entry(done[at])
    }

    invariant have_distinct_names(done) and are_well_labelled(done)
    invariant lines[..index].all(earlier => text_lines.is_one_line(earlier))

    if has_line_end(line) { fail BadLine { number: index + 1, problem: :stray_line_end } }
    if is_blank_or_comment(line) { continue }
    file = parse_file(line) catch problem { fail BadLine { number: index + 1, problem } }
    prove wanted == done + [line] + entries(lines[index + 1..])
    proof a_line_fits_as_its_file_does(
      done,
      known.contents(),
      line,
      file,
      entries(lines[index + 1..]),
    )
    known.add(file) catch problem { fail BadLine { number: index + 1, problem } }
  }

  known
}

fn Catalogue.add(edit self, take file: File) {
  proved require can_be_listed(file.name) and @contents().size < limits.most_files
  claim never panics
  claim succeeds == fits((old self).contents(), old file)
  claim if succeeds { @contents() == (old self).contents() + [old file] }

  if @by_name.has(file.name) { fail Problem.repeated_name }
  if file.cartridge == "" {
    if @has_labels() { fail Problem.missing_label }
  } else {
    if not @has_labels() and not @by_name.is_empty() { fail Problem.stray_label }

    // As a list, the catalogue would have shared lines.
    if file.cartridge == file.name or @by_name.has(file.cartridge) or @labels.has(file.name) {
      fail Problem.label_is_name
    }

    @labels.add(file.cartridge)
  }

  @by_name[file.name] = file
}

fn parse_file(line: Str) -> File {
  claim succeeds == is_good_entry(line)
  claim if succeeds { describes(line, result) }
  claim if succeeds and text_lines.is_one_line(line) and not is_skipped(line) {
    can_be_listed(result.name)
  }

  columns = line.split('\t').list()
  if columns.size > 4 { fail Problem.bad_columns }
  [name, address_text, blocks_text, ..] = columns else fail Problem.bad_columns
  if name.is_blank() or name.char_list().any(c => c.is_unsafe_to_print()) { fail Problem.bad_name }
  if name.starts_with(byte_order_mark) { fail Problem.marked_name }
  address = parse_address(address_text) else fail Problem.bad_address
  blocks = parse_block_count(blocks_text) else fail Problem.bad_size
  if address + blocks > tape.capacity { fail Problem.past_the_end }
  label = columns.get(3) else return File { name, address, blocks }
  cartridge = parse_label(label) else fail Problem.bad_label
  File { name, address, blocks, cartridge }
}

fn parse_label(text: Str) -> Label? {
  if text.is_empty() { none } else { Label.of(text) }
}

fn parse_address(text: Str) -> Address? { Address.of(try text.to_int()) }

fn parse_block_count(text: Str) -> BlockCount? { BlockCount.of(try text.to_int()) }
