// The command line, and all of the input and output.
must not panic

import cli
import io
import system
import tasks
import ./catalogue { BadLine, Catalogue }
import ./clock
import ./cost
import ./drive
import ./library { DriveCount }
import ./library_plan { LibraryPlan }
import ./library_report
import ./limits
import ./lines
import ./made_up { CartridgeCount }
import ./plan { Plan }
import ./tape { File }
import ./tape_report
import ./tour { Tour }

// Orders the reads of a tape recall so that the drive spends little time winding.
type Command =
  // order the listed files, and predict the time
  | plan(catalogue: cli.File, list: cli.FileOrDash, Library)
  | catalogue(MakeUp)                    // print a made-up catalogue of a full tape
  | sample(catalogue: cli.File, Sample)  // print a list of files picked at random
  // time the listed reads on the simulated drive
  | replay(catalogue: cli.File, list: cli.FileOrDash, Library)

data Library {
  drives: DriveCount = 1,  // how many drives share the cartridges
}

data MakeUp {
  seed: Int = 1,                // the same seed gives the same tape
  cartridges: CartridgeCount?,  // fill N labelled cartridges
}

data Sample {
  count: Size = 1000,  // how many files to pick
  seed: Int = 1,       // the same seed picks the same files
}

Command is cli.Cli

type BadInput { message: Text }

fn main() -> u8 {
  // Success means that the command was run, and that just its answer was printed, or else that the
  // command line asked for help, and just that was printed.
  claim before run(ran) {
    any cli.read<Command>(_, _, _, _, _) returned asked { identical(ran, asked) }
  }

  claim if result == 0 {
    (any cli.read<Command>(_, _, _, _, _) failed stop {
      stop.reason is :help and io.printed() == help_text(stop)
    }) or any run(_) returned output { io.printed() == output }
  }

  // Whatever the answer is, success means that it was seen to be written, and 3 that it wasn't.
  claim (result == 0) == (io.with_stdout returned _)
  claim (result == 3) == (io.with_stdout failed _)

  // Nothing ends the program early, with an exit code of its own.
  claim tasks.Exit.quit never called

  command = cli.read<Command>("tape-recall", prints_help: false) catch e {
    return if e.reason is :help { print_answer(help_text(e)) } else { cli.report(e) }
  }

  output = run(command) catch e {
    return match e {
      BadInput(bad) => report_error(1, bad.message)
      io.Error(unreadable) => report_error(2, unreadable.unquoted())
    }
  }

  print_answer(output)
}

fn help_text(request: cli.Error) -> Text {
  lines.text_of(request.help.map(line => line.unquoted()))
}

// Returns the exit code.
fn print_answer(output: Str) -> u8 {
  io.with_stdout(add => add(output)) catch e {
    return report_error(3, "the output is incomplete: {e.text()}")
  }

  0
}

fn run(command: Command) -> Text {
  claim before read_list(known, _) {
    last read_catalogue returned parsed and identical(known, parsed)
  }

  claim if succeeds and command is :plan(_, _, options) {
    any read_list(known, _) returned requested {
      if known.has_labels() {
        result == library_plan_output(known, requested, options.drives)
      } else {
        result == plan_output(known, requested)
      }
    }
  }

  claim if succeeds and command is :replay(_, _, options) {
    any read_list(known, _) returned order {
      clock.shows(
        result.bytes[..max(result.size - 1, 0)],
        if known.has_labels() {
          library.replay(order, options.drives).finish_ms
        } else {
          drive.replay(order)
        },
      )
    }
  }

  match command {
    :plan(catalogue_file, list, options) => {
      known = read_catalogue(catalogue_file)
      requested = read_list(known, list)
      if known.has_labels() {
        library_plan_output(known, requested, options.drives)
      } else {
        plan_output(known, requested)
      }
    }
    :catalogue(options) =>
      catalogue.catalogue_text(made_up.catalogue(options.seed, options.cartridges))
    :sample(catalogue_file, options) => sample(read_catalogue(catalogue_file).files(), options)
    :replay(catalogue_file, list, options) => {
      known = read_catalogue(catalogue_file)
      order = read_list(known, list)
      ms = if known.has_labels() {
        library.replay(order, options.drives).finish_ms
      } else {
        drive.replay(order)
      }

      "{clock.text(ms)}\n"
    }
  }
}

fn plan_output(known: Catalogue, requested: [File]) -> Text {
  proved require requested.size <= limits.most_files and every file in requested { known.has(file) }
  claim terminates

  // Wording the plan adds nothing to Plan.new's limit on tries, where the figures are explained.
  claim Tour.best_join.calls.size <= 10_000_000 + 16_000 * (requested.size + 1)

  // The spec's rules hold of the text itself, when it's read back as `replay` would read it.
  claim known.look_up(result) returns order
    and keeps_the_rules(result.lines(), order, requested, Plan.new(requested).by_address.order)

  // It can't be mistaken for a catalogue.
  claim if result.size <= limits.most_input_bytes { Catalogue.parse(result) fails }

  planned = Plan.new(requested)
  text = tape_report.plan_text(planned)
  proof catalogue.a_list_reads_back(known, planned.chosen.order, text)
  text
}

// The drive is proved to take `recall_ms` to replay an order.
spec fn keeps_the_rules(
  printed: [Str],
  order: [File],
  requested: [File],
  by_address: [File],
) -> Bool {
  by_request = plan.without_repeats(requested)
  (every file in requested { order.count_of(file) == 1 })
    and (every file in order { requested.has(file) })
    and is_permutation(by_address, by_request)
    and by_address.is_sorted_by(file => file.address)
    and cost.recall_ms(order) <= cost.recall_ms(requested)
    and cost.recall_ms(order) <= cost.recall_ms(by_request)
    and cost.recall_ms(order) <= cost.recall_ms(by_address)
    and tape_report.shows_plan(printed, order, by_address, by_request)
}

fn library_plan_output(known: Catalogue, requested: [File], drives: DriveCount) -> Text {
  proved require requested.size <= limits.most_files and every file in requested { known.has(file) }
  claim terminates

  // The text shows the plan that LibraryPlan.new makes its claims of. Read back as `replay` would
  // read it, it has that plan's files, and the library keeps to the schedule that it shows.
  spec made = LibraryPlan.new(requested, drives)
  claim library_report.shows_plan(result.lines(), made)
  claim known.look_up(result) returns order and library.replay(order, drives) == made.chosen

  // It can't be mistaken for a catalogue.
  claim if result.size <= limits.most_input_bytes { Catalogue.parse(result) fails }

  planned = LibraryPlan.new(requested, drives)
  text = library_report.plan_text(planned)
  proof catalogue.a_list_reads_back(known, planned.chosen.order, text)
  text
}

fn sample(files: [File], options: Sample) -> Text {
  if options.count > files.size {
    fail BadInput { message: "the catalogue has only {files.size.with_noun("file", "files")}" }
  }

  catalogue.list_text(made_up.requests(files, options.count, options.seed))
}

fn read_catalogue(file: cli.File) -> Catalogue {
  claim if succeeds {
    any read_text(_, _) returned text { identical(result, Catalogue.parse(text)) }
  }

  text = read_text(io.reader(file.path()), file.text())
  Catalogue.parse(text) catch line { fail bad_line(file.text(), line) }
}

fn read_list(known: Catalogue, list: cli.FileOrDash) -> List<File> {
  claim if succeeds {
    result.size <= limits.most_files and every file in result { known.has(file) }
  }

  claim if succeeds {
    any read_text(_, _) returned text { result == known.look_up(text) }
  }

  source = if list.file() is none { "standard input" } else { list.text() }
  text = read_text(io.reader_or_stdin(list.path()), source)
  proof catalogue.folders_take_a_byte_each(text)
  known.look_up(text) catch line { fail bad_line(source, line) }
}

fn read_text(take reader: io.Reader, source: Str) -> Text {
  claim if succeeds { result.size <= limits.most_input_bytes }
  claim if succeeds {
    any io.Reader.read_all(_, _) returned bytes { result.bytes == bytes }
  }

  reader.read_all(max_bytes: limits.most_input_bytes).into_text()
    else fail BadInput { message: "{source}: it isn't UTF-8" }
}

fn bad_line(source: Str, line: BadLine) -> BadInput {
  BadInput { message: "{source}, line {line.number}: {line.problem.message}" }
}

fn report_error(exit_code: u8, message: Str) -> u8 {
  io.report(exit_code, "tape-recall: {system.unquoted_line(message)}")
}
