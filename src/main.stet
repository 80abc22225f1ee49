// pigeon-fan FILE RING [MATE] [-g N] [-o FILE]
//
// Reads the records, and writes the fan of a bird or of a proposed pair.
import cli
import io
import system
import ./chart { Chart }
import ./fan { Generation }
import ./page
import ./records { Records }
import ./rows { BadRecords, as_text }
import ./subject { BadChoice, Subject }

// Draws a pigeon's ancestors as an SVG fan, with its inbreeding coefficient.
data Options {
  records: cli.File,            // a CSV file with the columns ring, father and mother
  ring: Text,                   // the bird to draw, or one of a proposed pair
  mate: Text?,                  // the other bird of the pair
  generations: Generation = 6,  // how many generations to draw; the coefficient counts them all
  out: cli.File?,               // save the SVG here, in place of printing it
}

Options is cli.Cli {
  records as "FILE",
  ring as "RING",
  mate as "MATE",
  generations as "-g --generations",
  out as "-o --out"
}

// The only way that it changes a file is by `save`, which won't overwrite the records.
claim never uses files except [files.read, save]
claim never uses save except [run]

fn run(options: Options) {
  // What's drawn is the chart of the birds that were named, in the records that were read.
  claim before page.svg(chart) {
    last Records.read(_) returned records
      and chart.pedigree == records.pedigree
      and chart.subject.is_named(records, options.ring, options.mate)
      and chart.generations == options.generations
  }

  claim before save(_, target, records_file) {
    options.out is some(named) and target == named.path() and records_file == options.records.path()
  }

  bytes = io.reader(options.records.path()).read_all()
  records = Records.read(as_text(bytes))
  subject = Subject.choose(records, options.ring, options.mate)
  chart = Chart(records.pedigree, subject, options.generations)
  warn_of_broken_lines(records, subject)
  picture = page.svg(chart)
  if options.out is some(out) {
    save(picture, out.path(), options.records.path())
  } else {
    io.write_stdout(picture)
  }
}

// A mistyped ring looks like an unrelated bird, and a doubted one is unknown. Either would quietly
// lower the coefficient.
fn warn_of_broken_lines(records: Records, subject: Subject) {
  pedigree = records.pedigree
  var ids = pedigree.ancestors(subject.parents(pedigree))
  if subject is :bird(id) { ids.push(id) }
  for id in ids {
    bird = pedigree.birds[id]
    if not bird.has_row {
      Log.line(
        "pigeon-fan: {system.unquoted_line(bird.ring)} has no row, so its parents are unknown"
      )
    }
  }

  for doubt in records.doubts_of(Set.of(ids)) {
    written = system.unquoted_line(doubt.written)
    Log.line("pigeon-fan: line {doubt.line}: {written} is in doubt, so it counts as unknown")
  }
}

type WouldOverwriteRecords {}

fn save(picture: Str, out: Path, records_file: Path) {
  claim before io.save_or_print(_, _) { io.is_same_file(out, records_file) returned false }
  claim before io.save_or_print(target, _) { target == out }
  claim never uses files except [files.read, io.save_or_print]

  if io.is_same_file(out, records_file) { fail WouldOverwriteRecords {} }
  io.save_or_print(out, add => add(picture))
}

fn report(exit_code: u8, message: Str) -> u8 {
  io.report(exit_code, "pigeon-fan: {system.unquoted_line(message)}")
}

fn main() -> u8 {
  options = cli.read<Options>("pigeon-fan") catch e { return cli.report(e) }
  run(options) catch e {
    return match e {
      BadRecords(bad) => report(1, "line {bad.line}: {bad.reason}")
      BadChoice(bad) => report(1, bad.message())
      WouldOverwriteRecords(_) => report(2, "--out names the file that has the records")
      io.Error(failure) => report(2, "{failure}")
    }
  }

  0
}
