// pigeon-fan FILE RING [MATE] [-g N] [-o FILE]
// pigeon-fan FILE [RING] --stock STOCK [--max PERCENT] [-o FILE]
//
// Reads the records, and writes the fan of a bird or of a proposed pair. With a stock list, it
// plans the season's pairs, or ranks one bird's mates.
import cli
import io
import system
import ./chart { Chart }
import ./fan { Generation }
import ./limit { Limit }
import ./mates { rank_mates }
import ./names { UnclearName, is_shared, ring_meant }
import ./page
import ./pedigree { Id }
import ./plan { Plan }
import ./records { Records }
import ./report { plan_text, ranking_text }
import ./rows { Refusal, as_text }
import ./stock { Stock }
import ./subject { BadChoice, Subject }

// Draws a pigeon's ancestors as an SVG fan, with its inbreeding coefficient. With --stock, it
// plans the season's pairs, or ranks the mates for RING. A bird's name can stand for its ring.
data Options {
  records: cli.File,  // a CSV file with the columns ring, father and mother
  ring: Text?,  // the bird to draw or to rank mates for, or one of a proposed pair
  mate: Text?,  // the other bird of the pair
  generations: Generation = 6,  // how many generations to draw; the coefficient counts them all
  stock: cli.File?,  // a CSV file of breeding birds, with the columns ring and perhaps mate
  max: Percent?,  // the highest coefficient to accept with --stock (100 by default)
  out: cli.File?,  // save the SVG or the text here, in place of printing it
}
  where stock is not none or ring is not none, "give a ring, or --stock",
    stock is none or mate is none, "--stock takes one ring at most",
    stock is not none or max is none, "--max needs --stock"

type Percent = Text where Limit.read(it) is not none, "has to be a decimal from 0 to 100"

Options is cli.Cli {
  records as "FILE",
  ring as "RING",
  mate as "MATE",
  generations as "-g --generations",
  stock as "--stock STOCK",
  max as "--max PERCENT",
  out as "-o --out"
}

// The only way that it changes a file is by `save`, which won't overwrite the records or the stock
// list.
claim never uses files except [files.read, save]
claim never uses save except [run]

// Says that this is the bird or the pair with these rings or names, and that no name is shared.
spec fn is_called(subject: Subject, records: Records, ring: Str, mate: Str?) -> Bool {
  rows = records.name_book.rows
  not is_shared(rows, ring) and match mate {
    none => subject.has_rings(records, ring_meant(rows, ring), none)
    some(other) => not is_shared(rows, other)
      and subject.has_rings(records, ring_meant(rows, ring), ring_meant(rows, other))
  }
}

fn run(options: Options) {
  // What's drawn is the chart of the birds that were named, in the records that were read.
  claim before page.svg(chart) {
    last Records.read(_) returned records
      and chart.pedigree == records.pedigree
      and options.ring is some(ring)
      and is_called(chart.subject, records, ring, options.mate)
      and chart.generations == options.generations
  }

  claim before save(_, target, records_file, stock_file) {
    options.out is some(named)
      and target == named.path()
      and records_file == options.records.path()
      and if options.stock is some(list) {
        stock_file is some(path) and path == list.path()
      } else {
        true
      }
  }

  bytes = io.reader(options.records.path()).read_all()
  records = Records.read(as_text(bytes, :records))
  output = if options.stock is some(list) {
    stock = Stock.read(io.reader(list.path()).read_all(), records)
    limit = Limit.read(options.max else "100") else panic("the command line has been checked")
    if options.ring is some(ring) {
      rank(records, stock, records.name_book.ring_for(ring), limit)
    } else {
      plan(records, stock, limit)
    }
  } else {
    written = options.ring else panic("the command line has been checked")
    ring = records.name_book.ring_for(written)
    mate = options.mate.map(other => records.name_book.ring_for(other))
    subject = Subject.choose(records, ring, mate)
    chart = Chart(records.pedigree, subject, options.generations)
    warn_of_broken_lines(records, subject.birds())
    page.svg(chart)
  }

  if options.out is some(out) {
    save(output, out.path(), options.records.path(), options.stock?.path())
  } else {
    io.write_stdout(output)
  }
}

fn plan(records: Records, stock: Stock, limit: Limit) -> Text {
  warn_of_broken_lines(records, stock.birds)
  plan_text(records.pedigree, stock, Plan.of(records.pedigree, stock, limit))
}

fn rank(records: Records, stock: Stock, ring: Str, limit: Limit) -> Text {
  bird = records.find(ring) else fail BadChoice.not_found(ring)
  matings = rank_mates(records.pedigree, stock, bird, limit)
  warn_of_broken_lines(records, stock.birds + [bird])
  ranking_text(records.pedigree, matings)
}

// A mistyped ring looks like an unrelated bird, and a doubted one is unknown, as are some names.
// Any of them would quietly lower the coefficient.
fn warn_of_broken_lines(records: Records, named: [Id]) {
  pedigree = records.pedigree
  ids = pedigree.ancestors(named)
  for id in ids {
    bird = pedigree.birds[id]
    if not bird.has_row {
      Log.line(
        "pigeon-fan: {system.unquoted_line(bird.ring)} has no row, so its parents are unknown"
      )
    }
  }

  for parent in records.lost_parents_of(Set.of(ids)) {
    Log.line("pigeon-fan: line {parent.line}: {system.unquoted_line(parent.warning())}")
  }
}

type WouldOverwrite = records | stock

fn save(output: Str, out: Path, records_file: Path, stock_file: Path?) {
  claim before io.save_or_print(_, _) { io.is_same_file(out, records_file) returned false }
  claim before io.save_or_print(_, _) {
    if stock_file is some(list) { io.is_same_file(out, list) returned false }
  }

  claim before io.save_or_print(target, _) { target == out }
  claim never uses files except [files.read, io.save_or_print]

  if io.is_same_file(out, records_file) { fail WouldOverwrite.records }
  if stock_file is some(list) and io.is_same_file(out, list) { fail WouldOverwrite.stock }
  io.save_or_print(out, add => add(output))
}

fn report(exit_code: u8, message: Str) -> u8 {
  io.report(exit_code, "pigeon-fan: {system.unquoted_line(message)}")
}

fn main() -> u8 {
  options = cli.read<Options>("pigeon-fan") catch e { return cli.report(e) }
  run(options) catch e {
    return match e {
      Refusal(refusal) => report(1, refusal.message())
      BadChoice(bad) => report(1, bad.message())
      UnclearName(unclear) => report(1, unclear.reason)
      WouldOverwrite(file) => report(2, "--out names the file that has the {file.name}")
      io.Error(failure) => report(2, "{failure}")
    }
  }

  0
}
