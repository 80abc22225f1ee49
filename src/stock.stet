// The fancier's list of breeding birds, and the pairs that he wants to keep.
import ./cell { Cell }
import ./pedigree { Id }
import ./records { Records }
import ./rows { Row, as_text, each_row }
import ./subject { BadChoice, Subject }

pub data Couple { cock: Id, hen: Id }

pub type Stock {
  pub readonly birds: List<Id> = [],           // They're in stock order.
  pub readonly kept: Map<Id, Couple> = Map(),  // Each kept pair is under both of its birds.
  row_lines: Map<Id, Size> = Map(),
}
  claim @birds.all_distinct(bird => bird)
  // A bird has one kept mate at most, and both are in stock.
  claim every bird, couple in @kept {
    couple.cock != couple.hen
      and (bird == couple.cock or bird == couple.hen)
      and @kept.get(couple.cock) == couple
      and @kept.get(couple.hen) == couple
      and @birds.has(bird)
  }

pub fn Stock.read(bytes: [u8], records: Records) -> Stock {
  text = as_text(bytes, :stock) catch not_utf8 {
    // An earlier line may have trouble of its own.
    _ = Stock.of(bytes.utf8_lossy(), records) catch bad {
      if bad.line < not_utf8.line { fail bad }
    }

    fail not_utf8
  }

  Stock.of(text, records)
}

fn Stock.of(text: Str, records: Records) -> Stock {
  var stock = Stock {}
  each_row(text, :stock, row => stock.add_row(row, records))
  stock
}

fn Stock.add_row(edit self, row: Row, records: Records) {
  if Cell.read(row.ring).meaning is :blank { fail row.refusal("the ring can't be blank") }

  ring = ring_in(row.ring, records, row)
  bird = records.find(ring) else fail row.refusal(BadChoice.not_found(ring).message())
  if @row_lines.get(bird) is some(earlier) {
    fail row.refusal("{ring} is already on line {earlier}")
  }

  @row_lines[bird] = row.line
  @birds.push_unique(bird)
  if Cell.read(row.mate).meaning is :blank { return }

  mate = ring_in(row.mate, records, row)
  chosen = Subject.choose(records, ring, mate) catch bad { fail row.refusal(bad.message()) }

  :pairing(cock, hen) = chosen else panic("two rings make a pair")
  @keep(Couple { cock, hen }, records, row)
}

// Returns a cell, with the bird's ring in place of a name.
fn ring_in(cell: Str, records: Records, row: Row) -> Text {
  records.name_book.ring_for(cell) catch unclear { fail row.refusal(unclear.reason) }
}

fn Stock.keep(edit self, couple: Couple, records: Records, row: Row) {
  proved require couple.cock != couple.hen

  for (bird, mate) in [(couple.cock, couple.hen), (couple.hen, couple.cock)] {
    earlier = @kept.get(bird) else continue
    partner = if earlier.cock == bird { earlier.hen } else { earlier.cock }

    // If neither bird has a sex, the row that first paired them has said which is the cock.
    if partner == mate { return }
    birds = records.pedigree.birds
    fail row.refusal("{birds[bird].ring} is already kept with {birds[partner].ring}")
  }

  @birds.push_unique(couple.cock)
  @birds.push_unique(couple.hen)
  @kept[couple.cock] = couple
  @kept[couple.hen] = couple
}
