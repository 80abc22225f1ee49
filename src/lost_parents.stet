// Parents that count as unknown, though the fancier had a bird in mind. Each needs a warning.
import ./cell { is_doubted }
import ./names { NameBook, Namesakes, is_unknown_name, unknown_name_advice }
import ./rows { Row }

pub type Cause = doubted | unknown_name(Namesakes)

// `chick` is the ring in that row.
pub data LostParent { line: Size, chick: Text, written: Text, cause: Cause }

pub fn LostParent.warning(self) -> Text {
  match @cause {
    :doubted => "{@written} is in doubt, so it counts as unknown"
    :unknown_name(rings) => unknown_name_advice(@written, rings)
  }
}

// Says that each of this row's parents that needs a warning is among the lost, with its line.
pub spec fn has_lost_parents_of(lost: [LostParent], rows: [Row], row: Row) -> Bool {
  (not needs_warning(rows, row.father) or is_noted(lost, row, row.father))
    and (not needs_warning(rows, row.mother) or is_noted(lost, row, row.mother))
}

pub spec fn needs_warning(rows: [Row], parent: Str) -> Bool {
  is_doubted(parent) or is_unknown_name(rows, parent)
}

pub spec fn is_noted(lost: [LostParent], row: Row, written: Str) -> Bool {
  any parent in lost {
    parent.line == row.line and parent.chick == row.ring and parent.written == written
  }
}

// Returns them in the file's order, with the father first.
pub fn find_lost_parents(rows: [Row], name_book: NameBook) -> List<LostParent> {
  proved require name_book.rows == rows
  claim every row in rows { has_lost_parents_of(result, rows, row) }

  var lost = List<LostParent>()
  for row in rows {
    for written in [row.father, row.mother] {
      if why_lost(written, name_book) is some(cause) {
        lost.push(LostParent { line: row.line, chick: row.ring, written, cause })
      }
    }
  }

  lost
}

// A parent such as "Why Not?" is only doubted, even if that's a bird's name.
fn why_lost(written: Str, name_book: NameBook) -> Cause? {
  claim (result is not none) == needs_warning(name_book.rows, written)

  if is_doubted(written) { return :doubted }
  :unknown_name(try name_book.unknown_namesakes(written))
}
