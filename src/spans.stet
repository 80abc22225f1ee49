// Shares out the fan's width, so that what a collapsed branch doesn't need goes to the others.
import ./fan { Fan, Wedge }

// A part of the fan's width, counted from the father's end. The first two make up the whole.
pub data Span { start: Int, width: Int }

pub fn Span.end(self) -> Int { @start + @width }

// Says that two spans exactly fill a third, with the father's first.
pub spec fn are_halves(father: Span, mother: Span, chick: Span) -> Bool {
  father.start == chick.start
    and mother.start == father.start + father.width
    and father.width + mother.width == chick.width
}

// Says that these are a repeat, and a bird in the same ring that has no parents drawn.
pub spec fn is_repeat_and_tip(repeat: Wedge, tip: Wedge) -> Bool {
  repeat.branch is :repeat(_)
    and tip.branch is :tip
    and tip.bird is not none
    and tip.generation == repeat.generation
}

// Returns a span for each wedge.
pub fn of(fan: Fan) -> List<Span> {
  claim result.size == fan.wedges.size and every span in result { span.width > 0 }
  claim result[0].start == 0 and result[1].start == result[0].width
  claim every at, wedge in fan.wedges {
    if wedge.branch is :expanded(father_at) {
      are_halves(result[father_at], result[father_at + 1], result[at])
    }
  }

  // A repeat keeps no room for its ancestors.
  claim every at, wedge in fan.wedges {
    every other_at, other in fan.wedges {
      if is_repeat_and_tip(wedge, other) { result[at].width <= result[other_at].width }
    }
  }

  widths = widths_of(fan)
  var spans = List<Span>()
  for at, wedge in fan.wedges {
    chick_start = if wedge.chick_at is some(chick_at) { spans[chick_at].start } else { 0 }
    start = if wedge.sex is :cock { chick_start } else { chick_start + widths[at - 1] }
    spans.push(Span { start, width: widths[at] })
  }

  spans
}

fn widths_of(fan: Fan) -> List<Int> {
  claim result.size == fan.wedges.size and every width in result { width > 0 }
  claim every at, wedge in fan.wedges {
    if wedge.branch is :expanded(father_at) {
      result[at] == result[father_at] + result[father_at + 1]
    } else {
      result[at] == room_for_label(wedge)
    }
  }

  var widths = List.filled(fan.wedges.size, 1)
  for at, wedge in reverse fan.wedges {
    widths[at] = match wedge.branch {
      :expanded(father_at) => widths[father_at] + widths[father_at + 1]
      :repeat(_) | :tip => room_for_label(wedge)
    }
  }

  widths
}

// The same label takes less of an angle the further out it is. An unknown parent has only a "?".
fn room_for_label(wedge: Wedge) -> Int {
  1 + (if wedge.bird is none { 5_000 } else { 10_000 }) / (wedge.generation + 1)
}
