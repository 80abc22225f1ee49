// How rings and names are compared, whichever way they were written.
import unicode

// What tells one bird's ring or name from another's.
// `has_gap` keeps "GB19N123**" apart from "GB19N123".
pub type BirdKey { pub readonly text: Text, pub readonly has_gap: Bool }

// `shown` has no invisible characters.
pub fn BirdKey.of(shown: Str) -> BirdKey {
  BirdKey { text: without_separators(fold_case(shown)), has_gap: has_gap(shown) }
}

fn fold_case(shown: Str) -> Text {
  if shown.is_ascii() { return shown.lower_ascii() }

  // A Turkish İ folds to an i with a second dot, which mustn't count as an accent.
  unicode.name_key(shown).replace("i\u{307}", "i")
}

// Keeps what's significant. A break between two digits is kept as "-", as 1-23 isn't 12-3.
fn without_separators(text: Str) -> Text {
  var kept = "", follows_digit = false, follows_break = false
  for char in text.chars {
    if is_significant(char) {
      is_digit = unicode.is_digit(char)
      if is_digit and follows_digit and follows_break { kept.push('-') }
      kept.push_char(char)
      follows_digit = is_digit
      follows_break = false
    } else {
      follows_break = true
    }
  }

  kept
}

// Returns true if a symbol is repeated, as it is where digits are missing.
fn has_gap(shown: Str) -> Bool {
  var last = ' ', run_size = 0
  for char in shown.chars {
    if char.is_space() { continue }
    run_size = if char == last { run_size + 1 } else { 1 }
    last = char
    if run_size >= shortest_gap(char) and is_symbol(char) { return true }
  }

  false
}

table shortest_gap(symbol: Char) -> Int {
  '…'  => 1
  '-'  => 3  // "--" may be one dash.
  else => 2
}

// Returns true for a character that tells one ring or name from another.
fn is_significant(char: Char) -> Bool { is_letter_or_numeral(char) or is_mark(char) }

pub fn is_symbol(char: Char) -> Bool { not (is_significant(char) or char.is_space()) }

pub fn is_letter_or_numeral(char: Char) -> Bool {
  unicode.is_letter(char) or match unicode.category(char) {
    :decimal_number | :letter_number | :other_number => true
    :other_symbol => unicode.is_upper(char) or unicode.is_lower(char)  // As Ⓐ is.
    else => false
  }
}

// Returns true for an accent, a vowel sign or a tone mark. Unicode calls some tone marks symbols.
pub fn is_mark(char: Char) -> Bool {
  unicode.category(char) is :nonspacing_mark | :spacing_mark
    or char is '\u{2d9}' | '\u{2e5}'..='\u{2eb}' | '\u{2f9}'..='\u{2fc}'
    or char is '\u{a700}'..='\u{a716}' | '\u{a720}' | '\u{a721}'
}
