// What a cell says of a bird, in the records, in the stock list or on the command line.
import unicode

// What tells one bird's ring from another's, whichever way it was written.
// `has_gap` keeps "GB19N123**" apart from "GB19N123".
pub type BirdKey { text: Text, has_gap: Bool }

// These are compared after spaces and punctuation are dropped, so "na" covers "N/A".
const words_for_unknown: List<Text> = ["unknown", "notknown", "unk", "none", "null", "na", "nn"]

// These are compared in the same way, even across a gap or a mask, as in "----do----".
const words_for_ditto: List<Text> = ["ditto", "dito", "do", "idem", "same", "asabove"]

// These count anywhere in a ring, as in "Unknown cock 2019" or "GB 19 XXXXX".
const signs_of_unknown: List<Text> = ["unknown", "notknown", "xxxx"]

// These stand for a part of a ring that isn't known. They're looked for as it was written, since
// dropping them would make "GB 19 ****" the one bird "GB19".
const masks: List<Text> = ["？", "****", "....", "____", "----", "####"]

// Returns none if the text stands for an unknown bird or ditto. A ring with a mask in it does too,
// since two rings that are half illegible needn't be the same.
pub fn key_in(written: Str) -> BirdKey? {
  claim if written.is_empty() or written.has('?') { result is none }

  if written.is_empty() or written.has('?') { return none }

  shown = visible(written)
  text = key_text(shown)
  is_placeholder = text.chars.all(char => char is '0' | '-' or is_mark(char))
    or words_for_unknown.has(text)
    or words_for_ditto.has(text)
    or signs_of_unknown.any(sign => text.contains(sign))
  if is_placeholder or masks.any(mask => shown.contains(mask)) { return none }
  BirdKey { text, has_gap: has_gap(shown) }
}

// A name such as "Unknown Soldier", which may be meant for a bird, though it stands for none.
// It's compared as a ring is.
pub type UnknownName { text: Text, has_gap: Bool }

pub fn UnknownName.read(written: Str) -> UnknownName? {
  claim if result is not none { key_in(written) is none }

  if key_in(written) is not none { return none }

  shown = visible(written)
  text = key_text(shown)
  is_plain = words_for_unknown.has(text) or words_for_ditto.has(text)
  if is_plain or not text.chars.any(unicode.is_letter) { return none }
  UnknownName { text, has_gap: has_gap(shown) }
}

// Returns true if there's nothing to see.
pub fn is_blank(written: Str) -> Bool { visible(written).is_blank() }

// Returns true for a word for ditto, and for symbols alone, since it has too many marks to list.
// That leaves out the ways of leaving a cell blank, and anything with a question mark.
pub fn may_be_ditto(written: Str) -> Bool {
  shown = visible(written)
  if shown.chars.any(is_question_mark) or shown.chars.all(is_filler) { return false }
  not shown.chars.any(is_letter_or_numeral) or words_for_ditto.has(key_text(shown))
}

// Returns true for a guess at a bird, such as "GB19N12345?". A ditto mark can be that guess too.
pub fn is_doubted(written: Str) -> Bool {
  chars = visible(written).char_list()
  chars.any(is_question_mark)
    and chars.any(char => is_letter_or_numeral(char) or ditto_marks.contains("{char}"))
}

const ditto_marks = "\"“”„\u{2033}\u{ff02}\u{3003}'‘’,^"

fn is_letter_or_numeral(char: Char) -> Bool {
  unicode.is_letter(char) or match unicode.category(char) {
    :decimal_number | :letter_number | :other_number => true
    :other_symbol => unicode.is_upper(char) or unicode.is_lower(char)  // As Ⓐ is.
    else => false
  }
}

// Returns true for an accent, a vowel sign or a tone mark. Unicode calls some tone marks symbols.
fn is_mark(char: Char) -> Bool {
  unicode.category(char) is :nonspacing_mark | :spacing_mark
    or char is '\u{2d9}' | '\u{2e5}'..='\u{2eb}' | '\u{2f9}'..='\u{2fc}'
    or char is '\u{a700}'..='\u{a716}' | '\u{a720}' | '\u{a721}'
}

// Returns true for a character that tells one ring or name from another.
fn is_significant(char: Char) -> Bool { is_letter_or_numeral(char) or is_mark(char) }

fn is_question_mark(char: Char) -> Bool { char is '?' | '？' }

fn is_filler(char: Char) -> Bool {
  is_dash = unicode.category(char) is :dash_punctuation or char == '\u{2212}'  // Or a minus sign.
  is_dash or char.is_space() or char is '.' | '…' | '*' | '_' | '#'
}

// Drops what can't be seen, such as a soft hyphen in a ring that was pasted from a web page.
pub fn visible(written: Str) -> Text {
  unicode.split_where(written, unicode.is_default_ignorable).join("")
}

// Returns true if a symbol is repeated, as it is where digits are missing. "--" may be one dash.
fn has_gap(written: Str) -> Bool {
  runs = written.char_list().filter(char => not char.is_space()).chunks_by(char => char)
  written.contains("…")
    or runs.any(run => is_symbol(run[0]) and run.size > (if run[0] == '-' { 2 } else { 1 }))
}

// Returns false if this may be only part of a ring, or a note such as "stray 2019", which could be
// written for more than one bird.
pub fn looks_whole(written: Str) -> Bool {
  key = key_in(written) else return false
  chars = visible(written).trim().char_list()
  key.has_serial_number()
    and not key.has_gap
    and not key.has_x_for_a_digit()
    and not key.text.contains("〇")  // Among the digits 0 to 9, this numeral is a mask.
    and chars.all(char => not is_symbol(char) or punctuation.contains("{char}"))
    and chars.last() is not some('-' | '–' | '—' | '.' | '_' | '#' | '/')
}

// What may go between a ring's parts, or in a note beside it. Any other symbol may hide a digit.
const punctuation = "-‐‑–—._#/\\,:;&()[]'\"‘’“”°№♂♀"

fn is_symbol(char: Char) -> Bool { not (is_significant(char) or char.is_space()) }

// Zeros aren't a serial number, and nor is what could be the year in "GB 19" or "stray 2019".
fn BirdKey.has_serial_number(self) -> Bool {
  numbers = unicode.split_where(@text, char => not char.is_digit())
  if numbers.any(number => number.size >= 3 and is_zero(number)) { return false }
  letters = @text.char_list().count(char => unicode.is_letter(char) or is_mark(char))
  match numbers.filter(number => not is_zero(number)) {
    [] => false
    [only] => not (could_be_year(only) and letters >= 2)
    else => true
  }
}

fn is_zero(digits: Str) -> Bool { digits.bytes.all(digit => digit == '0') }

fn could_be_year(digits: Str) -> Bool {
  digits.size == 2 or (digits.size == 4 and digits.to_int() is some(1900..=2099))
}

// One x between two numbers is a region's letter, as in GB19X12345.
fn BirdKey.has_x_for_a_digit(self) -> Bool {
  text = @text.replace("\u{445}", "x")  // The Cyrillic letter looks the same.
  text.contains("xx") or text.strip_suffix("x")?.bytes.last() is some('0'..='9')
}

fn key_text(shown: Str) -> Text {
  // A Turkish İ folds to an i with a second dot, which mustn't count as an accent.
  without_separators(unicode.name_key(shown).replace("i\u{307}", "i"))
}

// Keeps what's significant. A break between two digits is kept as "-", as 1-23 isn't 12-3.
fn without_separators(text: Str) -> Text {
  var kept = "", follows_digit = false, follows_break = false
  for char in text.chars {
    if is_significant(char) {
      is_digit = unicode.is_digit(char)
      if is_digit and follows_digit and follows_break { kept.push('-') }
      kept.push_char(char)
      follows_digit = is_digit
      follows_break = false
    } else {
      follows_break = true
    }
  }

  kept
}
