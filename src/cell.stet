// What a cell says of a bird, in the records, in the stock list or on the command line.
import unicode
import ./bird_key { BirdKey, is_letter_or_numeral, is_mark, is_symbol }

pub type Meaning =
  | blank
  | unknown                 // "?", "-", "N/A" or "GB 19 ****"
  | doubted                 // A guess, such as "GB19N12345?"
  | ditto                   // "^" or "same"
  | bird(BirdKey)           // A ring or a name
  | bird_or_ditto(BirdKey)  // A lone U+0345, which is a mark, but is also a case of the Greek ι

// `shown` is what was written, without its invisible characters.
pub type Cell { pub readonly meaning: Meaning, shown: Text }

pub fn Cell.read(written: Str) -> Cell {
  shown = visible(written)
  Cell { meaning: meaning_of(written, shown), shown }
}

// The first rule that fits wins.
fn meaning_of(written: Str, shown: Str) -> Meaning {
  if written.chars.all(is_padding) { return :blank }

  has_word = shown.chars.any(is_letter_or_numeral)
  if has_question_mark(written) {
    return if has_word or shown.chars.any(is_common_ditto_mark) { :doubted } else { :unknown }
  }

  if shown.chars.all(is_filler) { return :unknown }

  key = BirdKey.of(shown)
  if words_for_ditto.has(key.text) { return :ditto }

  // Ditto has too many marks to list, so any symbols that are left count as one.
  if not has_word {
    return if is_placeholder(shown, key) { :ditto } else { :bird_or_ditto(key) }
  }

  if is_placeholder(shown, key) { :unknown } else { :bird(key) }
}

// Returns none unless the cell stands for a bird.
pub fn Cell.key(self) -> BirdKey? {
  match @meaning {
    :bird(key) | :bird_or_ditto(key) => key
    :blank | :unknown | :doubted | :ditto => none
  }
}

pub fn key_in(written: Str) -> BirdKey? {
  claim if written.is_empty() or written.has('?') { result is none }

  Cell.read(written).key()
}

// A parent is refused if it may be ditto, even if it has a key.
pub fn Cell.may_be_ditto(self) -> Bool { @meaning is :ditto | :bird_or_ditto(_) }

// The first test is only for speed, since this is asked of every parent.
pub fn is_doubted(written: Str) -> Bool {
  has_question_mark(written) and Cell.read(written).meaning is :doubted
}

// Returns the key of a name such as "Unknown Soldier" or "Why Not?", which may be meant for a bird,
// though it stands for none.
pub fn unknown_name_in(written: Str) -> BirdKey? {
  claim if result is not none { key_in(written) is none }

  cell = Cell.read(written)
  if cell.meaning is :blank | :bird(_) | :bird_or_ditto(_) { return none }

  name = BirdKey.of(cell.shown)
  is_plain = words_for_unknown.has(name.text) or words_for_ditto.has(name.text)
  if is_plain or not name.text.chars.any(unicode.is_letter) { return none }
  name
}

// These are compared after spaces and punctuation are dropped, so "na" covers "N/A".
const words_for_unknown: List<Text> = ["unknown", "notknown", "unk", "none", "null", "na", "nn"]

// These are compared in the same way, even across a gap or a mask, as in "----do----".
const words_for_ditto: List<Text> = ["ditto", "dito", "do", "idem", "same", "asabove"]

// These count anywhere in a ring, as in "Unknown cock 2019" or "GB 19 XXXXX".
const signs_of_unknown: List<Text> = ["unknown", "notknown", "xxxx"]

// These gaps stand for a part of a ring that isn't known. They're looked for as it was written,
// since dropping them would make "GB 19 ****" the one bird "GB19".
const masks: List<Text> = ["****", "....", "____", "----", "####"]

// Returns true for what's written in place of a bird that isn't known. That includes a ring with a
// mask in it, since two rings that are half illegible needn't be the same.
fn is_placeholder(shown: Str, key: BirdKey) -> Bool {
  key.text.chars.all(char => char is '0' | '-' or is_mark(char))
    or words_for_unknown.has(key.text)
    or signs_of_unknown.any(sign => key.text.contains(sign))
    or (key.has_gap and masks.any(mask => shown.contains(mask)))
}

fn has_question_mark(written: Str) -> Bool { written.has('?') or written.contains("？") }

// Beside a question mark, just these symbols make a guess. So "^?" is doubted, and "(?)" isn't.
fn is_common_ditto_mark(char: Char) -> Bool {
  "\"“”„\u{2033}\u{ff02}\u{3003}'‘’,^".contains("{char}")
}

fn is_filler(char: Char) -> Bool {
  is_dash = unicode.category(char) is :dash_punctuation or char == '\u{2212}'  // Or a minus sign.
  is_dash or char.is_space() or char is '.' | '…' | '*' | '_' | '#'
}

pub fn is_padding(char: Char) -> Bool { char.is_space() or unicode.is_default_ignorable(char) }

// Drops what can't be seen, such as a soft hyphen in a ring that was pasted from a web page.
pub fn visible(written: Str) -> Text {
  if written.is_ascii() { return written }
  unicode.split_where(written, unicode.is_default_ignorable).join("")
}

// Returns false if this may be only part of a ring, or a note such as "stray 2019", which could be
// written for more than one bird.
pub fn Cell.looks_whole(self) -> Bool {
  key = @key() else return false
  chars = @shown.trim().char_list()
  has_serial_number(key)
    and not key.has_gap
    and not has_x_for_a_digit(key)
    and not key.text.contains("〇")  // Among the digits 0 to 9, this numeral is a mask.
    and chars.all(char => not is_symbol(char) or punctuation.contains("{char}"))
    and chars.last() is not some('-' | '–' | '—' | '.' | '_' | '#' | '/')
}

// What may go between a ring's parts, or in a note beside it. Any other symbol may hide a digit.
const punctuation = "-‐‑–—._#/\\,:;&()[]'\"‘’“”°№♂♀"

// Zeros aren't a serial number, and nor is what could be the year in "GB 19" or "stray 2019".
fn has_serial_number(key: BirdKey) -> Bool {
  numbers = unicode.split_where(key.text, char => not char.is_digit())
  if numbers.any(number => number.size >= 3 and is_zero(number)) { return false }
  letters = key.text.char_list().count(char => unicode.is_letter(char) or is_mark(char))
  match numbers.filter(number => not is_zero(number)) {
    [] => false
    [only] => not (could_be_year(only) and letters >= 2)
    else => true
  }
}

fn is_zero(digits: Str) -> Bool { digits.bytes.all(digit => digit == '0') }

fn could_be_year(digits: Str) -> Bool {
  digits.size == 2 or (digits.size == 4 and digits.to_int() is some(1900..=2099))
}

// One x between two numbers is a region's letter, as in GB19X12345.
fn has_x_for_a_digit(key: BirdKey) -> Bool {
  text = key.text.replace("\u{445}", "x")  // The Cyrillic letter looks the same.
  text.contains("xx") or text.strip_suffix("x")?.bytes.last() is some('0'..='9')
}
