// Ring numbers, as people write them.
import unicode

// What tells one bird's ring from another's, whichever way it was written.
pub type RingKey { text: Text }

// These are compared after spaces and punctuation are dropped, so "na" covers "N/A".
const words_for_unknown: List<Text> = ["unk", "none", "null", "na", "nn"]

// These count anywhere in a ring, as in "Unknown cock 2019" or "GB 19 XXXXX".
const signs_of_unknown: List<Text> = ["unknown", "notknown", "xxxx"]

// These stand for a part of a ring that isn't known. They're looked for as it was written, since
// dropping them would make "GB 19 ****" the one bird "GB19".
const masks: List<Text> = ["?", "？", "****", "....", "____", "----", "####"]

// Returns none if the text stands for an unknown bird. A ring with a mask in it does too,
// since two rings that are half illegible needn't be the same.
pub fn RingKey.read(written: Str) -> RingKey? {
  claim if written.is_empty() or written.has('?') { result is none }

  text = without_separators(unicode.name_key(written))
  prove if written.is_empty() { text.is_empty() }
  is_placeholder = text.bytes.all(byte => byte is '0' | '-')
    or words_for_unknown.has(text)
    or signs_of_unknown.any(sign => text.contains(sign))
  if is_placeholder or masks.any(mask => written.contains(mask)) { none } else { RingKey { text } }
}

// Returns true if it has a serial number in it, as a placeholder such as "stray" or "NL 00" hasn't.
pub fn RingKey.has_number(self) -> Bool { @text.bytes.any(byte => byte is '1'..='9') }

// Keeps the letters and digits. A break between two digits is kept as "-", as 1-23 isn't 12-3.
fn without_separators(text: Str) -> Text {
  var kept = "", follows_digit = false, follows_break = false
  for char in text.chars {
    is_digit = unicode.is_digit(char)
    if is_digit or unicode.is_letter(char) {
      if is_digit and follows_digit and follows_break { kept.push('-') }
      kept.push_char(char)
      follows_digit = is_digit
      follows_break = false
    } else {
      follows_break = true
    }
  }

  kept
}
