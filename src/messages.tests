// The words of the refusals and warnings that several tests expect.

pub const runs_together = `a " for ditto runs cells together. Write each in full, or leave it blank`

pub const own_ring_is_unknown = "a bird's own ring can't be blank or unknown"

pub fn parent_is_ditto(written: Str) -> Text {
  "{written} isn't a ring number. Write the parent's ring in full, or leave it blank"
}

pub fn parent_needs_row(written: Str) -> Text {
  "{written} isn't a ring number. Leave an unknown parent blank, or give it a row"
}

pub fn not_on_record(written: Str) -> Text { "no bird on record has the ring \"{written}\"" }

pub fn name_is_shared(written: Str, rings: Str) -> Text {
  "several birds are named {written}. Write one of their rings: {rings}"
}

pub fn counts_as_unknown(written: Str, rings: Str) -> Text {
  "{written} counts as unknown. For the bird of that name, write its ring: {rings}"
}

pub fn in_doubt(written: Str) -> Text { "{written} is in doubt, so it counts as unknown" }

pub fn has_no_row(ring: Str) -> Text { "{ring} has no row, so its parents are unknown" }

pub fn would_overwrite(file: Str) -> Text { "--out names the file that has the {file}" }
