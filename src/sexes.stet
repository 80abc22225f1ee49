// How a row gives a bird's sex.
import ./bird_key { BirdKey }
import ./cell { key_in }
import ./names { ring_meant }
import ./pedigree { Bird, Sex }
import ./rows { Row }

pub fn read_sex(row: Row) -> Sex? {
  sex = sex_in(row.sex)
  if sex is none and row.sex.lower_ascii() is not "" | "?" | "-" | "unknown" {
    fail row.refusal("the sex has to be cock, hen or blank")
  }

  sex
}

pub fn sex_in(cell: Str) -> Sex? {
  match cell.lower_ascii() {
    "cock" | "c" | "male" | "m" => :cock
    "hen" | "h" | "female" | "f" => :hen
    else => none
  }
}

// Says that the bird's sex, if it has one, is given by its own row or by its being a parent.
pub spec fn has_sex_from(rows: [Row], bird: Bird) -> Bool {
  sex = bird.sex else return true
  gives_sex(rows, key_in(bird.ring), sex)
}

pub spec fn gives_sex(rows: [Row], key: BirdKey?, sex: Sex) -> Bool {
  opaque

  any row in rows {
    (key_in(row.ring) == key and sex_in(row.sex) == sex)
      or (key_in(ring_meant(rows, row.father)) == key and sex == :cock)
      or (key_in(ring_meant(rows, row.mother)) == key and sex == :hen)
  }
}
