// The picture's colors.
import ./pedigree { Sex }

pub const paper = "#fdfbf6"
pub const ink = "#23272f"
pub const faint_ink = "#6f747d"
pub const unknown = "#f5f2ea"

// For a bird that appears only once.
pub table plain(sex: Sex) -> Str {
  :cock => "#dce2ea"
  :hen  => "#eee4d8"
}
