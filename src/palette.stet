// The picture's colors.
import ./pedigree { Sex }

pub const paper = "#fdfbf6"
pub const ink = "#23272f"
pub const faint_ink = "#6f747d"
pub const unknown = "#f5f2ea"

// For a bird that appears only once.
pub table plain(sex: Sex) -> Str {
  :cock => "#dce2ea"
  :hen  => "#eee4d8"
}

// A marked ancestor's color for lines, for its first wedge, and for its collapsed repeats.
pub data Color { strong: Text, first: Text, repeat: Text }

// For a repeated ancestor that contributes nothing.
pub const harmless = Color { strong: "#7d828b", first: "#cdd0d5", repeat: "#e9eaec" }

const contributors: List<Color> = [
  Color { strong: "#c8362f", first: "#f2a39b", repeat: "#fad9d4" },
  Color { strong: "#1f6fc0", first: "#98c3ef", repeat: "#d5e6f8" },
  Color { strong: "#2b8a4b", first: "#9fd6ab", repeat: "#d8efdb" },
  Color { strong: "#c97a00", first: "#f8cb7a", repeat: "#fdeac6" },
  Color { strong: "#7b4bb7", first: "#c7aee9", repeat: "#e8def6" },
  Color { strong: "#0c8d92", first: "#8dd6d5", repeat: "#d1eeed" },
  Color { strong: "#c23d86", first: "#f1a9cd", repeat: "#f9dceb" },
  Color { strong: "#7c8610", first: "#d3da84", repeat: "#edf0ca" },
  Color { strong: "#8d5a36", first: "#d6b396", repeat: "#eee0d3" },
  Color { strong: "#41499e", first: "#adb2e6", repeat: "#dee0f5" },
]

// The colors go round again after the tenth, and the numbers then tell the birds apart.
pub fn contributor(number: Size) -> Color { contributors[(number - 1) % contributors.size] }
