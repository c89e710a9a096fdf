// The colors that the pages share. A species has a letter as well as a hue. On the map, only color
// shows a gap's light and how far he sees, so map.stet chooses those colors for each terminal.
import extra/tui { Color, Style }
import ./species { Species }

pub const plain = Style {}
pub const faint = Style { dim: true }
pub const strong = Style { bold: true }
pub const chosen = Style { bold: true, reverse: true }
pub const good = Style { color: :green, bold: true }
pub const alarm = Style { color: :red, bold: true }

pub const ink: Color = :numbered(16)

pub table letter(species: Species) -> Str {
  :fig    => "F"
  :laurel => "L"
  :nutmeg => "N"
}

pub table hue(species: Species) -> Color {
  :fig    => :numbered(213)
  :laurel => :numbered(117)
  :nutmeg => :numbered(209)
}

pub fn ripe(species: Species) -> Style {
  Style { color: ink, background: hue(species), bold: true }
}

pub fn unripe(species: Species) -> Style {
  Style { color: hue(species), background: :numbered(234) }
}
