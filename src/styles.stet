// What each color on the screen means. None of them is the only sign of anything.
import extra/tui { Style }

pub const plain = Style {}
pub const strong = Style { bold: true }
pub const muted = Style { dim: true }
pub const color_ink = Style { color: :magenta, bold: true }
pub const good = Style { color: :green }
pub const warning = Style { color: :yellow, bold: true }
pub const alarm = Style { ..warning, reverse: true }
pub const bad = Style { color: :red, bold: true }

// A page in the strip. Neighbors get different shades, so that it's clear where each piece ends.
pub fn page(is_color: Bool, is_selected: Bool, is_odd: Bool) -> Style {
  if is_selected {
    return Style {
      color: :numbered(16),
      background: :numbered(if is_color { 219 } else { 255 }),
      bold: true,
    }
  }

  shades: [u8; 2] = if is_color { [90, 127] } else { [237, 240] }
  Style { color: :numbered(255), background: :numbered(shades[if is_odd { 1 } else { 0 }]) }
}
