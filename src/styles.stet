// What each color on the screen means. None of them is the only sign of anything.
import extra/tui { Style }

pub const plain = Style {}
pub const strong = Style { bold: true }
pub const muted = Style { dim: true }
pub const color_ink = Style { color: :magenta, bold: true }
pub const good = Style { color: :green }
pub const warning = Style { color: :yellow, bold: true }
pub const bad = Style { color: :red, bold: true }
