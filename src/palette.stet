// The styles that the screens share. Nothing is told by color alone.
import extra/tui { Color, Style }

pub const plain = Style {}
pub const strong = Style { bold: true }
pub const faint = Style { dim: true }
pub const good = Style { color: :green }
pub const caution = Style { color: :yellow }
pub const danger = Style { color: :red, bold: true }
pub const splash = Style { color: :cyan, bold: true }
pub const water = Style { color: :numbered(117), background: :numbered(18) }
pub const heather = Style { color: :green, dim: true }
pub const horse = Style { reverse: true, bold: true }

const villager_colors: List<Color> = [
  :numbered(205),
  :numbered(208),
  :numbered(76),
  :numbered(39),
  :numbered(141),
]

pub fn villager(slot: Size) -> Style { Style { color: villager_colors[slot], bold: true } }
