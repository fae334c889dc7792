// The game's colors. Everything that matters has a glyph too, so it can be played without them.
import extra/tui { Color, Frame, Style }
import ./periods { Period }

pub const night = Color.rgb(14, 16, 22)
pub const deep_sea = Color.rgb(12, 36, 72)
pub const shallow_sea = Color.rgb(20, 58, 102)
pub const wave = Color.rgb(56, 104, 156)
pub const foam = Color.rgb(170, 220, 250)
pub const mud = Color.rgb(84, 64, 50)
pub const sand = Color.rgb(196, 168, 116)
pub const palm = Color.rgb(24, 104, 40)
pub const bone = Color.rgb(238, 230, 206)
pub const ash = Color.rgb(134, 140, 152)
pub const good = Color.rgb(120, 220, 130)
pub const doubtful = Color.rgb(250, 206, 90)
pub const bad = Color.rgb(250, 110, 100)

const plate_tints: [(u8, u8, u8); 6] = [
  (52, 96, 48),
  (116, 96, 44),
  (40, 98, 84),
  (120, 70, 52),
  (86, 100, 36),
  (92, 76, 100),
]

// A plate's own color, made lighter by up to 130.
pub fn plate(number: Size, lighter: u8 = 0) -> Color {
  (red, green, blue) = plate_tints[number]
  :rgb(red + lighter, green + lighter, blue + lighter)
}

// A plate's color, dark enough to write on in any period's.
pub fn shade(number: Size) -> Color {
  (red, green, blue) = plate_tints[number]
  :rgb(red - red / 4, green - green / 4, blue - blue / 4)
}

pub table period(of: Period) -> Color {
  :permian    => :rgb(255, 140, 90)
  :triassic   => :rgb(230, 150, 255)
  :jurassic   => :rgb(100, 220, 255)
  :cretaceous => :rgb(170, 245, 100)
  :paleogene  => :rgb(255, 220, 80)
}

// A darker shade, which can be read on bone.
pub table fossil(of: Period) -> Color {
  :permian    => :rgb(190, 60, 10)
  :triassic   => :rgb(130, 40, 170)
  :jurassic   => :rgb(0, 96, 160)
  :cretaceous => :rgb(40, 116, 10)
  :paleogene  => :rgb(140, 100, 0)
}

// Text that's beside the map.
pub fn ink(color: Color = bone, bold: Bool = false) -> Style {
  Style { color, background: night, bold }
}

pub fn blank(columns: Size, rows: Size) -> Frame {
  var frame = Frame.new((columns, rows))
  spaces = " ".repeat(columns)
  for row in 0..rows { frame.put(0, row, spaces, ink()) }
  frame
}
