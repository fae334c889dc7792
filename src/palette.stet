// The game's colors. Everything that matters has a glyph too, so it can be played without them.
//
// A terminal with 256 colors shows the nearest one, which for most dark shades is a gray. So the
// sea and the plates need strong hues.
import extra/tui { Color, Frame, Style }
import ./periods { Period }

pub const night = Color.rgb(14, 16, 22)
pub const deep_sea = Color.rgb(8, 28, 84)
pub const shallow_sea = Color.rgb(16, 46, 122)
pub const wave = Color.rgb(56, 104, 156)
pub const foam = Color.rgb(170, 220, 250)
pub const mud = Color.rgb(84, 64, 50)
pub const sand = Color.rgb(196, 168, 116)
pub const palm = Color.rgb(24, 104, 40)
pub const bone = Color.rgb(238, 230, 206)
pub const ash = Color.rgb(134, 140, 152)
pub const good = Color.rgb(120, 220, 130)
pub const doubtful = Color.rgb(250, 206, 90)
pub const bad = Color.rgb(250, 110, 100)

// The color of a plate's ground, which comes in several shades.
pub type Tint { red: u8, green: u8, blue: u8 }

pub const gray = Tint { red: 72, green: 76, blue: 84 }

pub const plate_tints: [Tint; 6] = [
  Tint { red: 36, green: 96, blue: 32 },
  Tint { red: 128, green: 88, blue: 28 },
  Tint { red: 36, green: 96, blue: 84 },
  Tint { red: 128, green: 46, blue: 42 },
  Tint { red: 86, green: 96, blue: 34 },
  Tint { red: 96, green: 44, blue: 104 },
]

pub fn Tint.color(self) -> Color { :rgb(@red, @green, @blue) }

// For the specks on the ground. It adds white, which weakens the hue.
pub fn Tint.washed_out(self, by: u8) -> Color { :rgb(@red + by, @green + by, @blue + by) }

// For coasts. Unlike `washed_out`, this keeps the hue as strong as it was.
pub fn Tint.vivid(self) -> Color {
  :rgb(@red + @red / 4, @green + @green / 4, @blue + @blue / 4)
}

// Dark enough to write on in any period's color.
pub fn Tint.darker(self) -> Color {
  :rgb(@red - @red / 4, @green - @green / 4, @blue - @blue / 4)
}

pub table period(of: Period) -> Color {
  :permian    => :rgb(255, 140, 90)
  :triassic   => :rgb(230, 150, 255)
  :jurassic   => :rgb(100, 220, 255)
  :cretaceous => :rgb(170, 245, 100)
  :paleogene  => :rgb(255, 220, 80)
}

// A darker shade, which can be read on bone.
pub table fossil(of: Period) -> Color {
  :permian    => :rgb(190, 60, 10)
  :triassic   => :rgb(130, 40, 170)
  :jurassic   => :rgb(0, 96, 160)
  :cretaceous => :rgb(40, 116, 10)
  :paleogene  => :rgb(140, 100, 0)
}

// Text that's beside the map.
pub fn ink(color: Color = bone, bold: Bool = false) -> Style {
  Style { color, background: night, bold }
}

pub fn blank(columns: Size, rows: Size) -> Frame {
  var frame = Frame.new((columns, rows))
  spaces = " ".repeat(columns)
  for row in 0..rows { frame.put(0, row, spaces, ink()) }
  frame
}
