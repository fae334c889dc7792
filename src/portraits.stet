// Pictures of the herd's shape in each period, and of the geologist. A cell shows two pixels, one
// above the other.
import extra/tui { Color, Frame, Style }
import ./palette
import ./periods { Period }

pub const columns = 18
pub const rows = 5

// Each faces east. `#` is hide, `+` is bone, and `o` is an eye.
table pixels(period: Period) -> [Str; 10] {
  :permian    => [
    "......+.+.+.......",
    ".....+++++++......",
    "....+++++++++.....",
    "....+++++++++.....",
    "...++++++++++.###.",
    "...############o##",
    ".#################",
    "##..#########..##.",
    "#...##.....##.....",
    "....###....###....",
  ]
  :triassic   => [
    "..................",
    "..................",
    "............###...",
    ".....############.",
    "....##########o###",
    "...###############",
    "..###########.+.##",
    "....#########.+..#",
    ".....###.###..+...",
    ".....###.####.....",
  ]
  :jurassic   => [
    "..............###.",
    "..............#o##",
    ".............###..",
    ".............##...",
    "......####..###...",
    "....##########....",
    "..###########.....",
    "##..#########.....",
    "....##....##......",
    "....##....##......",
  ]
  :cretaceous => [
    "..........++......",
    ".........++++...+.",
    "....####.++++..+..",
    "..#######+++###...",
    ".########+++#o##.+",
    "##########++######",
    "#..#########.#####",
    "...#########...##.",
    "...##....##.......",
    "...###...###......",
  ]
  :paleogene  => [
    "..................",
    ".....+++++........",
    "...++#+++#++......",
    "..+++++#+++++..##.",
    ".++#+++++++#++##o#",
    ".++++#+++#++++####",
    ".+++++++++++++##..",
    "###############...",
    "..###.....###.....",
    "..###.....###.....",
  ]
}

const geologist: [Str; 10] = [
  "..................",
  "++++++++++++.####.",
  "+..........+##.+.#",
  "+..#....#..+...+..",
  "+..........+...+..",
  "+..######..+...+..",
  "+..........+...+..",
  "++++++++++++...+..",
  "....++++..........",
  "..++++++++........",
]

pub fn draw(period: Period, faces_west: Bool) -> Frame {
  paint(pixels(period), palette.period(period), faces_west)
}

pub fn draw_geologist() -> Frame { paint(geologist, palette.foam, faces_west: false) }

fn paint(picture: [Str], hide: Color, faces_west: Bool) -> Frame {
  var frame = Frame.new((columns, rows))
  for row in 0..rows {
    for column in 0..columns {
      at = if faces_west { columns - 1 - column } else { column }
      upper = color_of(picture[2 * row].bytes[at], hide)
      lower = color_of(picture[2 * row + 1].bytes[at], hide)

      // The glyphs alone give the outline, for a terminal without color.
      (glyph, style) = match (upper, lower) {
        (none, none) => (" ", palette.ink())
        (some(color), none) => ("▀", palette.ink(color))
        (none, some(color)) => ("▄", palette.ink(color))
        (some(color), some(below)) if below == color => ("█", palette.ink(color))
        (some(color), some(below)) => ("▀", Style { color, background: below })
      }

      frame.put(column, row, glyph, style)
    }
  }

  frame
}

fn color_of(pixel: u8, hide: Color) -> Color? {
  match pixel {
    '#' => hide
    '+' => palette.bone
    else => none
  }
}

test "no two periods look alike, even without color" {
  one = each(Period.all)
  other = each(Period.all)
  if one == other { return }

  expect one.mark != other.mark and one.creature != other.creature
  faces_west = each(false, true)
  first = draw(one, faces_west).text().lines().map(line => line.pad_end(columns).char_list())
  second = draw(other, faces_west).text().lines().map(line => line.pad_end(columns).char_list())
  var unlike = 0
  for row in 0..rows {
    for column in 0..columns {
      if first[row][column] != second[row][column] { unlike += 1 }
    }
  }

  expect unlike > columns * rows / 3
}
