import colors { ColorSupport }

// What a terminal with these colors makes of a frame.
pub fn as_shown(frame: Frame, support: ColorSupport) -> Frame {
  var display = tui.Display.new(tui.Modes { palette: support })
  var terminal = tui.Pane.new(80, 24, 0)
  _ = terminal.push(display.draw(frame).bytes)
  terminal.frame(0)
}

// Of xterm's 256 colors, 16 to 231 are a cube and the rest are grays. Terminals differ on 0 to 15.
fn channels(color: Color) -> [Int; 3] {
  levels: [Int; 6] = [0, 95, 135, 175, 215, 255]
  match color {
    :rgb(red, green, blue) => [Int(red), Int(green), Int(blue)]
    :numbered(number) if number >= 232 => [8 + 10 * (Int(number) - 232); 3]
    :numbered(number) if number >= 16 => {
      at = Int(number) - 16
      [levels[at / 36], levels[at / 6 % 6], levels[at % 6]]
    }
    else => panic("that color depends on the terminal")
  }
}

pub fn is_gray(color: Color) -> Bool {
  [red, green, blue] = channels(color)
  (red - green).abs() < 16 and (green - blue).abs() < 16
}

pub fn is_blue(color: Color) -> Bool {
  [red, green, blue] = channels(color)
  blue >= max(red, green) + 32
}
