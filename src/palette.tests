import colors { ColorSupport }
import ./bot
import ./ending { Ending }
import ./ending_view
import ./game { Game }
import ./map_view
import ./panel
import ./grid

// What a terminal with these colors makes of a frame.
pub fn as_shown(frame: Frame, support: ColorSupport) -> Frame {
  var display = tui.Display.new(tui.Modes { palette: support })
  var terminal = tui.Pane.new(80, 24, 0)
  _ = terminal.push(display.draw(frame).bytes)
  terminal.frame(0)
}

// Of xterm's 256 colors, 16 to 231 are a cube and the rest are grays. Terminals differ on 0 to 15.
fn channels(color: Color) -> [Int; 3] {
  levels: [Int; 6] = [0, 95, 135, 175, 215, 255]
  match color {
    :rgb(red, green, blue) => [Int(red), Int(green), Int(blue)]
    :numbered(number) if number >= 232 => [8 + 10 * (Int(number) - 232); 3]
    :numbered(number) if number >= 16 => {
      at = Int(number) - 16
      [levels[at / 36], levels[at / 6 % 6], levels[at % 6]]
    }
    else => panic("that color depends on the terminal")
  }
}

pub fn is_gray(color: Color) -> Bool {
  [red, green, blue] = channels(color)
  (red - green).abs() < 16 and (green - blue).abs() < 16
}

pub fn is_blue(color: Color) -> Bool {
  [red, green, blue] = channels(color)
  blue >= max(red, green) + 32
}

test "all through a game and its ending, no continent has a background that the sea ever has" {
  set_time_limit(120s)
  support = each(ColorSupport.true_color, ColorSupport.ansi256, ColorSupport.ansi16)
  var current = Game.new(14), sea = Set<Color>(), land = Set<Color>()
  for action in bot.play(14).actions {
    current.act(action)
    for tile, color in map_view.backgrounds(map_view.draw(current), support) {
      if current.terrain.get(tile) is none { _ = sea.add(color) }
      if current.terrain.get(tile) is some(:plate(_, _)) { _ = land.add(color) }
    }
  }

  var scene = Ending.new(current)
  while not scene.is_done() {
    scene.advance()
    var tiles = Set<grid.Point>()
    for plate, shift in scene.shifts() {
      tiles.extend(current.earth.map.plates[plate].spots.map(spot => spot.plus(shift)))
    }

    for tile, color in map_view.backgrounds(ending_view.draw_map(current, scene), support) {
      _ = if tiles.has(tile) { land.add(color) } else { sea.add(color) }
    }
  }

  expect not land.has_any(sea)
}

fn luminance(color: Color) -> F64 {
  light = channels(color).map(level => colors.srgb_to_linear(F64(level) / 255.0))
  0.2126 * light[0] + 0.7152 * light[1] + 0.0722 * light[2]
}

// The contrast ratio of the web's accessibility guidelines, which runs from 1 to 21.
fn contrast(style: Style) -> F64 {
  (one, other) = (luminance(style.color) + 0.05, luminance(style.background) + 0.05)
  max(one, other) / min(one, other)
}

test "each continent's letters, and each period's mark on its ground and in the ledger, stand out" {
  support = each(ColorSupport.true_color, ColorSupport.ansi256, ColorSupport.ansi16)
  current = Game.new(14)
  var frame = Frame.new((80, 24))
  for number in 0..20 {
    coast = current.earth.map.coast(number)
    for x in 0..2 {
      tile = grid.Point { x, y: number }
      map_view.draw_spot(edit frame, tile, current, coast.plate, coast.spots[0], is_gray: x == 1)
    }

    panel.draw_beds(edit frame, Period.all, coast.plate)
    for of in Period.all {
      background = plate_tints[coast.plate].color()
      frame.append(of.mark, Style { color: period(of), background, bold: true })
    }
  }

  runs = as_shown(frame, support).runs().flat_map(row => row)
  expect runs.size == 20 * 12
  for run in runs {
    expect run.style.color != run.style.background

    // A mark is bold, so it needs less than a letter does. The faintest is a Sailback on ochre.
    if support is not :ansi16 {
      expect contrast(run.style) >= if run.style.bold { 2.39 } else { 3.0 }
    }
  }
}
