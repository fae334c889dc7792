import colors { ColorSupport }
import ./bot
import ./periods

// The two cells that show a tile.
pub fn text_at(lines: [Str], tile: Point) -> Text {
  cells = (lines.get(tile.y) else "").pad_end(width).char_list()
  "{cells[2 * tile.x]}{cells[2 * tile.x + 1]}"
}

// The tiles of a drawn map that show a bed, and the period that each shows.
pub fn beds_shown(frame: Frame) -> Map<Point, Period> {
  text = frame.text()
  lines = text.lines()
  var shown = Map<Point, Period>()
  for tile in grid.all_points() {
    cells = text_at(lines, tile)
    for period in Period.all {
      if cells.strip_suffix(" ") == period.mark { shown[tile] = period }
    }
  }

  shown
}

test "all through a game, the map shows each bed where its plate has taken it, and nowhere else" {
  var current = Game.new(14)
  for action in bot.play(14).actions {
    current.act(action)
    var expected = Map<Point, Period>()
    for bed in current.record.beds {
      tile = bed.spot.plus(current.earth.motion.shift(bed.plate, current.tick))
      if tile != current.herd.leader { expected[tile] = bed.period }
    }

    expect beds_shown(draw(current)) == expected
  }

  drifted = current.record.beds.filter(
    bed => current.earth.motion.shift(bed.plate, current.tick) != grid.no_shift
  )
  expect Set.of(drifted.map(bed => bed.period)).size >= 3
}

test "a coast's letters drift with its plate" {
  var current = Game.new(1)
  if each(false, true) { current.wait_to_the_end() }
  text = draw(current).text()
  for number, letter in "ABCDEFGHIJ".char_list() {
    for coast in current.earth.map.rifts[number].coasts {
      for spot in coast.spots {
        tile = spot.plus(current.earth.motion.shift(coast.plate, current.tick))
        expect text_at(text.lines(), tile) == "{letter} "
      }
    }
  }
}

test "the map shows sea, bridges and islands where they are, and warns of a strip that's about to sink" {
  var current = Game.new(1)
  gone = current.earth.bridges[6].gone_at()
  for _ in 0..gone - each(15, 14, 1, 0) { current.act(:wait) }

  text = draw(current).text()
  lines = text.lines()
  for tile in grid.all_points().filter(tile => tile != current.herd.leader) {
    shown = text_at(lines, tile)
    match current.terrain.get(tile) {
      none => expect shown == "  " or shown.trim() == "~"
      some(:bridge(sinks)) => expect shown == if sinks - current.tick <= 14 { "≈≈" } else { "░░" }
      some(:island(_)) => expect shown == "♣ "
      some(:plate(_, _)) => expect not shown.is_blank() and not shown.contains("~")
    }
  }
}

// The background of each tile of a drawn map, on a terminal with these colors.
pub fn backgrounds(frame: Frame, support: ColorSupport) -> Map<Point, tui.Color> {
  cells = palette.as_shown(frame, support).runs().map(row => {
    row.flat_map(run => List.filled(run.text.char_count(), run.style.background))
  })

  Map.of(grid.all_points(), tile => (tile, cells[tile.y][2 * tile.x]))
}

test "in 256 colors, the sea is blue, and each continent has a color of its own that isn't gray" {
  var current = Game.new(14)
  for _ in 0..200 { current.act(:wait) }

  var sea = Set<tui.Color>(), land = Set<tui.Color>(), inland = Set<(Size, tui.Color)>()
  for tile, color in backgrounds(draw(current), :ansi256) {
    match current.terrain.get(tile) {
      none => _ = sea.add(color)
      some(:plate(plate, spot)) if tile != current.herd.leader => {
        _ = land.add(color)
        if current.earth.map.coast_at(spot) is none { _ = inland.add((plate, color)) }
      }
      else => {}
    }
  }

  expect not land.has_any(sea)
  expect sea.size == 2 and sea.all(color => palette.is_blue(color))
  expect not land.any(color => palette.is_gray(color))
  expect inland.size == 6 and Set.of(inland.map(((_, color)) => color)).size == 6
}
