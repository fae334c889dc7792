// Draws the map. A tile is two cells wide, which makes it about square.
import extra/tui { Frame, Style }
import ./bridges
import ./game { Game }
import ./grid { Direction, Point }
import ./palette
import ./pangaea { rift_of }
import ./periods { Period, Tick }

pub const width = 2 * grid.columns

pub const bridge_style = Style { color: palette.sand, background: palette.mud }
pub const island_style = Style { color: palette.palm, background: palette.sand }

const ground_textures: [Str; 7] = [". ", " .", "' ", " ,", "\" ", " .", ", "]

pub fn rift_letter(rift: Size) -> Char { Char(u8(Int('A') + rift)) }

pub fn put_tile(edit frame: Frame, tile: Point, text: Str, style: Style) {
  frame.put(2 * tile.x, tile.y, text, style)
}

// A number for each tile that has no visible pattern.
fn scatter(tile: Point) -> Int { (tile.x * 73 + tile.y * 151 + 19).pow(2).floor_mod(1009) }

pub fn draw(current: Game) -> Frame {
  var frame = Frame.new((width, grid.rows))
  draw_sea(edit frame, current.tick, tile => current.terrain.get(tile) is not none)
  for tile in grid.all_points() {
    match current.terrain.get(tile) {
      some(:plate(number, spot)) => draw_spot(edit frame, tile, current, number, spot)
      some(:bridge(sinks)) => draw_bridge(edit frame, tile, sinks, current.tick)
      some(:island(_)) => put_tile(edit frame, tile, "♣ ", island_style)
      none => {}
    }
  }

  draw_herd(edit frame, current)
  frame
}

// Fills the frame with water, which is shallower beside the land.
pub fn draw_sea(edit frame: Frame, beat: Int, is_land: fn(Point) -> Bool) {
  for tile in grid.all_points() {
    is_shallow = Direction.all.any(direction => is_land(tile.plus(direction.shift)))
    background = if is_shallow { palette.shallow_sea } else { palette.deep_sea }
    text = match (scatter(tile) + beat / 4) % 24 {
      0 => "~ "
      1 => " ~"
      else => "  "
    }

    put_tile(edit frame, tile, text, Style { color: palette.wave, background })
  }
}

// Draws a spot of a plate on the tile where it now is.
pub fn draw_spot(
  edit frame: Frame,
  tile: Point,
  current: Game,
  plate: Size,
  spot: Point,
  is_gray: Bool = false,
) {
  tint = if is_gray { palette.gray } else { palette.plate_tints[plate] }
  if current.record.bed_at(plate, spot) is some(bed) {
    style = Style { color: palette.fossil(bed.period), background: palette.bone, bold: true }
    put_tile(edit frame, tile, "{bed.period.mark} ", style)
  } else if current.earth.map.coast_at(spot) is some(coast) {
    style = Style { color: palette.bone, background: tint.vivid() }
    put_tile(edit frame, tile, "{rift_letter(rift_of(coast))} ", style)
  } else {
    style = Style { color: tint.washed_out(40), background: tint.color() }
    put_tile(edit frame, tile, ground_textures[scatter(spot) % ground_textures.size], style)
  }
}

fn draw_bridge(edit frame: Frame, tile: Point, sinks: Int, tick: Tick) {
  if bridges.is_awash(sinks, tick) {
    background = if (sinks - tick) % 2 == 0 { palette.mud } else { palette.wave }
    put_tile(edit frame, tile, "≈≈", Style { color: palette.foam, background })
  } else {
    put_tile(edit frame, tile, "░░", bridge_style)
  }
}

fn draw_herd(edit frame: Frame, current: Game) {
  period = current.period()
  for tile in current.herd.followers {
    background = match current.terrain.get(tile) {
      // A follower never hides a bed.
      some(:plate(plate, spot)) if current.record.bed_at(plate, spot) is not none => continue
      some(:plate(plate, _)) => palette.plate_tints[plate].color()
      some(:island(_)) => palette.palm
      else => palette.mud
    }

    style = Style { color: palette.period(period), background, bold: true }
    put_tile(edit frame, tile, reptile(current, "•"), style)
  }

  head = if current.herd.is_resting() { "z" } else { "@" }
  put_tile(edit frame, current.herd.leader, reptile(current, head), leader_style(period))
}

pub fn leader_style(period: Period) -> Style {
  Style { color: palette.night, background: palette.period(period), bold: true }
}

fn reptile(current: Game, head: Str) -> Text {
  body = current.period().mark
  if current.herd.faces_west { "{head}{body}" } else { "{body}{head}" }
}
