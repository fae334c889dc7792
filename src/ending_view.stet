// Draws the geologist's map, ledger and remarks.
import extra/tui { Frame, Style }
import ./ending { Ending }
import ./game { Game }
import ./grid { Layer, Point }
import ./map_view { rift_letter }
import ./palette
import ./panel
import ./pangaea { rift_of }
import ./portraits
import ./survey { Verdict }

// A plate is gray until one of its coasts is joined. Land that a wrong join piles up is marked red.
pub fn draw_map(finished: Game, scene: Ending) -> Frame {
  map = finished.earth.map
  var land = Layer.new<(Size, Point)>(), clashes = List<Point>()
  for plate, shift in scene.shifts() {
    for spot in map.plates[plate].spots {
      tile = spot.plus(shift)
      if land.get(tile) is not none { clashes.push(tile) }
      if tile.is_on_map() { land.put(tile, (plate, spot)) }
    }
  }

  joined = joined_coasts(scene).map(coast => map.coast(coast).plate)
  var frame = Frame.new((map_view.width, grid.rows))
  map_view.draw_sea(edit frame, 0, tile => land.get(tile) is not none)
  for tile in grid.all_points() {
    if land.get(tile) is some((plate, spot)) {
      map_view.draw_spot(edit frame, tile, finished, plate, spot, is_gray: not joined.has(plate))
    }
  }

  for tile in clashes {
    map_view.put_tile(edit frame, tile, "><", Style {
      color: palette.night,
      background: palette.bad,
    })
  }

  frame
}

fn joined_coasts(scene: Ending) -> List<Size> {
  scene.shown().flat_map(join => [join.coasts.0, join.coasts.1])
}

pub fn draw_panel(finished: Game, scene: Ending) -> Frame {
  var frame = palette.blank(panel.width, grid.rows)
  frame.put_frame(0, 0, portraits.draw_geologist())
  frame.put(0, 5, "The geologist", palette.ink(palette.foam, bold: true))

  joined = joined_coasts(scene)
  score = score_so_far(scene)
  frame.put(0, 6, "Score {score} of {scene.findings.counts.size}", palette.ink(bold: true))
  frame.put(0, 7, "Talents used: {finished.talents_used()}", palette.ink(palette.ash))
  frame.put(0, panel.ledger_row - 1, "rift  beds", palette.ink(palette.ash))
  for rift in 0..finished.earth.map.rifts.size {
    is_marked = not scene.is_done() and joined.last_items(2).any(coast => rift_of(coast) == rift)
    panel.draw_rift(edit frame, finished, scene.findings, rift, is_marked)
    if scene.is_done() or joined.any(coast => rift_of(coast) == rift) {
      verdict = scene.findings.rift_verdict(rift)
      (glyph, color) = panel.sign(verdict)
      frame.append(" {glyph}{note(verdict)}", palette.ink(color, bold: true))
    }
  }

  frame
}

fn score_so_far(scene: Ending) -> Int {
  claim if scene.is_done() { result == scene.findings.score() }

  // Only a coast that has been joined to the other side of its own rift counts.
  claim if not scene.is_done() {
    result == joined_coasts(scene).count(coast => {
      scene.findings.partners.get(coast) is some(some(partner)) and partner / 2 == coast / 2
    })
  }

  if scene.is_done() { return scene.findings.score() }
  joined = joined_coasts(scene)
  joined.count(coast => scene.findings.verdict(coast) is :rejoined)
}

table note(verdict: Verdict) -> Str {
  :rejoined  => " +2"
  :misjoined => ""
  :tied      => " tie"
  :unmatched => ""
}

pub fn headline(scene: Ending) -> Text {
  if not scene.is_done() { return "Today. A geologist counts the beds on every coast." }
  match scene.findings.score() {
    0 => "“It seems that the continents have never moved.”"
    1..=6 => "“A curious coincidence. I shall put it in a footnote.”"
    7..=12 => "“A bold theory, though it has some holes in it.”"
    13..=19 => "“The textbooks will have to be rewritten.”"
    else => "“It was all one land! I shall call it Pangaea.”"
  }
}

pub fn caption(finished: Game, scene: Ending) -> Text {
  if scene.is_done() { return summary(scene) }
  join = scene.shown().last()
    else return "The herd is long gone, but its fossils are where it left them."
  (one, other) = join.coasts
  beds = join.shared_beds.with_noun("matching bed", "matching beds")
  remark = if scene.findings.verdict(one) is :rejoined { "Right!" } else { "Wrong!" }
  "{coast_name(finished, one)} is joined to {coast_name(finished, other)} by {beds}. {remark}"
}

fn coast_name(finished: Game, coast: Size) -> Text {
  map = finished.earth.map
  "{map.plates[map.coast(coast).plate].name}'s coast {rift_letter(rift_of(coast))}"
}

fn summary(scene: Ending) -> Text {
  verdicts = List.filled_by(scene.findings.counts.size, coast => scene.findings.verdict(coast))
  var parts: List<Text> = ["{scene.findings.score()} of {verdicts.size} coasts rejoined"]
  for verdict, words in Map.of_pairs([
    (Verdict.misjoined, "joined wrongly"),
    (Verdict.tied, "left in a tie"),
    (Verdict.unmatched, "with no match"),
  ]) {
    count = verdicts.count(other => other == verdict)
    if count > 0 { parts.push("{count} {words}") }
  }

  parts.join(", ") + "."
}
