// The panel beside the map: the herd's portrait, and a ledger with a line for each rift.
import extra/tui { Color, Frame, Style }
import ./game { Game }
import ./geologist { Counts }
import ./grid
import ./map_view
import ./palette
import ./pangaea { rift_of }
import ./periods { Period }
import ./portraits
import ./survey { Survey, Verdict }

pub const width = 19

pub const ledger_row = 9
const marks_per_coast = 5

// A bridge's countdown turns red when it has this many million years left.
const urgent_years = 20

pub table sign(verdict: Verdict) -> (Str, Color) {
  :rejoined  => ("✓", palette.good)
  :misjoined => ("✗", palette.bad)
  :tied      => ("=", palette.doubtful)
  :unmatched => (" ", palette.ash)
}

pub fn draw(current: Game) -> Frame {
  var frame = palette.blank(width, grid.rows)
  period = current.period()
  frame.put_frame(0, 0, portraits.draw(period, current.herd.faces_west))
  frame.put(
    0,
    5,
    "{period.mark} {period.creature}s",
    palette.ink(palette.period(period), bold: true),
  )
  left = "{years_until(current, periods.end_of(period))} My"
  frame.put(0, 6, period.title.pad_end(width - left.size) + left, palette.ink())
  talent_color = if current.talent() is :used { palette.ash } else { palette.period(period) }
  frame.put(0, 7, talent_text(current), palette.ink(talent_color))

  findings = current.survey()
  frame.put(0, ledger_row - 1, "rift  beds   bridge", palette.ink(palette.ash))
  for rift in 0..current.earth.map.rifts.size {
    is_underfoot = current.coast_underfoot() is some(coast) and rift_of(coast) == rift
    draw_rift(edit frame, current, findings, rift, is_underfoot)
    (glyph, color) = sign(findings.rift_verdict(rift))
    frame.append(" {glyph}", palette.ink(color, bold: true))
    draw_countdown(edit frame, ledger_row + rift, current, rift)
  }

  if current.coast_underfoot() is some(coast) {
    frame.put(
      0,
      grid.rows - 1,
      prospect(findings, coast),
      palette.ink(sign(findings.verdict(coast)).1),
    )
  }

  frame
}

fn talent_text(current: Game) -> Text {
  match current.talent() {
    :unused => "t {current.period().talent}"
    :free_steps(left) => "free steps: {left}"
    :ready_to_wade => "ready to wade"
    :used => "talent used"
  }
}

// In millions, rounded up, so that 0 means that the time has come.
fn years_until(current: Game, tick: Int) -> Int {
  (tick - current.tick).ceil_div(periods.ticks_per_million_years)
}

// A rift's letter, and the beds on each side on the color of that side's plate.
pub fn draw_rift(edit frame: Frame, current: Game, findings: Survey, rift: Size, is_marked: Bool) {
  letter = if is_marked {
    Style { color: palette.night, background: palette.bone }
  } else {
    palette.ink()
  }

  frame.put(0, ledger_row + rift, "{map_view.rift_letter(rift)}", letter)
  frame.append(if is_marked { "▸" } else { " " }, palette.ink())
  [near, far] = pangaea.coasts_of(rift)
  draw_beds(edit frame, listed(findings.counts[near]), current.earth.map.coast(near).plate)
  frame.append("│", palette.ink(palette.ash))
  draw_beds(edit frame, listed(findings.counts[far]), current.earth.map.coast(far).plate)
}

fn listed(counts: Counts) -> List<Period> {
  claim every period: Period { result.count(bed => bed == period) == counts[Int(period)] }

  var beds = List<Period>()
  for period in Period.all { beds.grow_by(counts[Int(period)], period) }
  beds
}

pub fn draw_beds(edit frame: Frame, beds: [Period], plate: Size) {
  background = palette.plate_tints[plate].darker()
  shown = columns(beds)
  for at in 0..marks_per_coast {
    if shown.get(at) is some(Column { glyph, period }) {
      frame.append(glyph, Style { color: palette.period(period), background, bold: true })
    } else {
      frame.append(" ", Style { background })
    }
  }
}

// A column takes its period's color.
data Column { glyph: Text, period: Period }

// Each of a coast's beds has a column if they all fit, and otherwise each period has one.
fn columns(beds: [Period]) -> List<Column> {
  claim every period: Period {
    read_off(result, period) == min(beds.count(bed => bed == period), 10)
  }

  if beds.size <= marks_per_coast {
    return beds.map(period => Column { glyph: period.mark, period })
  }

  Period.all.map(period => Column { glyph: count_glyph(beds.count(bed => bed == period)), period })
}

fn count_glyph(count: Size) -> Text {
  claim result == numerals[min(count, 10)]

  match count {
    0 => "·"
    1..=9 => "{count}"
    else => "+"
  }
}

fn draw_countdown(edit frame: Frame, row: Int, current: Game, rift: Size) {
  bridge = current.earth.bridges[rift]
  years = years_until(current, bridge.gone_at())
  if years <= 0 and current.earth.islands.any(island => island.rift == rift) {
    return frame.put(width - 2, row, "♣ ", map_view.island_style)
  }

  (text, color) = if years <= 0 {
    ("~~", palette.wave)
  } else if years <= urgent_years {
    ("{years}", palette.bad)
  } else if current.tick >= bridge.opens {
    ("{years}", palette.sand)
  } else {
    ("{years}", palette.ash)
  }

  frame.put(width - 3, row, text.pad_start(3), palette.ink(color))
}

// What would become of this coast if the geologist came now.
fn prospect(findings: Survey, coast: Size) -> Text {
  name = map_view.rift_letter(rift_of(coast))
  if findings.partners[coast] is some(partner) and rift_of(partner) != rift_of(coast) {
    return "{name} is taken for {map_view.rift_letter(rift_of(partner))}!"
  }

  match findings.verdict(coast) {
    :rejoined => "{name} would be rejoined"
    :tied => "{name} is in a tie"
    else => "{name} has no match yet"
  }
}

// The terms that the claims use.

// A player reads each of these as its position, so a + is read as ten.
const numerals: [Str; 11] = ["·", "1", "2", "3", "4", "5", "6", "7", "8", "9", "+"]

// How many beds of a period a player reads off a coast's columns, without needing their colors.
spec fn read_off(shown: [Column], period: Period) -> Int {
  if shown.get(Int(period)) is some(own) and numerals.find(own.glyph) is some(count) {
    return count
  }

  shown.count(column => column.glyph == period.mark)
}

// The ledger never hides what has to be matched on the far side.
pub proof fn counts_can_be_read(counts: Counts, period: Period) {
  claim read_off(columns(listed(counts)), period) == min(counts[Int(period)], 10)
}
