// The title page, which says how to play.
import extra/tui { Frame, Style }
import ./map_view
import ./palette
import ./panel
import ./periods { Period }
import ./portraits
import ./survey { Verdict }

const margin = 2

// Two rifts, with the beds that are on both sides of each.
data Lesson { first: List<Period>, second: List<Period>, verdict: Verdict, moral: Text }

const lessons: List<Lesson> = [
  Lesson { first: [:permian], second: [:permian], verdict: :tied, moral: "A tie" },
  Lesson {
    first: [:permian],
    second: [:permian, :permian],
    verdict: :rejoined,
    moral: "More beds",
  },
  Lesson { first: [:permian], second: [:triassic], verdict: :rejoined, moral: "Another period" },
]

pub fn draw(edit frame: Frame, seed: Int) {
  frame.put(margin, 0, "L E A V E   A   G O O D   F O S S I L", palette.ink(bold: true))
  frame.put(margin + 57, 0, "World {seed}".pad_start(18), palette.ink(palette.ash))
  for at, period in Period.all.first_items(4) {
    frame.put_frame(
      margin + at * (portraits.columns + 1),
      2,
      portraits.draw(period, faces_west: false),
    )
  }

  write(
    edit frame,
    8,
    "The supercontinent is breaking up. Lead your herd across it, and leave fossil",
  )
  write(edit frame, 9, "beds that will let a future geologist put the map back together.")

  coast = Style { color: palette.bone, background: palette.plate_tints[0].lighter(22) }
  herd = map_view.leader_style(:permian)
  explain(
    edit frame,
    11,
    "▲@",
    herd,
    "Your herd. It takes a new shape in each period, and so do its fossils.",
  )
  explain(
    edit frame,
    12,
    "A ",
    coast,
    "A coast of rift A. Leave beds of the same period on both of its coasts.",
  )
  explain(
    edit frame,
    13,
    "░░",
    map_view.bridge_style,
    "A land bridge. It narrows as its countdown runs out, so get off any ≈≈.",
  )
  explain(
    edit frame,
    14,
    "♣ ",
    map_view.island_style,
    "An island. Step on, and it will drift to the far shore.",
  )

  write(
    edit frame,
    16,
    "You score for each coast that's rejoined. The geologist sees only how many",
  )
  write(
    edit frame,
    17,
    "beds of each period it has, and never guesses, so make each rift different:",
  )
  for at, lesson in lessons { draw_lesson(edit frame, margin + 4 + 24 * at, 19, lesson) }
}

fn write(edit frame: Frame, row: Int, text: Str) { frame.put(margin, row, text, palette.ink()) }

fn explain(edit frame: Frame, row: Int, tile: Str, style: Style, meaning: Str) {
  frame.put(margin, row, tile, style)
  frame.append("  {meaning}", palette.ink(palette.sand))
}

fn draw_lesson(edit frame: Frame, column: Int, row: Int, lesson: Lesson) {
  (glyph, color) = panel.sign(lesson.verdict)
  frame.put(column, row, lesson.moral, palette.ink(color))
  for rift, beds in [lesson.first, lesson.second] {
    frame.put(column, row + 1 + rift, "{map_view.rift_letter(rift)} ", palette.ink())
    panel.draw_beds(edit frame, beds, 2 * rift)
    frame.append("│", palette.ink(palette.ash))
    panel.draw_beds(edit frame, beds, 2 * rift + 1)
    frame.append(" {glyph}", palette.ink(color, bold: true))
  }
}
