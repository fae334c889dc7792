// The two pages that say how to play. The first is the title page too.
import extra/tui { Frame, Style }
import ./app { HelpPage }
import ./map_view
import ./palette
import ./panel
import ./periods { Period }
import ./portraits
import ./survey { Verdict }

const margin = 2

// Two rifts, with the beds that are on both sides of each.
data Lesson { first: List<Period>, second: List<Period>, verdict: Verdict, moral: Text }

const lessons: List<Lesson> = [
  Lesson { first: [:permian], second: [:permian], verdict: :tied, moral: "A tie" },
  Lesson {
    first: [:permian],
    second: [:permian, :permian],
    verdict: :rejoined,
    moral: "More beds",
  },
  Lesson { first: [:permian], second: [:triassic], verdict: :rejoined, moral: "Another period" },
]

// The plates on either side of a lesson's two rifts, which give each coast a color of its own.
const lesson_plates: [(Size, Size); 2] = [(0, 1), (2, 3)]

table talent_lines(period: Period) -> [Str; 2] {
  :permian    => ["Their next ten steps take no time.", "The clock still runs by itself."]
  :triassic   => [
    "They leave a bed under the leader, and one under each",
    "follower on a continent's free tile, for one rest.",
  ]
  :jurassic   => [
    "Their next step into the sea goes straight on to dry",
    "ground, if at most six tiles of sea lie between.",
  ]
  :cretaceous => [
    "They go at once to your first bed, wherever it has",
    "drifted, and rest for five million years.",
  ]
  :paleogene  => [
    "From a coast, they go to the nearest tile of that",
    "rift's other coast, and rest for five million years.",
  ]
}

pub fn draw(edit frame: Frame, seed: Int, page: HelpPage) {
  frame.put(margin, 0, "L E A V E   A   G O O D   F O S S I L", palette.ink(bold: true))
  frame.put(margin + 57, 0, "World {seed}".pad_start(18), palette.ink(palette.ash))
  match page {
    :basics => draw_basics(edit frame)
    :further_rules => {
      draw_talents(edit frame)
      draw_crowded_coast(edit frame)
      draw_rewind(edit frame)
    }
  }
}

fn draw_basics(edit frame: Frame) {
  for at, period in Period.all.first_items(4) {
    frame.put_frame(
      margin + at * (portraits.columns + 1),
      2,
      portraits.draw(period, faces_west: false),
    )
  }

  write(
    edit frame,
    8,
    "The supercontinent is breaking up. Lead your herd across it, and leave fossil",
  )
  write(edit frame, 9, "beds that will let a future geologist put the map back together.")

  coast = Style { color: palette.bone, background: palette.plate_tints[0].vivid() }
  herd = map_view.leader_style(:permian)
  explain(
    edit frame,
    11,
    "▲@",
    herd,
    "Your herd. It takes a new shape in each period, and so do its fossils.",
  )
  explain(
    edit frame,
    12,
    "A ",
    coast,
    "A coast of rift A. Leave beds of the same period on both of its coasts.",
  )
  explain(
    edit frame,
    13,
    "░░",
    map_view.bridge_style,
    "A land bridge. It narrows as its countdown runs out, so get off any ≈≈.",
  )
  explain(
    edit frame,
    14,
    "♣ ",
    map_view.island_style,
    "An island. Step on, and it will drift to the far shore.",
  )

  write(
    edit frame,
    16,
    "You score for each coast that's rejoined. The geologist sees only how many",
  )
  write(
    edit frame,
    17,
    "beds of each period it has, and never guesses, so make each rift different:",
  )
  for at, lesson in lessons { draw_lesson(edit frame, margin + 4 + 24 * at, 19, lesson) }
}

fn draw_talents(edit frame: Frame) {
  write(edit frame, 2, "Press t to use your shape's talent, once in each period. What's left of it")
  write(edit frame, 3, "is lost when the period ends. A talent that's refused isn't used up.")
  write(edit frame, 4, "If a rest runs into the next period, t only finishes the rest.")
  for at, period in Period.all {
    row = 5 + 2 * at
    name = "{period.mark} {period.creature}s {period.talent}"
    frame.put(margin, row, name, palette.ink(palette.period(period), bold: true))
    for below, line in talent_lines(period) {
      frame.put(margin + 22, row + below, line, palette.ink(palette.sand))
    }
  }
}

fn draw_crowded_coast(edit frame: Frame) {
  write(
    edit frame,
    16,
    "If a coast has more than five beds, the ledger counts each period's, oldest",
  )
  write(edit frame, 17, "first: · for none, a digit for one to nine, and + for ten or more.")

  frame.put(margin + 4, 18, "A ", palette.ink())
  panel.draw_beds(edit frame, List.filled(4, Period.permian) + List.filled(2, Period.jurassic), 0)
  frame.append("  Four Permian beds, and two Jurassic ones.", palette.ink(palette.sand))
}

fn draw_rewind(edit frame: Frame) {
  write(edit frame, 20, "Press u to turn the clock back five million years, three times in a game.")
  write(
    edit frame,
    21,
    "If the herd was then struggling ashore, u goes on back to before the sinking.",
  )
  write(
    edit frame,
    22,
    "The herd goes back too. Beds stay. Of a talent, only what was used stays used.",
  )
}

fn write(edit frame: Frame, row: Int, text: Str) { frame.put(margin, row, text, palette.ink()) }

fn explain(edit frame: Frame, row: Int, tile: Str, style: Style, meaning: Str) {
  frame.put(margin, row, tile, style)
  frame.append("  {meaning}", palette.ink(palette.sand))
}

fn draw_lesson(edit frame: Frame, column: Int, row: Int, lesson: Lesson) {
  (glyph, color) = panel.sign(lesson.verdict)
  frame.put(column, row, lesson.moral, palette.ink(color))
  for rift, beds in [lesson.first, lesson.second] {
    (near_plate, far_plate) = lesson_plates[rift]
    frame.put(column, row + 1 + rift, "{map_view.rift_letter(rift)} ", palette.ink())
    panel.draw_beds(edit frame, beds, near_plate)
    frame.append("│", palette.ink(palette.ash))
    panel.draw_beds(edit frame, beds, far_plate)
    frame.append(" {glyph}", palette.ink(color, bold: true))
  }
}
