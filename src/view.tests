// What the screens show, and where.
import ./periods { Period }
import ./players { Player, wait }
import ./portraits
import ./screens { headline, keys_line, ledger_line, panel_line }

// The screen, for a test that has no keys to press.
pub fn screen_text(state: App) -> Text { draw(state).text() }

test "a larger terminal shows the same screen in its middle" {
  var small = Player.new(seed: 14), large = Player.new(seed: 14)
  large.session.resize((100, 30))
  expect small.press("p").contains("Paused") and large.press("p").contains("Paused")

  var expected = palette.blank(100, 30)
  expected.put_frame(10, 3, small.frame())
  expect large.frame().runs() == expected.runs()
}

test "the bar above the map fills up as time passes" {
  (ticks, filled) = each((0, 1), (200, 22), (551, 59))
  var player = Player.new(seed: 14)
  expect headline(player.press(wait(ticks))) == "█".repeat(filled) + "─".repeat(60 - filled)
}

test "the row of keys names t and u, and still fits" {
  var player = Player.new()
  expect keys_line(player.look())
    == "arrows walk  space leave a bed  t talent  u back (3)  . wait  ? help  p pause"
}

test "the help's second page explains the five talents, a crowded coast and u" {
  var player = Player.new()
  shown = player.press("?\t")
  for words in [
    "Sailbacks bask",
    "Tuskers dig",
    "Longnecks wade",
    "Hornfaces go home",
    "Domeshells float",
    "4·2··  Four Permian beds, and two Jurassic ones.",
    "Press u to turn the clock back five million years, three times in a game.",
    "u goes on back to before the sinking.",
    "only what was used stays used.",
    "If a rest runs into the next period, t only finishes the rest.",
  ] {
    expect shown.contains(words)
  }
}

// The herd.

test "the herd rests to leave a bed, which then shows on the map" {
  var player = Player.new()
  expect player.press(" ").contains("▲z")
  player.idle(3s)
  expect player.look().contains("▲@")
  expect player.press("wwww").contains("▲ ")
}

test "the herd has each period's own shape, on the map and in its portrait, from first tick to last" {
  (period, first, last, mark, name) = each(
    (Period.permian, 2, 93, "▲", "Sailbacks"),
    (Period.triassic, 94, 195, "▼", "Tuskers"),
    (Period.jurassic, 196, 307, "Γ", "Longnecks"),
    (Period.cretaceous, 308, 465, "Ψ", "Hornfaces"),
    (Period.paleogene, 466, 551, "●", "Domeshells"),
  )

  // The last two ticks are steps, which bring two followers into sight.
  var player = Player.new()
  for _ in 2..each(first, last) { player.state.act(:wait) }
  faces_west = each(false, true)
  shown = player.press(if faces_west { "aa" } else { "dd" })
  expect shown.contains(if faces_west { "@{mark}•{mark}•{mark}" } else { "{mark}•{mark}•{mark}@" })
  expect shown.contains("{mark} {name}")

  for row, line in portraits.draw(period, faces_west).text().lines() {
    expect panel_line(shown, row) == line.pad_end(panel.width)
  }
}

// The ledger.

test "a bridge's countdown is ash, then sand once its rift opens, and red from 20" {
  (ticks, years, color) =
    each((0, "122", palette.ash), (202, "21", palette.sand), (203, "20", palette.bad))

  var player = Player.new(seed: 14)
  _ = player.press(wait(ticks))
  rift_a = player.frame().runs()[screens.panel_row + panel.ledger_row]
  countdown = rift_a.last() else panic("the line is empty")
  expect countdown.text.trim() == years and countdown.style.color == color
}

// In world 14, these leave five Permian beds on the second coast of rift I.
const five_beds = "dddd d d d d "

test "a sixth bed turns a coast's marks into counts" {
  var player = Player.new(seed: 14)
  expect ledger_line(player.press(five_beds), 'I').contains("│▲▲▲▲▲ ")
  expect ledger_line(player.press("dw "), 'I').contains("│6···· ")
}

test "a crowded coast shows each period's count, in play and in the geologist's ledger" {
  var player = Player.new(seed: 14)
  for keys in ["{five_beds}{wait(80)}dw ", "pg", "\r"] {
    expect ledger_line(player.press(keys), 'I').contains("│51··· ")
  }

  expect player.look().contains("coasts rejoined")
}
