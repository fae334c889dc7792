import clock { FakeRandom }
import random
import ./periods { Period }
import ./players { Player, let_the_ground_sink, wait }
import ./portraits
import ./screens { age, flood_warning, headline, keys_line, ledger_line, news_line, panel_line }

test "the herd walks by the arrows, WASD or HJKL" {
  var player = Player.new()
  start = player.state.game.herd.leader
  _ = player.press(each("\x1b[A\x1b[A\x1b[B\x1b[C\x1b[C\x1b[D", "wwsdda", "kkjllh", "wWsDdA"))
  expect player.state.game.herd.leader == start.plus(grid.Point { x: 1, y: -1 })
}

test "the herd rests to leave a bed, which then shows on the map" {
  var player = Player.new()
  expect player.press(" ").contains("▲z")
  player.idle(3s)
  expect player.look().contains("▲@")
  expect player.press("wwww").contains("▲ ")
}

test "the herd has each period's own shape, on the map and in its portrait, from first tick to last" {
  (period, first, last, mark, name) = each(
    (Period.permian, 2, 93, "▲", "Sailbacks"),
    (Period.triassic, 94, 195, "▼", "Tuskers"),
    (Period.jurassic, 196, 307, "Γ", "Longnecks"),
    (Period.cretaceous, 308, 465, "Ψ", "Hornfaces"),
    (Period.paleogene, 466, 551, "●", "Domeshells"),
  )

  // The last two ticks are steps, which bring two followers into sight.
  var player = Player.new()
  for _ in 2..each(first, last) { player.state.act(:wait) }
  faces_west = each(false, true)
  shown = player.press(if faces_west { "aa" } else { "dd" })
  expect shown.contains(if faces_west { "@{mark}•{mark}•{mark}" } else { "{mark}•{mark}•{mark}@" })
  expect shown.contains("{mark} {name}")

  for row, line in portraits.draw(period, faces_west).text().lines() {
    expect panel_line(shown, row) == line.pad_end(panel.width)
  }
}

// The strip is one tile long, so its ≈≈ is all under the leader.
test "a herd that hides the whole of a sinking strip is still warned" {
  var player = Player.new()
  _ = player.press("{wait(123)}wwww")
  expect player.press(wait(17)).contains(flood_warning)
  expect player.press(".").contains("The ground sinks under the herd!")
}

test "a herd that stops on any bridge is warned for just the last seven million years" (seed: u32) {
  set_time_limit(120s)
  var state = App.new(seed, :playing), rng = random.new(seed)
  for _ in 0..rng.below(200) { state.act(:wait) }
  while state.game.terrain.get(state.game.herd.leader) is not some(:bridge(_)) {
    if state.game.is_over() { return }
    state.act(:walk(Direction.all[rng.below(4)]))
  }

  var is_warned = false
  while state.game.terrain.get(state.game.herd.leader) is some(:bridge(sinks)) {
    is_warned = draw(state).text().contains(flood_warning)
    expect is_warned == (sinks - state.game.tick <= 14)
    state.act(:wait)
  }

  expect is_warned or state.game.news != :swept_ashore
}

test "Esc pauses the game, and goes on with it" {
  var player = Player.new()
  expect player.press("\x1b").contains("Paused")
  expect player.press("\x1b").contains("leave a bed")
}

test "one stray q doesn't throw a game away" {
  var player = Player.new()
  expect player.press("q").contains("Paused") and not player.session.has_quit()
  _ = player.press("q")
  expect player.session.has_quit()
}

test "capitals walk, and pause, as small letters do" {
  var capital = Player.new(seed: 14), small = Player.new(seed: 14)
  shown = capital.press("WW SSDD P")
  expect shown == small.press("ww ssdd p")
  expect shown.contains("Paused") and age(shown) == 293
  for line in [ledger_line(shown, 'D'), ledger_line(shown, 'G')] {
    expect line.count("▲") == 1 and line.contains("✗")
  }
}

test "P, G and Enter lead to the score, and R starts the world again" {
  var player = Player.new(seed: 14)
  expect player.press("PG\r").contains("0 of 20 coasts rejoined, 20 with no match.")
  expect age(player.press("R")) == 299 and player.state.seed == 14
}

test "every letter does the same, capital or small, on every screen" {
  // The game, both pages of the help, a pause, the geologist at work and the score.
  var start = Player.new(seed: 100_000)
  _ = start.press("d " + each("", "?", "?\t", "p", "pg", "pg\r"))
  for size in [(80, 24), (60, 20)] {
    for letter in "abcdefghijklmnopqrstuvwxyz".chars {
      var small = Player.seated_at(start.state, size)
      var capital = Player.seated_at(start.state, size)

      // Both get the same random world from n.
      with Random = FakeRandom.new() { _ = small.press("{letter}") }
      with Random = FakeRandom.new() { _ = capital.press("{letter.upper_ascii()}") }
      expect capital.look() == small.look() and capital.state == small.state
      expect capital.session.has_quit() == small.session.has_quit()
    }
  }
}

test "a letter with Ctrl or Alt still does nothing" {
  var player = Player.new()
  before = player.look()
  expect player.press(each("\x17", "\x1bw", "\x1bW")) == before
}

// In world 14, these leave five Permian beds on the second coast of rift I.
const five_beds = "dddd d d d d "

test "a sixth bed turns a coast's marks into counts" {
  var player = Player.new(seed: 14)
  expect ledger_line(player.press(five_beds), 'I').contains("│▲▲▲▲▲ ")
  expect ledger_line(player.press("dw "), 'I').contains("│6···· ")
}

test "a crowded coast shows each period's count, in play and in the geologist's ledger" {
  var player = Player.new(seed: 14)
  for keys in ["{five_beds}{wait(80)}dw ", "pg", "\r"] {
    expect ledger_line(player.press(keys), 'I').contains("│51··· ")
  }

  expect player.look().contains("coasts rejoined")
}

test "any keys at any size lead to a score" {
  seed = each(0..6)
  var player = Player.new(seed), rng = random.new(seed)
  keys = "wwwaaasssddd    tu.p?\t\rx".char_list()
  while player.state.stage is not :over(_) {
    if rng.below(100) == 0 {
      player.session.resize((rng.below(200), rng.below(60)))
      _ = player.look()
      player.session.resize((80, 24))
    }

    _ = player.press("{keys[rng.below(keys.size)]}")
  }

  for _ in 0..60 {
    player.session.advance(ending_beat)
    _ = player.look()
  }

  expect player.press("\r").contains("{player.state.game.survey().score()} of 20 coasts rejoined")
}

test "the row of keys names t and u, and still fits" {
  var player = Player.new()
  expect keys_line(player.look())
    == "arrows walk  space leave a bed  t talent  u back (3)  . wait  ? help  p pause"
}

test "Tab turns the help's pages, Enter plays from either, and ? opens the first" {
  var player = Player.new()
  first = player.press("?")
  expect first.contains("tab next page: talents, crowded coasts and going back  q pause")
  expect player.press("\t").contains("enter play  tab first page")
  if each(false, true) { expect player.press("\t") == first }
  expect player.press("\r").contains("leave a bed")
  expect player.press("?") == first
}

test "the help's second page explains the five talents, a crowded coast and u" {
  var player = Player.new()
  shown = player.press("?\t")
  for words in [
    "Sailbacks bask",
    "Tuskers dig",
    "Longnecks wade",
    "Hornfaces go home",
    "Domeshells float",
    "4·2··  Four Permian beds, and two Jurassic ones.",
    "Press u to turn the clock back five million years, three times in a game.",
    "u goes on back to before the sinking.",
    "only what was used stays used.",
    "If a rest runs into the next period, t only finishes the rest.",
  ] {
    expect shown.contains(words)
  }
}

test "a talent's news doesn't hide the warning of a sinking strip" {
  var player = Player.new()
  shown = player.press("{wait(123)}wwww{wait(17)}t")
  expect player.state.game.news == :ground_wont_last and shown.contains(flood_warning)
}

test "on a sinking strip, the flood warning keeps the news line when u is refused" {
  var player = Player.new(seed: 14)
  shown = player.press("{wait(124)}uuuwwaaaa{wait(140)}u")
  expect player.state.game.news == :no_rewinds_left and shown.contains(flood_warning)
}

test "once play has begun, q in the help goes to the pause" {
  var player = Player.new(seed: 14)
  expect player.press("ww {each("?", "?\t", "p?")}").contains("F O S S I L")
  row = keys_line(player.look())
  shown = player.press("q")
  expect not player.session.has_quit() and row.ends_with("q pause")
  expect shown.contains("Paused") and age(shown) == 298
  expect ledger_line(shown, 'G').count("▲") == 1

  _ = player.press("q")
  expect player.session.has_quit()
}

test "before play has begun, one q quits from either page of the help" {
  var player = Player.at_title()
  expect player.press(each("", "\t")).contains("q quit")
  _ = player.press("q")
  expect player.session.has_quit()
}

test "a q just after time runs out skips to the score" {
  var player = Player.new(seed: 14)
  _ = player.press("ww {wait(549)}")
  player.idle(1s)
  row = keys_line(player.look())
  shown = player.press("q")
  expect not player.session.has_quit() and row == "enter or q skip to the score"
  expect shown.contains("0 of 20 coasts rejoined, 20 with no match.")

  _ = player.press("q")
  expect player.session.has_quit()
}

test "whatever keys came before, q quits just where that's safe, and where the row of keys says so" {
  var player = Player.at_title(), rng = random.new(each(0..4)), has_played = false
  keys = "\t\t\r\x1b ?pgrdu".char_list()
  for _ in 0..150 {
    shown = player.look()
    if shown.contains("space leave a bed") { has_played = true }
    is_safe = not has_played or shown.contains("Paused") or shown.contains("coasts rejoined")
    expect keys_line(shown).contains("q quit") == is_safe

    for columns in [80, 79] {
      var other = Player.seated_at(player.state, (columns, 24))
      after = other.press("q")
      expect other.session.has_quit() == (is_safe or columns < 80)
      if not other.session.has_quit() {
        expect after.contains("Paused") or after.contains("coasts rejoined")
        expect other.state.game == player.state.game
      }
    }

    _ = player.press("{keys[rng.below(keys.size)]}")
  }
}

test "a pause shows its own line, even on a sinking strip" {
  var player = Player.new(seed: 14)
  expect player.press("{let_the_ground_sink}u").contains(flood_warning)
  expect news_line(player.press("p")).contains("Paused")
}

test "the news tells whether a bed is inland or beside a rift" {
  (keys, told) = each(
    (" ", "The herd leaves a bed inland, where no geologist will look."),
    ("ww ", "The herd leaves a bed beside rift G."),
  )

  var player = Player.new(seed: 14)
  expect news_line(player.press(keys)) == told
}

test "the news tells of a continent that breaks away, a bridge that sinks and an island" {
  (ticks, told) = each(
    (6, "The ground splits. Siberia is breaking away!"),
    (163, "The sea has closed over rift E."),
    (193, "The sea has closed over rift B, but an island drifts there. Ride it!"),
  )

  var player = Player.new(seed: 14)
  expect news_line(player.press(wait(ticks))) == told
}

test "the bar above the map fills up as time passes" {
  (ticks, filled) = each((0, 1), (200, 22), (551, 59))
  var player = Player.new(seed: 14)
  expect headline(player.press(wait(ticks))) == "█".repeat(filled) + "─".repeat(60 - filled)
}

test "a bridge's countdown is ash, then sand once its rift opens, and red from 20" {
  (ticks, years, color) =
    each((0, "122", palette.ash), (202, "21", palette.sand), (203, "20", palette.bad))

  var player = Player.new(seed: 14)
  _ = player.press(wait(ticks))
  rift_a = player.frame().runs()[screens.panel_row + panel.ledger_row]
  countdown = rift_a.last() else panic("the line is empty")
  expect countdown.text.trim() == years and countdown.style.color == color
}

test "a larger terminal shows the same screen in its middle" {
  var small = Player.new(seed: 14), large = Player.new(seed: 14)
  large.session.resize((100, 30))
  expect small.press("p").contains("Paused") and large.press("p").contains("Paused")

  var expected = palette.blank(100, 30)
  expected.put_frame(10, 3, small.frame())
  expect large.frame().runs() == expected.runs()
}
