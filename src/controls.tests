// Which keys do what, on which screens.
import clock { FakeRandom }
import random
import ./grid
import ./players { Player, wait }
import ./screens { age, keys_line, ledger_line }

test "the herd walks by the arrows, WASD or HJKL" {
  var player = Player.new()
  start = player.state.game.herd.leader
  _ = player.press(each("\x1b[A\x1b[A\x1b[B\x1b[C\x1b[C\x1b[D", "wwsdda", "kkjllh", "wWsDdA"))
  expect player.state.game.herd.leader == start.plus(grid.Point { x: 1, y: -1 })
}

test "Esc pauses the game, and goes on with it" {
  var player = Player.new()
  expect player.press("\x1b").contains("Paused")
  expect player.press("\x1b").contains("leave a bed")
}

test "Tab turns the help's pages, Enter plays from either, and ? opens the first" {
  var player = Player.new()
  first = player.press("?")
  expect first.contains("tab next page: talents, crowded coasts and going back  q pause")
  expect player.press("\t").contains("enter play  tab first page")
  if each(false, true) { expect player.press("\t") == first }
  expect player.press("\r").contains("leave a bed")
  expect player.press("?") == first
}

test "any keys at any size lead to a score" {
  seed = each(0..6)
  var player = Player.new(seed), rng = random.new(seed)
  keys = "wwwaaasssddd    tu.p?\t\rx".char_list()
  while player.state.stage is not :over(_) {
    if rng.below(100) == 0 {
      player.session.resize((rng.below(200), rng.below(60)))
      _ = player.look()
      player.session.resize((80, 24))
    }

    _ = player.press("{keys[rng.below(keys.size)]}")
  }

  for _ in 0..60 {
    player.session.advance(ending_beat)
    _ = player.look()
  }

  expect player.press("\r").contains("{player.state.game.survey().score()} of 20 coasts rejoined")
}

// Quitting.

test "one stray q doesn't throw a game away" {
  var player = Player.new()
  expect player.press("q").contains("Paused") and not player.session.has_quit()
  _ = player.press("q")
  expect player.session.has_quit()
}

test "before play has begun, one q quits from either page of the help" {
  var player = Player.at_title()
  expect player.press(each("", "\t")).contains("q quit")
  _ = player.press("q")
  expect player.session.has_quit()
}

test "once play has begun, q in the help goes to the pause" {
  var player = Player.new(seed: 14)
  expect player.press("ww {each("?", "?\t", "p?")}").contains("F O S S I L")
  row = keys_line(player.look())
  shown = player.press("q")
  expect not player.session.has_quit() and row.ends_with("q pause")
  expect shown.contains("Paused") and age(shown) == 298
  expect ledger_line(shown, 'G').count("▲") == 1

  _ = player.press("q")
  expect player.session.has_quit()
}

test "a q just after time runs out skips to the score" {
  var player = Player.new(seed: 14)
  _ = player.press("ww {wait(549)}")
  player.idle(1s)
  row = keys_line(player.look())
  shown = player.press("q")
  expect not player.session.has_quit() and row == "enter or q skip to the score"
  expect shown.contains("0 of 20 coasts rejoined, 20 with no match.")

  _ = player.press("q")
  expect player.session.has_quit()
}

test "whatever keys came before, q quits just where that's safe, and where the row of keys says so" {
  var player = Player.at_title(), rng = random.new(each(0..4)), has_played = false
  keys = "\t\t\r\x1b ?pgrdu".char_list()
  for _ in 0..150 {
    shown = player.look()
    if shown.contains("space leave a bed") { has_played = true }
    is_safe = not has_played or shown.contains("Paused") or shown.contains("coasts rejoined")
    expect keys_line(shown).contains("q quit") == is_safe

    for columns in [80, 79] {
      var other = Player.seated_at(player.state, (columns, 24))
      after = other.press("q")
      expect other.session.has_quit() == (is_safe or columns < 80)
      if not other.session.has_quit() {
        expect after.contains("Paused") or after.contains("coasts rejoined")
        expect other.state.game == player.state.game
      }
    }

    _ = player.press("{keys[rng.below(keys.size)]}")
  }
}

// Capitals, Ctrl and Alt.

test "capitals walk, and pause, as small letters do" {
  var capital = Player.new(seed: 14), small = Player.new(seed: 14)
  shown = capital.press("WW SSDD P")
  expect shown == small.press("ww ssdd p")
  expect shown.contains("Paused") and age(shown) == 293
  for line in [ledger_line(shown, 'D'), ledger_line(shown, 'G')] {
    expect line.count("▲") == 1 and line.contains("✗")
  }
}

test "P, G and Enter lead to the score, and R starts the world again" {
  var player = Player.new(seed: 14)
  expect player.press("PG\r").contains("0 of 20 coasts rejoined, 20 with no match.")
  expect age(player.press("R")) == 299 and player.state.seed == 14
}

test "every letter does the same, capital or small, on every screen" {
  // The game, both pages of the help, a pause, the geologist at work and the score.
  var start = Player.new(seed: 100_000)
  _ = start.press("d " + each("", "?", "?\t", "p", "pg", "pg\r"))
  for size in [(80, 24), (60, 20)] {
    for letter in "abcdefghijklmnopqrstuvwxyz".chars {
      var small = Player.seated_at(start.state, size)
      var capital = Player.seated_at(start.state, size)

      // Both get the same random world from n.
      with Random = FakeRandom.new() { _ = small.press("{letter}") }
      with Random = FakeRandom.new() { _ = capital.press("{letter.upper_ascii()}") }
      expect capital.look() == small.look() and capital.state == small.state
      expect capital.session.has_quit() == small.session.has_quit()
    }
  }
}

test "a letter with Ctrl or Alt still does nothing" {
  var player = Player.new()
  before = player.look()
  expect player.press(each("\x17", "\x1bw", "\x1bW")) == before
}
