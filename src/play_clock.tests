// When the clock runs by itself, and how fast.
import random
import ./app
import ./periods
import ./players { Player, let_the_ground_sink, wait }
import ./screens { age }

test "a million years go by each second, and a step isn't charged twice" {
  var player = Player.new()
  player.idle(2400ms)
  expect age(player.look()) == 297

  _ = player.press("d")
  player.idle(400ms)
  expect player.state.game.tick == 5
}

test "a bed's rest takes three seconds, unless a step finishes it" {
  var patient = Player.new(seed: 14), hasty = Player.new(seed: 14)
  _ = patient.press("ww ")
  patient.idle(1200ms)
  expect age(patient.look()) == 297 and patient.look().contains("▲z")
  patient.idle(2s)
  expect age(patient.look()) == 295 and patient.look().contains("▲@")
  expect age(hasty.press("ww s")) == 295
}

test "whatever the herd is doing, a second left alone is a million years" {
  // A bed, a dig, a sinking, going home and a float each begin a rest. Random play follows.
  opening = each(" ", "{wait(94)}t", let_the_ground_sink, " d{wait(301)}t", "ww{wait(464)}t")
  var player = Player.new(seed: 14), rng = random.new(opening.size)
  _ = player.press(opening)
  expect player.state.game.herd.is_resting()

  keys = "wasd  ttu.".char_list()
  for second in 0..40 {
    if second > 5 { _ = player.press("{keys[rng.below(keys.size)]}") }
    before = player.state.game.tick
    player.idle(1s)
    expect player.state.game.tick == min(before + 2, periods.last_tick)
  }
}

// Each of these ticks has had its timer run out before.
test "the clock runs on by itself after u" {
  (before, tick) = each((700ms, 0), (7200ms, 4))
  var player = Player.new(seed: 14)
  player.idle(before)
  _ = player.press("u")
  player.idle(450ms)
  expect player.state.game.tick == tick
  player.idle(700ms)
  expect player.state.game.tick == tick + 2
}

test "the clock stands still on the title page, in the help and in a pause" {
  (stage, keys, shown) = each(
    (app.Stage.reading(:basics, is_title: true), "", "F O S S I L"),
    (app.Stage.reading(:basics, is_title: true), "\t", "Sailbacks bask"),
    (app.Stage.playing, "?", "F O S S I L"),
    (app.Stage.playing, "p", "Paused"),
  )

  var player = Player.new()
  player.state.stage = stage
  expect player.press("{keys}dd.").contains(shown)
  player.idle(1s)
  expect player.state.game.tick == 0

  expect player.press(" ").contains("leave a bed") and player.state.game.record.beds.is_empty()
  player.idle(1s)
  expect player.state.game.tick == 2
}

test "the clock stops while the terminal is too small" {
  var player = Player.new()
  player.session.resize(each((79, 24), (80, 23)))
  expect player.look().contains("at least 80 by 24")
  player.idle(1s)
  expect player.state.game.tick == 0
}
