// The line of news under the map.
import random
import ./app { App }
import ./grid { Direction }
import ./players { Player, let_the_ground_sink, wait }
import ./screens { flood_warning, news_line }
import ./view

test "the news tells whether a bed is inland or beside a rift" {
  (keys, told) = each(
    (" ", "The herd leaves a bed inland, where no geologist will look."),
    ("ww ", "The herd leaves a bed beside rift G."),
  )

  var player = Player.new(seed: 14)
  expect news_line(player.press(keys)) == told
}

test "the news tells of a continent that breaks away, a bridge that sinks and an island" {
  (ticks, told) = each(
    (6, "The ground splits. Siberia is breaking away!"),
    (163, "The sea has closed over rift E."),
    (193, "The sea has closed over rift B, but an island drifts there. Ride it!"),
  )

  var player = Player.new(seed: 14)
  expect news_line(player.press(wait(ticks))) == told
}

// The flood warning.

// The strip is one tile long, so its ≈≈ is all under the leader.
test "a herd that hides the whole of a sinking strip is still warned" {
  var player = Player.new()
  _ = player.press("{wait(123)}wwww")
  expect player.press(wait(17)).contains(flood_warning)
  expect player.press(".").contains("The ground sinks under the herd!")
}

test "a herd that stops on any bridge is warned for just the last seven million years" (seed: u32) {
  set_time_limit(120s)
  var state = App.new(seed, :playing), rng = random.new(seed)
  for _ in 0..rng.below(200) { state.act(:wait) }
  while state.game.terrain.get(state.game.herd.leader) is not some(:bridge(_)) {
    if state.game.is_over() { return }
    state.act(:walk(Direction.all[rng.below(4)]))
  }

  var is_warned = false
  while state.game.terrain.get(state.game.herd.leader) is some(:bridge(sinks)) {
    is_warned = view.screen_text(state).contains(flood_warning)
    expect is_warned == (sinks - state.game.tick <= 14)
    state.act(:wait)
  }

  expect is_warned or state.game.news != :swept_ashore
}

test "a talent's news doesn't hide the warning of a sinking strip" {
  var player = Player.new()
  shown = player.press("{wait(123)}wwww{wait(17)}t")
  expect player.state.game.news == :ground_wont_last and shown.contains(flood_warning)
}

test "on a sinking strip, the flood warning keeps the news line when u is refused" {
  var player = Player.new(seed: 14)
  shown = player.press("{wait(124)}uuuwwaaaa{wait(140)}u")
  expect player.state.game.news == :no_rewinds_left and shown.contains(flood_warning)
}

test "a pause shows its own line, even on a sinking strip" {
  var player = Player.new(seed: 14)
  expect player.press("{let_the_ground_sink}u").contains(flood_warning)
  expect news_line(player.press("p")).contains("Paused")
}
