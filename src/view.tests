// A Session runs the view with no terminal.

type Player { state: App, session: ui.Session }

fn Player.new() -> Player {
  var player = Player { state: App.new(1), session: ui.Session.new((80, 24)) }
  _ = player.look()
  player
}

fn Player.look(edit self) -> Text {
  @session.render((edit provider) => with ui.View = edit provider { show(edit @state) }).text()
}

fn Player.press(edit self, keys: Str) -> Text {
  @session.send_keys(keys)
  @look()
}

fn Player.idle(edit self, time: Duration) {
  for _ in 0..time.ms() / 50 {
    @session.advance(50ms)
    _ = @look()
  }
}

test "the herd walks by the arrows, WASD or HJKL" {
  var player = Player.new()
  start = player.state.game.herd.leader
  _ = player.press(each("\x1b[A\x1b[A\x1b[B\x1b[C\x1b[C\x1b[D", "wwsdda", "kkjllh"))
  expect player.state.game.herd.leader == start.plus(grid.Point { x: 1, y: -1 })
}

test "a million years go by each second, and a step isn't charged twice" {
  var player = Player.new()
  player.idle(2400ms)
  expect player.look().contains("297 million")

  _ = player.press("d")
  player.idle(400ms)
  expect player.state.game.tick == 5
}

test "the herd rests to leave a bed, which then shows on the map" {
  var player = Player.new()
  expect player.press(" ").contains("▲z")
  player.idle(1s)
  expect player.look().contains("▲@")
  expect player.press("wwww").contains("▲ ")
}

test "the clock stops while the terminal is too small" {
  var player = Player.new()
  player.session.resize(each((79, 24), (80, 23)))
  expect player.look().contains("at least 80 by 24")
  player.idle(1s)
  expect player.state.game.tick == 0
}
