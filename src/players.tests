// A player at the keyboard, for tests that go from the keys to the screen.
import extra/term_ui as ui
import extra/tui { Frame }
import ./app { App }
import ./view

// A Session runs the view with no terminal.
pub data Player { state: App, session: ui.Session }

// Play has just begun, and the clock is running.
pub fn Player.new(seed: Int = 1) -> Player {
  var player = Player.seated_at(App.new(seed, :playing))
  _ = player.look()
  player
}

pub fn Player.at_title() -> Player { Player.seated_at(App.new(14)) }

pub fn Player.seated_at(take state: App, size: (Int, Int) = (80, 24)) -> Player {
  Player { state, session: ui.Session.new(size) }
}

pub fn Player.frame(edit self) -> Frame {
  @session.render((edit provider) => with ui.View = edit provider { view.show(edit @state) })
}

pub fn Player.look(edit self) -> Text { @frame().text() }

pub fn Player.press(edit self, keys: Str) -> Text {
  @session.send_keys(keys)
  @look()
}

// Plays these keys, and then skips to the geologist.
pub fn Player.finish(edit self, keys: Str) -> Text { @press("{keys}pg") }

pub fn Player.idle(edit self, time: Duration) {
  for _ in 0..time.ms() / 50 {
    @session.advance(50ms)
    _ = @look()
  }
}

// The keys that let this many ticks pass.
pub fn wait(ticks: Size) -> Text { ".".repeat(ticks) }

// In world 14, these keys lead the herd onto a strip of bridge early in the Triassic.
pub const walk_onto_a_strip: Text = "{wait(94)}wwaaaa"

// And these leave it there until the strip sinks, 176 million years ago.
pub const let_the_ground_sink: Text = "{walk_onto_a_strip}{wait(147)}"
