// What each key does, and the timers that move things on without one.
import extra/term_ui as ui
import extra/tui
import ./app { App, HelpPage }
import ./grid { Direction }

// How long a tick lasts if the player does nothing.
const idle_tick = 500ms

const ending_beat = 90ms

table keys_for(direction: Direction) -> [tui.Key; 3] {
  :north => [:up, :char('w'), :char('k')]
  :east  => [:right, :char('d'), :char('l')]
  :south => [:down, :char('s'), :char('j')]
  :west  => [:left, :char('a'), :char('h')]
}

pub fn respond(edit state: App) {
  match state.stage {
    :reading(page, is_title) => read_help(edit state, page, is_title)
    :playing => play(edit state)
    :paused => pause(edit state)
    :over(_) => watch(edit state)
  }
}

// The clock stops too, since nobody could play.
pub fn respond_while_too_small() {
  if is_pressed(:char('q')) { ui.quit() }
}

// Ask for every key through this, and for a letter by its small form. Its capital counts too.
fn is_pressed(key: tui.Key) -> Bool {
  ui.is_pressed(key) or (key is :char(letter) and ui.is_pressed(:char(letter.upper_ascii())))
}

fn is_any_pressed(keys: [tui.Key]) -> Bool { keys.any(key => is_pressed(key)) }

fn read_help(edit state: App, page: HelpPage, is_title: Bool) {
  if is_pressed(:tab) {
    state.stage = :reading(if page is :basics { :further_rules } else { :basics }, is_title)
  }

  if is_pressed(:char('q')) {
    if is_title { ui.quit() } else { state.stage = :paused }
  }

  if is_any_pressed([:enter, :char(' '), :char('?'), :escape]) { state.stage = :playing }
}

fn play(edit state: App) {
  for direction in Direction.all {
    if is_any_pressed(keys_for(direction)) { state.act(:walk(direction)) }
  }

  if is_pressed(:char(' ')) { state.act(:leave_bed) }
  if is_pressed(:char('t')) { state.act(:use_talent) }
  if is_pressed(:char('u')) { state.rewind() }
  if is_pressed(:char('.')) { state.act(:wait) }
  if is_pressed(:char('?')) { state.stage = :reading(:basics, is_title: false) }

  // Q is next to W and A, so in mid-game it only pauses.
  if is_any_pressed([:char('p'), :char('q'), :escape]) { state.stage = :paused }

  // The timer is named after the tick, so it starts again when a step has used that tick up.
  if ui.after("tick {state.game.tick}", idle_tick) { state.act(:wait) }
}

fn pause(edit state: App) {
  if is_any_pressed([:char('p'), :enter, :char(' '), :escape]) { state.stage = :playing }
  if is_pressed(:char('?')) { state.stage = :reading(:basics, is_title: false) }
  if is_pressed(:char('g')) { state.end_early() }
  if is_pressed(:char('q')) { ui.quit() }
}

fn watch(edit state: App) {
  if edit state.stage is :over(scene) and not scene.is_done() {
    if ui.every("ending", ending_beat) { scene.advance() }
    if is_any_pressed([:enter, :char('q')]) { scene.skip() }
    return
  }

  if is_pressed(:char('r')) { state = App.new(state.seed, :playing) }
  if is_pressed(:char('n')) { state = App.new(app.random_seed(), :playing) }
  if is_pressed(:char('q')) { ui.quit() }
}
