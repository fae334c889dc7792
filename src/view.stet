// What the screen shows, and what each key does.
import extra/term_ui as ui
import extra/tui { Frame }
import ./app { App, HelpPage }
import ./ending { Ending }
import ./ending_view
import ./game { Game }
import ./grid { Direction }
import ./help
import ./map_view
import ./palette
import ./panel
import ./periods

const screen_columns = 80
const screen_rows = 24
const panel_column = map_view.width + 1
const news_row = 22
const keys_row = 23

// How long a tick lasts if the player does nothing.
const idle_tick = 500ms

const ending_beat = 90ms

table keys_for(direction: Direction) -> [tui.Key; 3] {
  :north => [:up, :char('w'), :char('k')]
  :east  => [:right, :char('d'), :char('l')]
  :south => [:down, :char('s'), :char('j')]
  :west  => [:left, :char('a'), :char('h')]
}

// This runs again after every key or timer, so change the state only inside a handler.
pub fn show(edit state: App) {
  ui.with_size((columns, rows) => {
    // The clock stops too, since nobody could play.
    if columns < screen_columns or rows < screen_rows {
      if is_pressed(:char('q')) { ui.quit() }
      return ui.text("Make the terminal at least {screen_columns} by {screen_rows}, or q to quit.")
    }

    match state.stage {
      :reading(page, is_title) => read_help(edit state, page, is_title)
      :playing => play(edit state)
      :paused => pause(edit state)
      :over(_) => watch(edit state)
    }

    ui.canvas((edit frame) => {
      frame.put_frame(0, 0, palette.blank(frame.columns, frame.rows))
      left = max(frame.columns - screen_columns, 0) / 2
      top = max(frame.rows - screen_rows, 0) / 2
      frame.put_frame(left, top, draw(state))
    })
  })
}

// Ask for every key through this, and for a letter by its small form. Its capital counts too.
fn is_pressed(key: tui.Key) -> Bool {
  ui.is_pressed(key) or (key is :char(letter) and ui.is_pressed(:char(letter.upper_ascii())))
}

fn is_any_pressed(keys: [tui.Key]) -> Bool { keys.any(key => is_pressed(key)) }

fn read_help(edit state: App, page: HelpPage, is_title: Bool) {
  if is_pressed(:tab) {
    state.stage = :reading(if page is :basics { :talents } else { :basics }, is_title)
  }

  if is_pressed(:char('q')) {
    if is_title { ui.quit() } else { state.stage = :paused }
  }

  if is_any_pressed([:enter, :char(' '), :char('?'), :escape]) { state.stage = :playing }
}

fn play(edit state: App) {
  for direction in Direction.all {
    if is_any_pressed(keys_for(direction)) { state.act(:walk(direction)) }
  }

  if is_pressed(:char(' ')) { state.act(:leave_bed) }
  if is_pressed(:char('t')) { state.act(:use_talent) }
  if is_pressed(:char('u')) { state.game.rewind() }
  if is_pressed(:char('.')) { state.act(:wait) }
  if is_pressed(:char('?')) { state.stage = :reading(:basics, is_title: false) }

  // Q is next to W and A, so in mid-game it only pauses.
  if is_any_pressed([:char('p'), :char('q'), :escape]) { state.stage = :paused }

  // The timer is named after the tick, so it starts again when a step has used that tick up.
  if ui.after("tick {state.game.tick}", idle_tick) { state.act(:wait) }
}

fn pause(edit state: App) {
  if is_any_pressed([:char('p'), :enter, :char(' '), :escape]) { state.stage = :playing }
  if is_pressed(:char('?')) { state.stage = :reading(:basics, is_title: false) }
  if is_pressed(:char('g')) { state.end_early() }
  if is_pressed(:char('q')) { ui.quit() }
}

fn watch(edit state: App) {
  if edit state.stage is :over(scene) and not scene.is_done() {
    if ui.every("ending", ending_beat) { scene.advance() }
    if is_any_pressed([:enter, :char('q')]) { scene.skip() }
    return
  }

  if is_pressed(:char('r')) { state = App.new(state.seed, :playing) }
  if is_pressed(:char('n')) { state = App.new(app.random_seed(), :playing) }
  if is_pressed(:char('q')) { ui.quit() }
}

fn draw(state: App) -> Frame {
  var frame = palette.blank(screen_columns, screen_rows)
  match state.stage {
    :reading(page, is_title) => {
      help.draw(edit frame, state.seed, page)
      turn = if page is :basics {
        "next page: talents, crowded coasts and going back"
      } else {
        "first page"
      }

      leave = if is_title { "quit" } else { "pause" }
      draw_keys(edit frame, [("enter", "play"), ("tab", turn), ("q", leave)])
    }
    :playing => {
      draw_game(edit frame, state.game, news_text(state.game))
      draw_keys(edit frame, [
        ("arrows", "walk"),
        ("space", "leave a bed"),
        ("t", "talent"),
        ("u", "back ({state.game.rewinds_left})"),
        (".", "wait"),
        ("?", "help"),
        ("p", "pause"),
      ])
    }
    :paused => {
      draw_game(edit frame, state.game, "Paused. The continents will wait for you.")
      draw_keys(edit frame, [
        ("p", "go on"),
        ("g", "skip to the geologist"),
        ("?", "help"),
        ("q", "quit"),
      ])
    }
    :over(scene) => draw_ending(edit frame, state, scene)
  }

  frame
}

fn draw_game(edit frame: Frame, current: Game, news: Str) {
  draw_timeline(edit frame, current)
  frame.put_frame(0, 1, map_view.draw(current))
  frame.put_frame(panel_column, 1, panel.draw(current))
  frame.put(1, news_row, news, palette.ink())
}

fn draw_ending(edit frame: Frame, state: App, scene: Ending) {
  frame.put(1, 0, ending_view.headline(scene), palette.ink(palette.foam, bold: true))
  frame.put(panel_column, 0, "World {state.seed}", palette.ink(palette.ash))
  frame.put_frame(0, 1, ending_view.draw_map(state.game, scene))
  frame.put_frame(panel_column, 1, ending_view.draw_panel(state.game, scene))
  frame.put(1, news_row, ending_view.caption(state.game, scene), palette.ink(bold: scene.is_done()))
  if scene.is_done() {
    draw_keys(edit frame, [("r", "try this world again"), ("n", "new world"), ("q", "quit")])
  } else {
    draw_keys(edit frame, [("enter or q", "skip to the score")])
  }
}

// The periods as a bar that fills up, as wide as the map.
fn draw_timeline(edit frame: Frame, current: Game) {
  for column in 0..map_view.width {
    tick = column * periods.last_tick / (map_view.width - 1)
    glyph = if tick <= current.tick { "█" } else { "─" }
    frame.put(column, 0, glyph, palette.ink(palette.period(periods.period_at(tick))))
  }

  age = "{periods.million_years_ago(current.tick)} million yrs ago"
  frame.put(panel_column, 0, age, palette.ink(bold: true))
}

fn draw_keys(edit frame: Frame, keys: [(Str, Str)]) {
  frame.put(1, keys_row, "", palette.ink())
  for (key, meaning) in keys {
    frame.append(key, palette.ink(palette.sand, bold: true))
    frame.append(" {meaning}  ", palette.ink(palette.ash))
  }
}

fn news_text(current: Game) -> Text {
  // The herd hides the ≈≈ that it stands on.
  if current.terrain.get(current.herd.leader) is some(:bridge(sinks))
      and sinks - current.tick <= map_view.warning_ticks {
    return "The sea is washing over the ground under the herd. Get off it!"
  }

  match current.news {
    :period_began(period) => "It's the {period.title}, and your herd are {period.creature}s."
    :broke_away(plate) =>
      "The ground splits. {current.earth.map.plates[plate].name} is breaking away!"
    :bridge_sank(rift) => "The sea has closed over rift {map_view.rift_letter(rift)}."
    :island_adrift(rift) => "The sea has closed over rift {map_view.rift_letter(rift)}, but an island drifts there. Ride it!"
    :swept_ashore => "The ground sinks under the herd! It takes an age to struggle ashore."
    :bed_left(some(coast)) => "The herd leaves a bed beside rift {map_view.rift_letter(coast / 2)}."
    :bed_left(none) => "The herd leaves a bed inland, where no geologist will look."
    :sea_in_the_way => "Stout reptiles don't swim."
    :bed_already_here => "There's a bed here already. Move along the coast."
    :ground_wont_last => "This ground won't last. Leave your beds on a continent."
    :talent_already_used => "The {current.period().creature}s have used their talent already."
    :basked => "The herd basks in the sun, and gains ten steps that take no time."
    :dug(beds) => "The herd digs with its tusks, and leaves {beds.with_noun("bed", "beds")}."
    :ready_to_wade =>
      "The herd is ready to wade. Step into the sea, to cross up to six tiles of it."
    :waded => "The herd wades across, with its heads above the waves."
    :too_far_to_wade => "That's too far to wade: more than six tiles of sea lie ahead."
    :went_home => "The herd goes home to its first bed, and rests for five million years."
    :no_home => "The herd has no home to go to. Leave a bed first."
    :already_home => "The herd is home already: this is its first bed."
    :floated(rift) =>
      "The herd floats across rift {map_view.rift_letter(rift)}, and rests for five million years."
    :not_on_coast => "The herd can only float from a coast. Find a lettered tile."
    :rewound => "The clock turns back five million years."
    :rewound_to_start => "The clock turns back as far as it can, to the start of the game."
    :rewound_past_sinking => "The clock turns back to five million years before the ground sank."
    :nothing_to_rewind => "The clock can't go back beyond the start of the game."
    :no_rewinds_left => "You've turned the clock back three times already."
  }
}
