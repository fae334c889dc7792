// Lays out each screen.
import extra/term_ui as ui
import extra/tui { Frame }
import ./app { App }
import ./controls
import ./ending { Ending }
import ./ending_view
import ./game { Game }
import ./help
import ./map_view
import ./news_view
import ./palette
import ./panel
import ./periods

const screen_columns = 80
const screen_rows = 24
const panel_column = map_view.width + 1
const news_row = 22
const keys_row = 23

// This runs again after every key or timer, so change the state only inside a handler.
pub fn show(edit state: App) {
  ui.with_size((columns, rows) => {
    if columns < screen_columns or rows < screen_rows {
      controls.respond_while_too_small()
      return ui.text("Make the terminal at least {screen_columns} by {screen_rows}, or q to quit.")
    }

    controls.respond(edit state)
    ui.canvas((edit frame) => {
      frame.put_frame(0, 0, palette.blank(frame.columns, frame.rows))
      left = max(frame.columns - screen_columns, 0) / 2
      top = max(frame.rows - screen_rows, 0) / 2
      frame.put_frame(left, top, draw(state))
    })
  })
}

fn draw(state: App) -> Frame {
  var frame = palette.blank(screen_columns, screen_rows)
  match state.stage {
    :reading(page, is_title) => {
      help.draw(edit frame, state.seed, page)
      turn = if page is :basics {
        "next page: talents, crowded coasts and going back"
      } else {
        "first page"
      }

      leave = if is_title { "quit" } else { "pause" }
      draw_keys(edit frame, [("enter", "play"), ("tab", turn), ("q", leave)])
    }
    :playing => {
      draw_game(edit frame, state.game, news_view.text(state.game))
      draw_keys(edit frame, [
        ("arrows", "walk"),
        ("space", "leave a bed"),
        ("t", "talent"),
        ("u", "back ({state.game.rewinds_left})"),
        (".", "wait"),
        ("?", "help"),
        ("p", "pause"),
      ])
    }
    :paused => {
      draw_game(edit frame, state.game, "Paused. The continents will wait for you.")
      draw_keys(edit frame, [
        ("p", "go on"),
        ("g", "skip to the geologist"),
        ("?", "help"),
        ("q", "quit"),
      ])
    }
    :over(scene) => draw_ending(edit frame, state, scene)
  }

  frame
}

fn draw_game(edit frame: Frame, current: Game, news: Str) {
  draw_timeline(edit frame, current)
  frame.put_frame(0, 1, map_view.draw(current))
  frame.put_frame(panel_column, 1, panel.draw(current))
  frame.put(1, news_row, news, palette.ink())
}

fn draw_ending(edit frame: Frame, state: App, scene: Ending) {
  frame.put(1, 0, ending_view.headline(scene), palette.ink(palette.foam, bold: true))
  frame.put(panel_column, 0, "World {state.seed}", palette.ink(palette.ash))
  frame.put_frame(0, 1, ending_view.draw_map(state.game, scene))
  frame.put_frame(panel_column, 1, ending_view.draw_panel(state.game, scene))
  frame.put(1, news_row, ending_view.caption(state.game, scene), palette.ink(bold: scene.is_done()))
  if scene.is_done() {
    draw_keys(edit frame, [("r", "try this world again"), ("n", "new world"), ("q", "quit")])
  } else {
    draw_keys(edit frame, [("enter or q", "skip to the score")])
  }
}

// The periods as a bar that fills up, as wide as the map.
fn draw_timeline(edit frame: Frame, current: Game) {
  for column in 0..map_view.width {
    tick = column * periods.last_tick / (map_view.width - 1)
    glyph = if tick <= current.tick { "█" } else { "─" }
    frame.put(column, 0, glyph, palette.ink(palette.period(periods.period_at(tick))))
  }

  age = "{periods.million_years_ago(current.tick)} million yrs ago"
  frame.put(panel_column, 0, age, palette.ink(bold: true))
}

fn draw_keys(edit frame: Frame, keys: [(Str, Str)]) {
  frame.put(1, keys_row, "", palette.ink())
  for (key, meaning) in keys {
    frame.append(key, palette.ink(palette.sand, bold: true))
    frame.append(" {meaning}  ", palette.ink(palette.ash))
  }
}
