// Reads the parts of an 80 by 24 screen back from its text, for tests.
import ./panel

// The top row has a headline above the map, and the age above the panel.
const top_row = 0
const panel_column = 61
pub const panel_row = 1
pub const news_row = 22
const keys_row = 23

// How the news line begins while the leader is on a strip that's about to sink.
pub const flood_warning = "The sea is washing over"

// A row's text on the map's side, and on the panel's.
fn split_row(screen: Str, row: Int) -> (Text, Text) {
  cells = screen.lines()[row].pad_end(80).char_list().map(cell => "{cell}")
  (cells[..panel_column].join(""), cells[panel_column..].join(""))
}

// The bar of the periods, or at the end the geologist's remark.
pub fn headline(screen: Str) -> Text { split_row(screen, top_row).0.trim() }

// In millions of years ago. It's none on a screen that shows no age.
pub fn age(screen: Str) -> Int? {
  above_panel = split_row(screen, top_row).1
  number = try above_panel.trim_end().strip_suffix(" million yrs ago")
  number.to_int()
}

// `row` counts from the top of the panel.
pub fn panel_line(screen: Str, row: Size) -> Text { split_row(screen, panel_row + row).1 }

// The line of either ledger for the rift with this letter.
pub fn ledger_line(screen: Str, rift: Char) -> Text {
  panel_line(screen, panel.ledger_row + Int(rift) - Int('A'))
}

pub fn score_line(screen: Str) -> Text { panel_line(screen, 6).trim() }

// What's left of this period's talent, or at the end how many were used.
pub fn talent_line(screen: Str) -> Text { panel_line(screen, 7).trim() }

pub fn news_line(screen: Str) -> Text { screen.lines()[news_row].trim() }

pub fn keys_line(screen: Str) -> Text { screen.lines()[keys_row].trim() }

// How many more times the row of keys says that the clock can be turned back.
pub fn rewinds_left(screen: Str) -> Int? {
  line = keys_line(screen)
  after = try line.cut_text("u back (").1
  after.cut(')').0.to_int()
}
