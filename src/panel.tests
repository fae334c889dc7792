import ./game { Action }

// In world 1 the herd starts two steps from rift H, whose far coast is three steps from rift D.
const across_h: List<Action> = [:walk(:south), :walk(:south), :leave_bed, :walk(:south), :leave_bed]
const on_to_d: List<Action> = [:walk(:east), :walk(:east), :walk(:east), :leave_bed]

fn panel_after(actions: [Action]) -> Text {
  var current = Game.new(1)
  for action in actions { current.act(action) }
  draw(current).text()
}

test "the ledger shows the beds on each side, and whether they'd be rejoined" {
  half = panel_after(across_h[..3])
  expect half.contains("H▸     │▲    ") or half.contains("H▸▲    │     ")
  expect half.contains("H has no match yet")

  whole = panel_after(across_h)
  expect whole.contains("H▸▲    │▲     ✓") and whole.contains("H would be rejoined")
}

test "the ledger warns of a tie" {
  shown = panel_after(across_h + on_to_d)
  expect shown.contains("H ▲    │▲     =") and shown.contains("D is in a tie")
}

test "the ledger warns of a wrong join" {
  shown = panel_after(across_h[..2] + across_h[3..] + on_to_d)
  expect shown.count("✗") == 2 and shown.contains("D is taken for H!")
}

test "a bridge's countdown runs out just as it sinks, and leaves open sea or an island" {
  (rift, after) = each((4, "~~"), (0, "♣"))
  var current = Game.new(1)
  while current.tick < current.earth.bridges[rift].gone_at() - 1 { current.act(:wait) }
  expect draw(current).text().lines()[ledger_row + rift].ends_with(" 1")
  current.act(:wait)
  expect draw(current).text().lines()[ledger_row + rift].ends_with(after)
}

test "the panel names the period, the herd's shape and the time that's left" {
  expect panel_after([]).contains("▲ Sailbacks")
  expect panel_after(List.filled(94, Action.wait)).contains("Triassic      51 My")
}

fn coast_drawn(counts: Counts) -> Frame {
  var frame = Frame.new((width, 1))
  draw_beds(edit frame, listed(counts), 0)
  frame
}

test "the ledger marks up to five beds, each by its own period" {
  (counts, marks): (Counts, Str) =
    each(([0, 0, 0, 0, 0], ""), ([1, 1, 1, 1, 1], "▲▼ΓΨ●"), ([0, 4, 0, 0, 0], "▼▼▼▼"))

  expect coast_drawn(counts).text().trim() == marks
}

test "with more than five beds, the ledger counts each period's" {
  (counts, shown): (Counts, Str) = each(
    ([0, 0, 3, 0, 3], "··3·3"),
    ([1, 1, 1, 1, 2], "11112"),
    ([4, 5, 6, 7, 8], "45678"),
    ([9, 10, 0, 11, 100], "9+·++"),
  )

  expect coast_drawn(counts).text().trim() == shown
}

test "each mark and each count is in its period's color, on its plate's" {
  counts: Counts = each([1, 1, 1, 1, 1], [6, 0, 10, 1, 0], [0, 12, 0, 0, 9])
  runs = coast_drawn(counts).runs()[0]
  for at, period in [Period.permian, :triassic, :jurassic, :cretaceous, :paleogene] {
    expect runs[at].text.char_count() == 1 and runs[at].style.color == palette.period(period)
    expect runs[at].style.background == palette.plate_tints[0].darker()
  }
}
