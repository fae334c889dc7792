import ./geologist { Counts }

fn counts_of(beds: [Period]) -> Counts {
  var counts: Counts = [0; 5]
  for period in beds { counts[Int(period)] += 1 }
  counts
}

test "the geologist does what each lesson says" {
  lesson = lessons[each(0..3)]
  (first, second) = (counts_of(lesson.first), counts_of(lesson.second))
  expected: List<Size?> = if lesson.verdict is :tied {
    [none, none, none, none]
  } else {
    [1, 0, 3, 2]
  }

  expect geologist.join_coasts([first, first, second, second]) == expected
}

test "each page fits in 80 columns, above the row of keys" {
  var frame = Frame.new((120, 40))
  draw(edit frame, 4294967295, each(HelpPage.all))
  for row, line in frame.text().lines() {
    expect line.trim_end().char_count() <= if row < 23 { 80 } else { 0 }
  }
}

test "a lesson's four coasts have the colors of the first four continents" {
  var frame = palette.blank(20, 3)
  draw_lesson(edit frame, 0, 0, lessons[each(0..3)])
  var backgrounds = frame.runs().flat_map(row => row.map(run => run.style.background))
  backgrounds.retain(color => color != palette.night)
  backgrounds.dedup()
  expect backgrounds == palette.plate_tints[..4].map(tint => tint.darker())
}
