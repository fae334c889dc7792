import ./geologist { Counts }

fn counts_of(beds: [Period]) -> Counts {
  var counts: Counts = [0; 5]
  for period in beds { counts[Int(period)] += 1 }
  counts
}

test "the geologist does what each lesson says" {
  lesson = lessons[each(0..3)]
  (first, second) = (counts_of(lesson.first), counts_of(lesson.second))
  expected: List<Size?> = if lesson.verdict is :tied {
    [none, none, none, none]
  } else {
    [1, 0, 3, 2]
  }

  expect geologist.join_coasts([first, first, second, second]) == expected
}
