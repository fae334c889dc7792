import random
import ./periods { Period }

fn sample_map() -> Pangaea {
  var rng = random.new(1)
  pangaea.generate(edit rng)
}

// Each entry is a coast and the periods of its beds.
fn survey_of(coasts: [(Size, List<Period>)]) -> Survey {
  map = sample_map()
  var beds = List<Bed>()
  for (number, laid) in coasts {
    coast = map.coast(number)
    for at, period in laid {
      beds.push(Bed { plate: coast.plate, spot: coast.spots[at], period })
    }
  }

  Survey.new(map, beds)
}

test "beds are counted by coast and period" {
  survey = survey_of([(3, [:paleogene, :permian, :paleogene])])
  for coast, counts in survey.counts {
    expect counts == if coast == 3 { [1, 0, 0, 0, 2] } else { [0; 5] }
  }
}

test "a bed inland counts for no coast" {
  map = sample_map()
  spot = map.plates[0].spots.first_where(spot => map.coast_at(spot) is none) else panic("no inland")
  survey = Survey.new(map, [Bed { plate: 0, spot, period: :jurassic }])
  expect survey.counts.all(counts => counts == [0; 5])
}

test "both coasts of a rejoined rift score" {
  survey = survey_of([(4, [:triassic]), (5, [:triassic])])
  expect survey.score() == 2 and survey.verdict(each(4, 5)) == :rejoined
  expect survey.verdict(0) == :unmatched
}

test "the geologist can be fooled, and a wrong join scores nothing" {
  survey = survey_of([(1, [:triassic]), (2, [:triassic])])
  expect survey.partners[1] == 2 and survey.verdict(each(1, 2)) == :misjoined
  expect survey.score() == 0
}

test "two rifts with the same beds are a tie, until one gets more" {
  tie = survey_of([(0, [:permian]), (1, [:permian]), (2, [:permian]), (3, [:permian])])
  expect tie.score() == 0 and tie.verdict(each(0..4)) == :tied

  more: List<Period> = [:permian, each(Period.permian, Period.jurassic)]
  expect survey_of([(0, [:permian]), (1, [:permian]), (2, more), (3, more)]).score() == 4
}

test "every bed counts, so a fourth breaks a tie of three" {
  three = List.filled(3, Period.permian)
  four = List.filled(4, Period.permian)
  expect survey_of([(16, three), (17, three), (14, three), (15, three)]).score() == 0

  survey = survey_of([(16, three), (17, three), (14, four), (15, four)])
  expect survey.counts[14] == [4, 0, 0, 0, 0] and survey.score() == 4
}

test "a rift's verdict is the worse news of its two coasts" {
  (side, other) = each((0, 1), (1, 0))
  tie: List<(Size, List<Period>)> = [(side, [:permian]), (4, [:permian]), (6, [:permian])]
  expect survey_of(tie).rift_verdict(0) == :tied and survey_of(tie).rift_verdict(1) == :unmatched

  wrong: List<(Size, List<Period>)> = [(other, [:triassic]), (8, [:triassic])]
  expect survey_of(tie + wrong).rift_verdict(0) == :misjoined
}
