import random

const bare: Counts = [0, 0, 0, 0, 0]
const one_permian: Counts = [1, 0, 0, 0, 0]
const two_permian: Counts = [2, 0, 0, 0, 0]
const one_triassic: Counts = [0, 1, 0, 0, 0]

test "coasts with beds of the same period are joined" {
  expect join_coasts([one_permian, one_triassic, one_triassic, one_permian]) == [3, 2, 1, 0]
}

test "bare coasts, and beds of different periods, join nothing" {
  expect join_coasts([]).is_empty()
  expect join_coasts([bare, bare]) == [none, none]
  expect join_coasts([two_permian, one_triassic]) == [none, none]
  expect not is_tied([two_permian, one_triassic], [none, none], each(0, 1))
}

test "a tie is left unresolved" {
  coasts = [one_permian, one_permian, each(one_permian, two_permian)]
  expect join_coasts(coasts) == [none, none, none]
  expect is_tied(coasts, join_coasts(coasts), each(0, 1, 2))
}

test "a stronger match is settled first, which leaves a weaker one clear" {
  expect join_coasts([one_permian, two_permian, one_permian, two_permian]) == [2, 3, 0, 1]
}

test "a tie among strong matches holds up a weaker one" {
  coasts = [two_permian, two_permian, two_permian, one_permian, one_permian]
  expect join_coasts(coasts).all(partner => partner is none)
}

// The game lists true partners side by side, so the order mustn't be a clue.
test "the order of the coasts makes no difference" (seed: Int) {
  var rng = random.new(seed), coasts = List<Counts>()
  for _ in 0..rng.between(2, 20) {
    var counts = bare
    for _ in 0..rng.below(5) { counts[rng.below(5)] += 1 }
    coasts.push(counts)
  }

  var order = List.filled_by(coasts.size, at => at)
  rng.shuffle(edit order)
  partners = join_coasts(coasts)
  for at, partner in join_coasts(order.map(from => coasts[from])) {
    expect partner.map(other => order[other]) == partners[order[at]]
  }
}
