import random

fn from_seed(seed: Int) -> Pangaea {
  var rng = random.new(seed)
  generate(edit rng)
}

test "a seed always gives the same map" {
  expect from_seed(1) == from_seed(1) and from_seed(1) != from_seed(2)
}

test "the plates make up one landmass, with no tile on two of them" {
  land = from_seed(each(0..20)).plates.flat_map(plate => plate.spots)
  expect Set.of(land).size == land.size
  expect grid.reachable(land[0], tile => land.has(tile)).size == land.size
}

test "a coast is on its own plate, beside the plate across the rift, and shares no spot" {
  map = from_seed(each(0..20))
  expect map.plates.size == 6 and map.rifts.size == 10
  for number in 0..20 {
    coast = map.coast(number)
    across = map.plates[map.coast(number ^ 1).plate].spots
    expect coast.spots.size >= 3
    for spot in coast.spots {
      expect map.plates[coast.plate].spots.has(spot) and map.coast_at(spot) == number
      expect across.any(other => other.steps_to(spot) == 1)
    }
  }
}
