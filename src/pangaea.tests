import random

fn from_seed(seed: Int) -> Pangaea {
  var rng = random.new(seed)
  generate(edit rng)
}

test "a seed always gives the same map" {
  expect from_seed(1) == from_seed(1) and from_seed(1) != from_seed(2)
}

test "the plates make up one landmass, with no tile on two of them" {
  land = from_seed(each(0..20)).plates.flat_map(plate => plate.spots)
  expect Set.of(land).size == land.size
  expect grid.reachable(land[0], tile => land.has(tile)).size == land.size
}

test "a coast is on its own plate, beside the plate across the rift, and shares no spot" {
  map = from_seed(each(0..20))
  expect map.plates.size == 6 and map.rifts.size == 10
  for number in 0..20 {
    coast = map.coast(number)
    across = map.plates[map.coast(number ^ 1).plate].spots
    expect coast.spots.size >= 3
    for spot in coast.spots {
      expect map.plates[coast.plate].spots.has(spot) and map.coast_at(spot) == number
      expect across.any(other => other.steps_to(spot) == 1)
    }
  }
}

test "every spot that touches another plate is on a coast, of the shortest rift that it touches" (
  seed: u32,
) {
  set_time_limit(120s)
  map = from_seed(seed)
  for number, plate in map.plates {
    for spot in plate.spots {
      touched = map.rifts.filter(rift => {
        rift.borders(number) and rift.coasts.any(coast => {
          coast.plate != number
            and map.plates[coast.plate].spots.any(other => other.steps_to(spot) == 1)
        })
      })

      shortest = touched.map(rift => rift.seams.size).min()
      expect map.coast_at(spot).map(coast => map.rifts[coast / 2].seams.size) == shortest
    }
  }
}
