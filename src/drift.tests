import random

fn from_seed(seed: Int) -> (Pangaea, Drift) {
  var rng = random.new(seed)
  map = pangaea.generate(edit rng)
  (map, plan(map, edit rng))
}

test "the plates start together, and move at most a tile at a time" {
  (map, drift) = from_seed(each(0..10))
  for plate in 0..map.plates.size {
    expect drift.shift(plate, 0) == grid.no_shift
    for tick in 0..last_tick {
      expect drift.shift(plate, tick).steps_to(drift.shift(plate, tick + 1)) <= 1
    }
  }
}

test "plates stay on the map, and never run over each other" {
  (map, drift) = from_seed(each(0..10))
  for tick in 0..=last_tick {
    var covered = Set<Point>()
    for number, plate in map.plates {
      for spot in plate.spots {
        tile = drift.locate(number, spot, tick)
        expect tile.is_on_map() and covered.add(tile)
      }
    }
  }
}
