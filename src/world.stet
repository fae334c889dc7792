// A world's whole history, which a seed settles before the game begins.
import random
import ./bridges { Bridge }
import ./drift { Drift }
import ./grid { Layer, Point }
import ./islands { Island }
import ./pangaea { Pangaea }
import ./periods { Tick }

pub type World {
  pub readonly map: Pangaea,
  pub readonly motion: Drift,
  pub readonly bridges: List<Bridge>,
  pub readonly islands: List<Island>,
}
  // There's a bridge for each of the map's rifts.
  claim @map.plates.size == 6 and @map.rifts.size == 10 and @bridges.size == 10

  // Continents never run over each other.
  claim @motion.keeps_apart(@map.plates)

pub type Ground = plate(number: Size, spot: Point) | bridge(sinks: Int) | island(number: Size)

// The dry land at one tick. A tile that has none is sea.
pub type Terrain = Layer<Ground>

pub fn World.new(seed: Int) -> World {
  var rng = random.new(seed)
  loop {
    map = pangaea.generate(edit rng)
    motion = drift.plan(map, edit rng)
    spans = map.rifts.filter_map(rift => bridges.plan(map, motion, rift, edit rng))
    if spans.size == map.rifts.size and islands.plan(map, motion, spans) is some(ferries) {
      return World { map, motion, bridges: spans, islands: ferries }
    }
  }
}

// Where they meet, a plate covers a bridge, and a bridge covers an island.
pub fn World.terrain(self, tick: Tick) -> Terrain {
  var terrain = Layer.new<Ground>()
  for number, island in @islands {
    if tick < island.floats_at { continue }
    for tile in island.tiles(@map, @motion, tick) { terrain.put(tile, :island(number)) }
  }

  for number, rift in @map.rifts {
    for at, sinks in @bridges[number].sinks {
      if tick >= sinks { continue }
      for tile in @motion.stretch(rift, rift.seams[at], tick) {
        // Where strips overlap, the tile lasts as long as the last of them.
        if terrain.get(tile) is some(:bridge(later)) and later > sinks { continue }
        terrain.put(tile, :bridge(sinks))
      }
    }
  }

  for number, plate in @map.plates {
    for spot in plate.spots {
      terrain.put(@motion.locate(number, spot, tick), :plate(number, spot))
    }
  }

  terrain
}

// Where the ground under a tile has got to at this tick, given the terrain of the tick before.
pub fn World.carry(self, before: Terrain, tile: Point, tick: Tick) -> Point {
  match before.get(tile) {
    some(:plate(number, spot)) => @motion.locate(number, spot, tick)
    some(:island(number)) => @islands[number].carry(@map, @motion, tile, tick)
    some(:bridge(_)) | none => tile
  }
}
