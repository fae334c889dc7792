// A world's whole history, which a seed settles before the game begins.
import random
import ./bridges { Bridge }
import ./drift { Drift }
import ./grid { Layer, Point }
import ./islands { Island }
import ./pangaea { Pangaea, Rift }
import ./periods { Tick }

pub type World {
  pub readonly map: Pangaea,
  pub readonly motion: Drift,
  pub readonly bridges: List<Bridge>,
  pub readonly islands: List<Island>,
}
  // There's a bridge for each of the map's rifts.
  claim @map.plates.size == 6 and @map.rifts.size == 10 and @bridges.size == 10
  claim every rift in @map.rifts { rift.is_between(@map.plates) }

  // Continents never run over each other.
  claim @motion.keeps_apart(@map.plates)

  // Each bridge sinks in its proper time, and is clear until then. See `rift_can_be_crossed`.
  claim every rift in 0..10 { @bridges[rift].is_sound(@map, @motion, @map.rifts[rift]) }

  // No continent, or group of them, is left without an island to the rest.
  claim islands.link_all_plates(@islands, @map)

  // Nothing gets in an island's way. See `island_keeps_its_rider`.
  claim islands.never_collide(@islands, @map, @motion, @bridges)

pub type Ground = plate(number: Size, spot: Point) | bridge(sinks: Int) | island(number: Size)

// The dry land at one tick. A tile that has none is sea.
pub type Terrain = Layer<Ground>

pub fn World.new(seed: Int) -> World {
  var rng = random.new(seed)
  loop {
    map = pangaea.generate(edit rng)
    motion = drift.plan(map, edit rng)
    spans = map.rifts.filter_map(rift => bridges.plan(map, motion, rift, edit rng))
    if spans.size == map.rifts.size and islands.plan(map, motion, spans) is some(ferries) {
      return World { map, motion, bridges: spans, islands: ferries }
    }
  }
}

// Where they meet, a plate covers a bridge.
pub fn World.terrain(self, tick: Tick) -> Terrain {
  claim @shows_every_spot(result, tick) and @shows_no_stray_spot(result, tick)
  claim @shows_strips(result, @map.rifts.size, tick)
  claim @shows_islands(result, @islands.size, tick)

  var terrain = Layer.new<Ground>()
  @lay_islands(edit terrain, tick)
  @lay_bridges(edit terrain, tick)
  @lay_plates(edit terrain, tick)
  terrain
}

fn World.lay_islands(self, edit terrain: Terrain, tick: Tick) {
  proved require has_no_plate(terrain)
  claim has_no_plate(terrain)
  claim @shows_islands(terrain, @islands.size, tick)

  for number, island in @islands {
    if tick < island.floats_at { continue }
    tiles = island.tiles(@map, @motion, tick)
    prove every tile in tiles {
      every earlier in 0..number { @islands[earlier].misses(@map, @motion, tile, tick) }
    }

    for at, tile in tiles {
      invariant @shows_islands(terrain, number, tick)
      invariant every done in tiles[..at] { terrain.get(done) == some(:island(number)) }

      terrain.put(tile, :island(number))
    }
  }
}

fn World.lay_bridges(self, edit terrain: Terrain, tick: Tick) {
  proved require has_no_plate(terrain)
  claim has_no_plate(terrain)
  claim @shows_strips(terrain, @map.rifts.size, tick)
  claim every tile: Point {
    if bridges.miss(@bridges, @map, @motion, tile, tick) {
      terrain.get(tile) == (old terrain).get(tile)
    }
  }

  for number, rift in @map.rifts {
    for at, sinks in @bridges[number].sinks {
      if tick < sinks {
        lay_strip(edit terrain, @motion.stretch(rift, rift.seams[at], tick), sinks)
      }
    }
  }
}

fn lay_strip(edit terrain: Terrain, strip: [Point], sinks: Int) {
  proved require has_no_plate(terrain)
  claim has_no_plate(terrain) and keeps_firm(old terrain, terrain)
  claim every tile in strip { is_firm(terrain, tile) }
  claim every tile: Point {
    strip.has(tile) or terrain.get(tile) == (old terrain).get(tile)
  }

  for tile in strip {
    // Where strips overlap, the tile lasts as long as the last of them.
    if terrain.get(tile) is some(:bridge(later)) and later > sinks { continue }
    terrain.put(tile, :bridge(sinks))
  }
}

fn World.lay_plates(self, edit terrain: Terrain, tick: Tick) {
  proved require has_no_plate(terrain)
  claim @shows_every_spot(terrain, tick) and @shows_no_stray_spot(terrain, tick)
  claim keeps_firm(old terrain, terrain)
  claim every tile: Point {
    terrain.get(tile) is some(:plate(_, _)) or terrain.get(tile) == (old terrain).get(tile)
  }

  for number, plate in @map.plates {
    invariant @shows_no_stray_spot(terrain, tick)

    for at, spot in plate.spots {
      invariant every done in 0..number {
        @shows_spots(terrain, done, @map.plates[done].spots, tick)
      }

      invariant @shows_spots(terrain, number, plate.spots[..at], tick)

      terrain.put(@motion.locate(number, spot, tick), :plate(number, spot))
    }
  }
}

// Where the ground under a tile has got to at this tick, given the terrain of the tick before.
pub fn World.carry(self, before: Terrain, tile: Point, tick: Tick) -> Point {
  match before.get(tile) {
    some(:plate(number, spot)) => @motion.locate(number, spot, tick)
    some(:island(number)) => @islands[number].carry(@map, @motion, tile, tick)
    some(:bridge(sinks)) if tick < sinks => @follow_strip(tile, sinks, tick)
    some(:bridge(_)) | none => tile
  }
}

// A strip swings as its plates move, so this finds the nearest tile of one that sinks at this time.
fn World.follow_strip(self, tile: Point, sinks: Int, tick: Tick) -> Point {
  require tick < sinks
  claim @is_on_strip(result, tick)

  var tiles = List<Point>()
  for number, rift in @map.rifts {
    invariant every found in tiles { @is_on_strip(found, tick) }

    for at, time in @bridges[number].sinks {
      if time == sinks { tiles.append(@motion.stretch(rift, rift.seams[at], tick)) }
    }
  }

  tiles.min_by(other => other.steps_to(tile)) else panic("no strip sinks at that time")
}

// A bridge never drops its rider in the sea before its time.
pub proof fn bridge_holds_until_it_sinks(earth: World, before: Terrain, tile: Point, tick: Tick) {
  require before.get(tile) is some(:bridge(sinks)) and tick < sinks
  claim if earth.terrain(tick) returns after and earth.carry(before, tile, tick) returns carried {
    after.get(carried) is not none
  }
}

// An island never loses its rider, whether to the sea, a shore, a bridge or another island.
pub proof fn island_keeps_its_rider(earth: World, before: Terrain, tile: Point, tick: Tick) {
  require before.get(tile) is some(:island(_))
  claim if earth.terrain(tick) returns after and earth.carry(before, tile, tick) returns carried {
    after.get(carried) == before.get(tile)
  }
}

// Until its bridge is gone, a rift's spine is a dry walk from one of its plates to the other, which
// sets foot on no third plate.
pub proof fn rift_can_be_crossed(earth: World, number: Size, tick: Tick) {
  require number < earth.bridges.size, tick < earth.bridges[number].gone_at()

  spec rift = earth.map.rifts[number]
  spec spine = earth.bridges[number].spine()
  claim if earth.terrain(tick) returns terrain
      and earth.motion.stretch(rift, rift.seams[spine], tick) returns walk {
    is_crossing(walk, rift, terrain)
  }

  if earth.terrain(tick) returns terrain
      and earth.motion.stretch(rift, rift.seams[spine], tick) returns walk {
    // The walk's ends are spots of the rift's plates, and a plate that shows on it is really there,
    // which `Bridge.is_sound` rules out for a third one.
    prove rift.is_between(earth.map.plates)
    prove every tile in walk {
      if terrain.get(tile) is some(:plate(plate, _)) {
        earth.motion.is_on_plate(earth.map, plate, tile, tick)
      }
    }

    prove every tile in walk {
      if terrain.get(tile) is some(:plate(plate, _)) { rift.borders(plate) }
    }
  }
}

// The terms that the claims use.

spec fn is_crossing(walk: [Point], rift: Rift, terrain: Terrain) -> Bool {
  grid.is_walk(walk)
    and terrain.get(walk[0]) is some(:plate(near, _))
    and near == rift.coasts[0].plate
    and terrain.get(walk[walk.size - 1]) is some(:plate(far, _))
    and far == rift.coasts[1].plate
    and every tile in walk {
      match terrain.get(tile) {
        some(:plate(plate, _)) => plate == rift.coasts[0].plate or plate == rift.coasts[1].plate
        some(:bridge(_)) => true
        some(:island(_)) | none => false
      }
    }
}

// Each spot of each plate is on the tile to which it has drifted.
pub spec fn World.shows_every_spot(self, terrain: Terrain, tick: Int) -> Bool {
  every plate in 0..@map.plates.size {
    @shows_spots(terrain, plate, @map.plates[plate].spots, tick)
  }
}

spec fn World.shows_spots(self, terrain: Terrain, plate: Int, spots: [Point], tick: Int) -> Bool {
  every spot in spots {
    every tile: Point {
      if @motion.takes(plate, spot, tile, tick) {
        terrain.get(tile) is some(:plate(number, shown)) and number == plate and shown == spot
      }
    }
  }
}

// No spot is anywhere else.
pub spec fn World.shows_no_stray_spot(self, terrain: Terrain, tick: Int) -> Bool {
  every tile: Point {
    if terrain.get(tile) is some(:plate(plate, spot)) {
      plate < @map.plates.size
        and @map.plates[plate].spots.has(spot)
        and @motion.takes(plate, spot, tile, tick)
    }
  }
}

spec fn has_no_plate(terrain: Terrain) -> Bool {
  every tile: Point { terrain.get(tile) is not some(:plate(_, _)) }
}

// In this many of the rifts, each strip that hasn't sunk is firm from end to end.
spec fn World.shows_strips(self, terrain: Terrain, rifts: Int, tick: Tick) -> Bool {
  every rift in 0..rifts {
    every seam in 0..@bridges[rift].sinks.size { @shows_strip(terrain, rift, seam, tick) }
  }
}

spec fn World.shows_strip(self, terrain: Terrain, number: Int, seam: Int, tick: Tick) -> Bool {
  rift = @map.rifts[number]
  if tick < @bridges[number].sinks[seam]
      and @motion.stretch(rift, rift.seams[seam], tick) returns strip {
    every tile in strip { is_firm(terrain, tile) }
  }
}

// The tile is firm in any terrain that has all of this tick's strips.
spec fn World.is_on_strip(self, tile: Point, tick: Tick) -> Bool {
  every terrain: Terrain {
    if @shows_strips(terrain, @map.rifts.size, tick) { is_firm(terrain, tile) }
  }
}

// Of this many islands, each that's afloat is in plain sight from end to end.
spec fn World.shows_islands(self, terrain: Terrain, count: Int, tick: Tick) -> Bool {
  every number in 0..count {
    if tick >= @islands[number].floats_at
        and @islands[number].tiles(@map, @motion, tick) returns tiles {
      every tile in tiles {
        terrain.get(tile) is some(:island(shown)) and shown == number
      }
    }
  }
}

spec fn is_firm(terrain: Terrain, tile: Point) -> Bool {
  terrain.get(tile) is some(:plate(_, _)) | some(:bridge(_))
}

spec fn keeps_firm(before: Terrain, after: Terrain) -> Bool {
  every tile: Point {
    if is_firm(before, tile) { is_firm(after, tile) }
  }
}
