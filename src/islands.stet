// Drifting islands. When some of the bridges sink, a scrap of the last strip floats free. It drifts
// to and fro across the rift, and rests a while at each shore.
import graph { UnionFind }
import ./bridges { Bridge }
import ./drift { Drift }
import ./grid { Point }
import ./pangaea { Pangaea, Seam }
import ./periods { Tick, last_tick }

const ticks_at_shore = 8
const ticks_at_sea = 10
const ticks_one_way = ticks_at_shore + ticks_at_sea

// An island has two tiles: one that follows the seam, and another that's `beside` it.
pub data Island { rift: Size, seam: Seam, beside: Point, floats_at: Int }

// There are just enough islands to link all the plates, and they take the widest rifts that have a
// clear course. Returns none if too few rifts have one.
pub fn plan(map: Pangaea, motion: Drift, spans: [Bridge]) -> List<Island>? {
  proved require every rift in map.rifts { rift.is_between(map.plates) }
  claim if result is some(found) { link_all_plates(found, map) }
  claim if result is some(found) { never_collide(found, map, motion, spans) }

  widest_first = List
    .filled_by(map.rifts.size, number => number)
    .sorted_by(number => { -motion.gap(map.rifts[number], last_tick) })

  var linked = UnionFind.new(), islands = List<Island>()
  for number in widest_first {
    invariant every island in islands { island.rift < map.rifts.size }
    invariant never_collide(islands, map, motion, spans)
    invariant every camp: [Int] {
      if not any island in islands { leaves(island, map, camp) } {
        every plate: Int { camp.has(plate) == camp.has(linked.smallest_in_set(plate)) }
      }
    }

    rift = map.rifts[number]
    seam = rift.seams[spans[number].spine()]
    across = seam.1.minus(seam.0)
    beside = Point { x: across.y, y: across.x }
    island = Island { rift: number, seam, beside, floats_at: spans[number].gone_at() }
    if island.has_clear_course(map, motion, spans, islands)
        and linked.union(rift.coasts[0].plate, rift.coasts[1].plate) {
      islands.push(island)
    }
  }

  for plate in 0..map.plates.size {
    if linked.find(plate) != 0 { return none }
  }

  islands
}

// Whether it never runs into a plate, a bridge or one of the other islands.
fn Island.has_clear_course(
  self,
  map: Pangaea,
  motion: Drift,
  spans: [Bridge],
  others: [Island],
) -> Bool {
  claim if result {
    every tick: Tick { @misses_all(map, motion, spans, others, tick) }
  }

  for tick in @floats_at..=last_tick {
    if @lane(map, motion, tick) is none or @collides(map, motion, spans, others, tick) {
      return false
    }
  }

  true
}

fn Island.collides(
  self,
  map: Pangaea,
  motion: Drift,
  spans: [Bridge],
  others: [Island],
  tick: Tick,
) -> Bool {
  claim result or @misses_all(map, motion, spans, others, tick)

  for tile in @tiles(map, motion, tick) {
    if bridges.cover(spans, map, motion, tile, tick) { return true }
    for other in others {
      if tick >= other.floats_at and other.tiles(map, motion, tick).has(tile) { return true }
    }
  }

  false
}

// The water from the rift's first plate to its second, unless there's land in the way.
fn Island.lane(self, map: Pangaea, motion: Drift, tick: Tick) -> List<Point>? {
  claim if result is some(found) {
    found.size > 0
      and @touches_shore(map, motion, 0, found[0], tick)
      and @touches_shore(map, motion, 1, found[found.size - 1], tick)
  }

  rift = map.rifts[@rift]
  line = motion.stretch(rift, @seam, tick)
  near = try line.find_last_where(tile => motion.covers(map, rift.coasts[0].plate, tile, tick))
  far = try line.find_where(tile => motion.covers(map, rift.coasts[1].plate, tile, tick))
  if far <= near + 1 { return none }

  // The shores are the tiles of the line just beyond each end of the water.
  prove grid.are_neighbors(line[near], line[near + 1])
    and grid.are_neighbors(line[far], line[far - 1])
    and motion.is_on_plate(map, rift.coasts[0].plate, line[near], tick)
    and motion.is_on_plate(map, rift.coasts[1].plate, line[far], tick)

  water = line[near + 1..far]
  if water.all(tile => is_water(map, motion, tile, tick)) { copy water } else { none }
}

// The first tile follows the seam. The second is missing where there's no room for it.
pub fn Island.tiles(self, map: Pangaea, motion: Drift, tick: Tick) -> List<Point> {
  require tick >= @floats_at

  claim every tile in result {
    every plate in 0..map.plates.size { not motion.is_on_plate(map, plate, tile, tick) }
  }

  // In each round trip of 36 ticks, it rests a step from one shore, and then a step from the other.
  claim if 5 <= (tick - @floats_at) % 36 <= 13 { @touches_shore(map, motion, 1, result[0], tick) }
  claim if 23 <= (tick - @floats_at) % 36 <= 31 { @touches_shore(map, motion, 0, result[0], tick) }

  lane = @lane(map, motion, tick) else panic("an island has run aground")
  first = lane[((lane.size - 1) * progress(tick - @floats_at) + ticks_at_sea / 2) / ticks_at_sea]
  [first, first.plus(@beside)].filter(tile => is_water(map, motion, tile, tick))
}

// Where a rider who was on this tile a tick ago is now. One who loses their end of the island moves
// to the other, and isn't scraped off on the shore.
pub fn Island.carry(self, map: Pangaea, motion: Drift, tile: Point, tick: Tick) -> Point {
  require tick > @floats_at

  now = @tiles(map, motion, tick)
  if tile == @tiles(map, motion, tick - 1)[0] { now[0] } else { now[now.size - 1] }
}

fn is_water(map: Pangaea, motion: Drift, tile: Point, tick: Tick) -> Bool {
  for plate in 0..map.plates.size {
    if motion.covers(map, plate, tile, tick) { return false }
  }

  tile.is_on_map()
}

// How far across an island of this age is, from 0 to `ticks_at_sea`. It sets out from halfway.
fn progress(age: Int) -> Int {
  since_shore = age + ticks_at_shore + ticks_at_sea / 2
  sailed = max(since_shore % ticks_one_way - ticks_at_shore, 0)
  if since_shore / ticks_one_way % 2 == 0 { sailed } else { ticks_at_sea - sailed }
}

expect progress(0) == 5 and progress(5) == 10 and progress(13) == 10 and progress(14) == 9
expect progress(23) == 0 and progress(31) == 0 and progress(36) == 5

// The terms that the claims use.

// No island is ever on the same tile as a bridge or another island.
pub spec fn never_collide(islands: [Island], map: Pangaea, motion: Drift, spans: [Bridge]) -> Bool {
  every number in 0..islands.size {
    every tick: Tick {
      islands[number].misses_all(map, motion, spans, islands[..number], tick)
    }
  }
}

spec fn Island.misses_all(
  self,
  map: Pangaea,
  motion: Drift,
  spans: [Bridge],
  others: [Island],
  tick: Tick,
) -> Bool {
  if tick >= @floats_at and @tiles(map, motion, tick) returns tiles {
    every tile in tiles {
      bridges.miss(spans, map, motion, tile, tick)
        and every other in others { other.misses(map, motion, tile, tick) }
    }
  }
}

pub spec fn Island.misses(self, map: Pangaea, motion: Drift, tile: Point, tick: Tick) -> Bool {
  if tick >= @floats_at and @tiles(map, motion, tick) returns tiles { not tiles.has(tile) }
}

// However the plates are split into two camps, some island plies between the camps.
pub spec fn link_all_plates(islands: [Island], map: Pangaea) -> Bool {
  (every island in islands { island.rift < map.rifts.size }) and every camp: [Int] {
    if any plate in 0..map.plates.size { camp.has(plate) != camp.has(0) } {
      any island in islands { leaves(island, map, camp) }
    }
  }
}

spec fn leaves(island: Island, map: Pangaea, camp: [Int]) -> Bool {
  coasts = map.rifts[island.rift].coasts
  camp.has(coasts[0].plate) != camp.has(coasts[1].plate)
}

// Whether a tile is one step from the plate on this side of the island's rift.
spec fn Island.touches_shore(
  self,
  map: Pangaea,
  motion: Drift,
  side: Int,
  tile: Point,
  tick: Int,
) -> Bool {
  plate = map.rifts[@rift].coasts[side].plate
  any shore: Point {
    grid.are_neighbors(shore, tile) and motion.is_on_plate(map, plate, shore, tick)
  }
}
