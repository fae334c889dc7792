// Drifting islands. When some of the bridges sink, a scrap of the last strip floats free. It drifts
// to and fro across the rift, and rests a while at each shore.
import graph { UnionFind }
import ./bridges { Bridge }
import ./drift { Drift }
import ./grid { Point }
import ./pangaea { Pangaea, Seam }
import ./periods { Tick, last_tick }

const ticks_at_shore = 8
const ticks_at_sea = 10
const ticks_one_way = ticks_at_shore + ticks_at_sea

// An island has two tiles: one that follows the seam, and another that's `beside` it.
pub data Island { rift: Size, seam: Seam, beside: Point, floats_at: Int }

// There are just enough islands to link all the plates, and they take the widest rifts. Returns
// none if too few rifts have room for one.
pub fn plan(map: Pangaea, motion: Drift, spans: [Bridge]) -> List<Island>? {
  widest_first = List
    .filled_by(map.rifts.size, number => number)
    .sorted_by(number => { -motion.gap(map.rifts[number], last_tick) })

  var linked = UnionFind.new(), islands = List<Island>()
  for number in widest_first {
    rift = map.rifts[number]
    seam = rift.seams[spans[number].spine()]
    across = seam.1.minus(seam.0)
    beside = Point { x: across.y, y: across.x }
    island = Island { rift: number, seam, beside, floats_at: spans[number].gone_at() }
    if island.stays_afloat(map, motion)
        and linked.union(rift.coasts[0].plate, rift.coasts[1].plate) {
      islands.push(island)
    }
  }

  if islands.size == map.plates.size - 1 { islands } else { none }
}

fn Island.stays_afloat(self, map: Pangaea, motion: Drift) -> Bool {
  for tick in @floats_at..=last_tick {
    if @lane(map, motion, tick) is none { return false }
  }

  true
}

// The water from the rift's first plate to its second, unless there's land in the way.
fn Island.lane(self, map: Pangaea, motion: Drift, tick: Tick) -> List<Point>? {
  rift = map.rifts[@rift]
  line = motion.stretch(rift, @seam, tick)
  near = try line.find_last_where(tile => motion.covers(map, rift.coasts[0].plate, tile, tick))
  far = try line.find_where(tile => motion.covers(map, rift.coasts[1].plate, tile, tick))
  if far <= near + 1 { return none }

  water = line[near + 1..far]
  if water.all(tile => is_water(map, motion, tile, tick)) { copy water } else { none }
}

// The first tile follows the seam. The second is missing where there's no room for it.
pub fn Island.tiles(self, map: Pangaea, motion: Drift, tick: Tick) -> List<Point> {
  require tick >= @floats_at

  lane = @lane(map, motion, tick) else panic("an island has run aground")
  first = lane[((lane.size - 1) * progress(tick - @floats_at) + ticks_at_sea / 2) / ticks_at_sea]
  [first, first.plus(@beside)].filter(tile => is_water(map, motion, tile, tick))
}

// Where a rider who was on this tile a tick ago is now. One who loses their end of the island moves
// to the other, and isn't scraped off on the shore.
pub fn Island.carry(self, map: Pangaea, motion: Drift, tile: Point, tick: Tick) -> Point {
  require tick > @floats_at

  now = @tiles(map, motion, tick)
  if tile == @tiles(map, motion, tick - 1)[0] { now[0] } else { now[now.size - 1] }
}

fn is_water(map: Pangaea, motion: Drift, tile: Point, tick: Tick) -> Bool {
  for plate in 0..map.plates.size {
    if motion.covers(map, plate, tile, tick) { return false }
  }

  tile.is_on_map()
}

// How far across an island of this age is, from 0 to `ticks_at_sea`. It sets out from halfway.
fn progress(age: Int) -> Int {
  since_shore = age + ticks_at_shore + ticks_at_sea / 2
  sailed = max(since_shore % ticks_one_way - ticks_at_shore, 0)
  if since_shore / ticks_one_way % 2 == 0 { sailed } else { ticks_at_sea - sailed }
}

expect progress(0) == 5 and progress(5) == 10 and progress(13) == 10 and progress(14) == 9
expect progress(23) == 0 and progress(31) == 0 and progress(36) == 5
