// How the plates move. One after another they set off for the edge of the map, a tile at a time.
import random { Rng }
import ./grid { Layer, Point }
import ./pangaea { Pangaea, Plate, Rift, Seam }
import ./periods { Tick, last_tick }

const first_departure = 6
const ticks_between_departures = 42
const ticks_per_shift = 24

// For each tick, how far each plate is from where it began.
pub type Drift { shifts: List<List<Point>> }

pub fn Drift.shift(self, plate: Size, tick: Tick) -> Point { @shifts[tick][plate] }

// The tile where a spot on a plate is at this tick.
pub fn Drift.locate(self, plate: Size, spot: Point, tick: Tick) -> Point {
  spot.plus(@shift(plate, tick))
}

// Whether a plate is on this tile at this tick.
pub fn Drift.covers(self, map: Pangaea, plate: Size, tile: Point, tick: Tick) -> Bool {
  map.plates[plate].spots.has(tile.minus(@shift(plate, tick)))
}

// The tiles from one side of a seam to the other. The first and the last are on the rift's plates.
pub fn Drift.stretch(self, rift: Rift, seam: Seam, tick: Tick) -> List<Point> {
  grid.path(
    @locate(rift.coasts[0].plate, seam.0, tick),
    @locate(rift.coasts[1].plate, seam.1, tick),
  )
}

// How far a rift's plates have moved from each other.
pub fn Drift.gap(self, rift: Rift, tick: Tick) -> Int {
  @shift(rift.coasts[0].plate, tick).steps_to(@shift(rift.coasts[1].plate, tick))
}

pub fn plan(map: Pangaea, edit rng: Rng) -> Drift {
  proved require pangaea.share_no_spot(map.plates)
  claim result.keeps_apart(map.plates)

  goals = map.plates.map(plate => goal_of(plate))
  var leavers =
    List.filled_by(goals.size, plate => plate).filter(plate => goals[plate] != grid.no_shift)
  rng.shuffle(edit leavers)

  var now = List.filled(goals.size, grid.no_shift), shifts = List<List<Point>>()
  for tick in 0..=last_tick {
    invariant shifts.size == tick and are_apart(map.plates, now)

    for turn, plate in leavers {
      invariant are_apart(map.plates, now)

      since = tick - first_departure - turn * ticks_between_departures
      if since < 0 or since % ticks_per_shift != 0 { continue }
      options = shifts_toward(now[plate], goals[plate])
      if options.first_where(shift => has_room(map, now, plate, shift)) is some(shift) {
        now[plate] = shift
      }
    }

    shifts.push(now)
  }

  Drift { shifts }
}

// The shift that takes a plate straight out from the map's center, as far as it fits. A plate in
// the middle stays where it is.
fn goal_of(plate: Plate) -> Point {
  if plate.spots.has(grid.center) { return grid.no_shift }

  outward = grid.middle_of(plate.spots).minus(grid.center)
  Point {
    x: farthest(outward.x, x => fits_on_map(plate, Point { x, y: 0 })),
    y: farthest(outward.y, y => fits_on_map(plate, Point { x: 0, y })),
  }
}

// Goes from 0 toward `wanted` for as long as it fits.
fn farthest(wanted: Int, fits: fn(Int) -> Bool) -> Int {
  var reached = 0
  while reached != wanted and fits(reached + wanted.sign()) { reached += wanted.sign() }
  reached
}

fn fits_on_map(plate: Plate, shift: Point) -> Bool {
  plate.spots.all(spot => spot.plus(shift).is_on_map())
}

// The shifts that are one tile nearer the goal, with the one that keeps the straighter course
// first.
fn shifts_toward(now: Point, goal: Point) -> List<Point> {
  left = goal.minus(now)
  options = [Point { ..now, x: now.x + left.x.sign() }, Point { ..now, y: now.y + left.y.sign() }]
  options
    .filter(shift => shift != now)
    .sorted_by(shift => (shift.x * goal.y - shift.y * goal.x).abs())
}

fn has_room(map: Pangaea, shifts: [Point], mover: Size, shift: Point) -> Bool {
  require shifts.size == map.plates.size, mover < map.plates.size
  claim if result {
    every other in 0..map.plates.size {
      if other != mover {
        misses(map.plates[mover], shift, map.plates[other], shifts[other])
      }
    }
  }

  var others = Layer.new<Size>()
  for number, plate in map.plates {
    if number == mover { continue }
    for spot in plate.spots {
      invariant every done in 0..number {
        if done != mover { marks(others, map.plates[done].spots, shifts[done]) }
      }

      others.put(spot.plus(shifts[number]), number)
    }
  }

  map.plates[mover].spots.all(spot => others.get(spot.plus(shift)) is none)
}

// The terms that the claims use.

// Whether one of a plate's spots has drifted to this tile.
pub spec fn Drift.is_on_plate(self, map: Pangaea, plate: Int, tile: Point, tick: Int) -> Bool {
  any spot in map.plates[plate].spots { @takes(plate, spot, tile, tick) }
}

pub spec fn Drift.takes(self, plate: Int, spot: Point, tile: Point, tick: Int) -> Bool {
  tile.x == spot.x + @shifts[tick][plate].x and tile.y == spot.y + @shifts[tick][plate].y
}

// At no tick is any tile under two plates.
pub spec fn Drift.keeps_apart(self, plates: [Plate]) -> Bool {
  @shifts.size == last_tick + 1 and every now in @shifts { are_apart(plates, now) }
}

spec fn are_apart(plates: [Plate], shifts: [Point]) -> Bool {
  shifts.size == plates.size and every one in 0..plates.size {
    every other in 0..plates.size {
      if one != other {
        misses(plates[one], shifts[one], plates[other], shifts[other])
      }
    }
  }
}

spec fn misses(one: Plate, shift: Point, other: Plate, other_shift: Point) -> Bool {
  every a in one.spots {
    every b in other.spots {
      a.x + shift.x != b.x + other_shift.x or a.y + shift.y != b.y + other_shift.y
    }
  }
}

spec fn marks(layer: Layer<Size>, spots: [Point], shift: Point) -> Bool {
  every spot in spots { layer.at(spot.x + shift.x, spot.y + shift.y) is not none }
}
