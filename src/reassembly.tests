import graph { UnionFind }
import random
import ./fossils { Bed }
import ./periods { Period, last_tick }
import ./world { World }

fn today(earth: World) -> List<Point> {
  List.filled_by(earth.map.plates.size, plate => earth.motion.shift(plate, last_tick))
}

// Each entry is two coasts that get the same beds, with their period and number.
fn plan_for(earth: World, pairs: [(Size, Size, Period, Size)]) -> List<Join> {
  var beds = List<Bed>()
  for (one, other, period, count) in pairs {
    for number in [one, other] {
      coast = earth.map.coast(number)
      for spot in coast.spots[..count] { beds.push(Bed { plate: coast.plate, spot, period }) }
    }
  }

  plan(earth.map, today(earth), Survey.new(earth.map, beds))
}

test "when every coast is rejoined, the supercontinent is whole again in the middle of the map" {
  earth = World.new(each(0..6))
  joins = plan_for(
    earth,
    List.filled_by(10, rift => (2 * rift, 2 * rift + 1, Period.all[rift % 5], 1 + rift / 5)),
  )
  expect joins.map(join => join.shared_beds) == [2, 2, 2, 2, 2, 1, 1, 1, 1, 1]

  shifts = joins[9].shifts
  expect shifts.all(shift => shift == shifts[0]) and shifts[0].steps_to(grid.no_shift) <= 2
  expect earth.map.plates.all(plate => plate.spots.all(spot => spot.plus(shifts[0]).is_on_map()))
}

test "a join that has room moves its own two plates, and no others" {
  earth = World.new(1)
  rift = each(0..10)
  [join] = plan_for(earth, [(2 * rift, 2 * rift + 1, :jurassic, 1)]) else panic("it isn't one join")
  [near, far] = earth.map.rifts[rift].coasts
  expect join.shifts[near.plate] == join.shifts[far.plate]
  for plate, shift in today(earth) {
    if plate != near.plate and plate != far.plate { expect join.shifts[plate] == shift }
  }
}

// The land that these joins make has no room among the other plates. In world 233, they can't all
// be moved aside from its best place, either.
test "right joins pile up no land" {
  (seed, rifts): (Int, List<Size>) = each((6, [0, 1, 2]), (233, [0, 1, 4, 5]))
  earth = World.new(seed)
  pairs: List<(Size, Size, Period, Size)> =
    List.filled_by(rifts.size, at => (2 * rifts[at], 2 * rifts[at] + 1, Period.all[at], 1))
  var covered = Set<Point>()
  for plate, shift in plan_for(earth, pairs)[rifts.size - 1].shifts {
    for spot in earth.map.plates[plate].spots { expect covered.add(spot.plus(shift)) }
  }
}

test "after any joins, plates overlap only where wrong ones have made them one piece" (seed: u32) {
  set_time_limit(120s)
  earth = World.new(seed)
  var rng = random.new(seed), rifts = List.filled_by(10, rift => rift)
  rng.shuffle(edit rifts)
  var coasts = List.filled_by(20, at => Size(2 * rifts[at / 2] + at % 2))
  are_right = each(true, false)
  if not are_right { rng.shuffle(edit coasts) }

  joins = plan_for(
    earth,
    List.filled_by(10, at => (coasts[2 * at], coasts[2 * at + 1], Period.all[at % 5], 1 + at / 5)),
  )
  expect joins.size == 10

  var pieces = UnionFind.new()
  for join in joins {
    _ = pieces.union(earth.map.coast(join.coasts.0).plate, earth.map.coast(join.coasts.1).plate)
    var owners = Map<Point, Int>()
    for plate, shift in join.shifts {
      for tile in earth.map.plates[plate].spots.map(spot => spot.plus(shift)) {
        if are_right { expect tile.is_on_map() and not owners.has(tile) }
        piece = pieces.find(plate)
        expect owners.get_or_insert(tile, piece) == piece
      }
    }
  }
}

test "a wrong join is carried out too, and the true map doesn't put it right" {
  earth = World.new(1)
  [join] = plan_for(earth, [(0, 2, :jurassic, 1)]) else panic("it isn't one join")
  (here, there) = (earth.map.coast(0).plate, earth.map.coast(2).plate)
  expect join.shifts[here] != join.shifts[there]

  shore = landmark(earth.map, 0).0.plus(join.shifts[here])
  expect shore.steps_to(landmark(earth.map, 2).0.plus(join.shifts[there])) == 1
}

test "a tie moves nothing" {
  expect plan_for(World.new(1), [(0, 1, :permian, 2), (2, 3, :permian, 2)]).is_empty()
}
