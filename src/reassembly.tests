import ./fossils { Bed }
import ./periods { Period, last_tick }
import ./world { World }

fn today(earth: World) -> List<Point> {
  List.filled_by(earth.map.plates.size, plate => earth.motion.shift(plate, last_tick))
}

// Each entry is two coasts that get the same beds, with their period and number.
fn plan_for(earth: World, pairs: [(Size, Size, Period, Size)]) -> List<Join> {
  var beds = List<Bed>()
  for (one, other, period, count) in pairs {
    for number in [one, other] {
      coast = earth.map.coast(number)
      for spot in coast.spots[..count] { beds.push(Bed { plate: coast.plate, spot, period }) }
    }
  }

  plan(earth.map, today(earth), Survey.new(earth.map, beds))
}

test "when every coast is rejoined, the supercontinent is whole again in the middle of the map" {
  earth = World.new(each(0..6))
  joins = plan_for(
    earth,
    List.filled_by(10, rift => (2 * rift, 2 * rift + 1, Period.all[rift % 5], 1 + rift / 5)),
  )
  expect joins.map(join => join.shared_beds) == [2, 2, 2, 2, 2, 1, 1, 1, 1, 1]

  shifts = joins[9].shifts
  expect shifts.all(shift => shift == shifts[0]) and shifts[0].steps_to(grid.no_shift) <= 2
  expect earth.map.plates.all(plate => plate.spots.all(spot => spot.plus(shifts[0]).is_on_map()))
}

test "a join moves its own two plates, and no others" {
  earth = World.new(1)
  rift = each(0..10)
  [join] = plan_for(earth, [(2 * rift, 2 * rift + 1, :jurassic, 1)]) else panic("it isn't one join")
  [near, far] = earth.map.rifts[rift].coasts
  expect join.shifts[near.plate] == join.shifts[far.plate]
  for plate, shift in today(earth) {
    if plate != near.plate and plate != far.plate { expect join.shifts[plate] == shift }
  }
}

// In this world, the land that these three joins make has no room among the other plates.
test "right joins pile up no land" {
  earth = World.new(6)
  joins = plan_for(earth, [(0, 1, :permian, 1), (2, 3, :triassic, 1), (4, 5, :jurassic, 1)])
  var covered = Set<Point>()
  for plate, shift in joins[2].shifts {
    for spot in earth.map.plates[plate].spots { expect covered.add(spot.plus(shift)) }
  }
}

test "a wrong join is carried out too, and the true map doesn't put it right" {
  earth = World.new(1)
  [join] = plan_for(earth, [(0, 2, :jurassic, 1)]) else panic("it isn't one join")
  (here, there) = (earth.map.coast(0).plate, earth.map.coast(2).plate)
  expect join.shifts[here] != join.shifts[there]

  shore = landmark(earth.map, 0).0.plus(join.shifts[here])
  expect shore.steps_to(landmark(earth.map, 2).0.plus(join.shifts[there])) == 1
}

test "a tie moves nothing" {
  expect plan_for(World.new(1), [(0, 1, :permian, 2), (2, 3, :permian, 2)]).is_empty()
}
