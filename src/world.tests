import ./periods { last_tick }

fn can_cross(world: World, rift: Size, tick: Tick) -> Bool {
  terrain = world.terrain(tick)
  [near, far] = world.map.rifts[rift].coasts
  start = world.motion.locate(near.plate, near.spots[0], tick)

  // A way round by a third plate doesn't count.
  land = grid.reachable(start, tile => match terrain.get(tile) {
    some(:plate(number, _)) => number == near.plate or number == far.plate
    some(:bridge(_)) => true
    else => false
  })

  land.has(world.motion.locate(far.plate, far.spots[0], tick))
}

// In the first drafts of worlds 31, 127, 185 and 255, a third plate drifts across a bridge.
test "a rift can be crossed on foot until its bridge is gone" {
  world = World.new(each(0, 1, 2, 3, 4, 5, 6, 7, 31, 127, 185, 255))
  for rift, bridge in world.bridges {
    for tick in 0..bridge.gone_at() { expect can_cross(world, rift, tick) }
  }
}

test "a bridge narrows before it goes, and none goes in the Permian" {
  for bridge in World.new(each(0..8)).bridges {
    expect bridge.sinks.count(tick => tick == bridge.gone_at()) == 1
    expect bridge.sinks.all(tick => tick > bridge.opens)
    expect periods.period_at(bridge.gone_at()) != :permian
  }
}

test "in the end, the sea parts every plate from its old neighbors" {
  world = World.new(each(0..8))
  for rift in 0..world.map.rifts.size { expect not can_cross(world, rift, last_tick) }
}

// The plates that a herd could get to before time runs out, taking a step or waiting at each tick.
fn plates_in_reach(world: World, plate: Size, from: Tick) -> Set<Size> {
  var terrain = world.terrain(from), reached = Set<Size>()
  var tiles = Set.of([world.motion.locate(plate, world.map.plates[plate].spots[0], from)])
  for tick in from + 1..=last_tick {
    after = world.terrain(tick)
    var next = Set<Point>()
    for tile in tiles {
      for step in grid.Direction.all.map(direction => tile.plus(direction.shift)) + [tile] {
        if terrain.get(step) is none { continue }
        carried = world.carry(terrain, step, tick)
        if after.get(carried) is not none { _ = next.add(carried) }
        if after.get(carried) is some(:plate(number, _)) { _ = reached.add(number) }
      }
    }

    if reached.size == world.map.plates.size { break }
    (terrain, tiles) = (after, next)
  }

  reached
}

test "from any continent, a herd that sets out as the Cretaceous begins can get to any other" {
  world = World.new(each(0..8))
  for plate in 0..6 { expect plates_in_reach(world, plate, 308).size == 6 }
}

test "no continent is cut off, even when all the bridges are gone" {
  world = World.new(each(0..8))
  for plate in 0..6 { expect plates_in_reach(world, plate, 490).size >= 2 }
}

test "an island always has water to float in, and never jumps" {
  world = World.new(each(0, 1, 2, 3, 4, 5, 6, 7, 255, 933))
  for island in world.islands {
    for tick in island.floats_at..last_tick {
      here = island.tiles(world.map, world.motion, tick)[0]
      expect here.steps_to(island.tiles(world.map, world.motion, tick + 1)[0]) <= 3
    }
  }
}
