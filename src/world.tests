import ./periods { last_tick }

fn can_cross(world: World, rift: Size, tick: Tick) -> Bool {
  terrain = world.terrain(tick)
  [near, far] = world.map.rifts[rift].coasts
  start = world.motion.locate(near.plate, near.spots[0], tick)

  // A way round by a third plate doesn't count.
  land = grid.reachable(start, tile => match terrain.get(tile) {
    some(:plate(number, _)) => number == near.plate or number == far.plate
    some(:bridge(_)) => true
    else => false
  })

  land.has(world.motion.locate(far.plate, far.spots[0], tick))
}

// In the first drafts of worlds 31, 127, 185 and 255, a third plate drifts across a bridge.
test "a rift can be crossed on foot until its bridge is gone" {
  world = World.new(each(0, 1, 2, 3, 4, 5, 6, 7, 31, 127, 185, 255))
  for rift, bridge in world.bridges {
    for tick in 0..bridge.gone_at() { expect can_cross(world, rift, tick) }
  }
}

test "a bridge narrows before it goes, and none goes in the Permian" {
  for bridge in World.new(each(0..8)).bridges {
    expect bridge.sinks.count(tick => tick == bridge.gone_at()) == 1
    expect bridge.sinks.all(tick => tick > bridge.opens)
    expect periods.period_at(bridge.gone_at()) != :permian
  }
}

test "in the end, the sea parts every plate from its old neighbors" {
  world = World.new(each(0..8))
  for rift in 0..world.map.rifts.size { expect not can_cross(world, rift, last_tick) }
}

// The plates that a herd could get to, taking a step or waiting as each of these ticks comes.
fn plates_in_reach(world: World, history: [Terrain], plate: Size, ticks: [Tick]) -> Set<Size> {
  start = world.motion.locate(plate, world.map.plates[plate].spots[0], ticks[0] - 1)
  var tiles = Set.of([start]), reached = Set<Size>()
  for tick in ticks {
    var next = Set<Point>()
    for tile in tiles {
      for step in grid.Direction.all.map(direction => tile.plus(direction.shift)) + [tile] {
        if history[tick - 1].get(step) is none { continue }
        carried = world.carry(history[tick - 1], step, tick)
        if history[tick].get(carried) is not none { _ = next.add(carried) }
        if history[tick].get(carried) is some(:plate(number, _)) { _ = reached.add(number) }
      }
    }

    if reached.size == world.map.plates.size { break }
    tiles = next
  }

  reached
}

fn history_of(world: World) -> List<Terrain> {
  List.filled_by(last_tick + 1, tick => world.terrain(tick))
}

fn ticks_after(from: Tick) -> List<Tick> { List.filled_by(last_tick - from, at => from + 1 + at) }

test "from any continent, a herd that sets out as the Cretaceous begins can get to any other" {
  world = World.new(each(0..8))
  history = history_of(world)
  for plate in 0..6 {
    expect plates_in_reach(world, history, plate, ticks_after(308)).size == 6
  }
}

test "no continent is cut off, even in the last 31 million years" {
  world = World.new(each(0..8))
  history = history_of(world)
  for plate in 0..6 {
    expect plates_in_reach(world, history, plate, ticks_after(490)).size >= 2
  }
}

// The game may end before a trip of several islands does, so this repeats the islands' last round
// trip, twice for each of them.
fn expect_islands_to_lead_everywhere(world: World) {
  history = history_of(world)
  expect grid.all_points().all(tile => history[466].get(tile) is not some(:bridge(_)))
  expect history[last_tick - 36] == history[last_tick]

  var ticks = ticks_after(466)
  for _ in 0..10 { ticks += ticks_after(last_tick - 36) }
  for plate in 0..6 {
    expect plates_in_reach(world, history, plate, ticks).size == 6
  }
}

// In worlds 64, 803 and 935, two of the widest rifts can't both have an island.
test "when all the bridges are gone, islands alone lead from any continent to any other" {
  seed = each(0, 1, 2, 3, 4, 5, 6, 7, 64, 803, 935, 99_999, 4_294_967_295)
  expect_islands_to_lead_everywhere(World.new(seed))
}

// `stet test --for 10m` tries new worlds each time.
test "any number gives a world that lasts the whole game, and whose islands lead everywhere" (
  seed: u32,
) {
  set_time_limit(120s)
  expect_islands_to_lead_everywhere(World.new(seed))
}

test "an island always has water to float in, and never jumps" {
  world = World.new(each(0, 1, 2, 3, 4, 5, 6, 7, 255, 933))
  for island in world.islands {
    for tick in island.floats_at..last_tick {
      here = island.tiles(world.map, world.motion, tick)[0]
      expect here.steps_to(island.tiles(world.map, world.motion, tick + 1)[0]) <= 3
    }
  }
}
