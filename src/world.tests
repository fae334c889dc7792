import ./periods { last_tick }

fn can_cross(world: World, rift: Size, tick: Tick) -> Bool {
  terrain = world.terrain(tick)
  [near, far] = world.map.rifts[rift].coasts
  start = world.motion.locate(near.plate, near.spots[0], tick)

  // A way round by a third plate doesn't count.
  land = grid.reachable(start, tile => match terrain.get(tile) {
    some(:plate(number, _)) => number == near.plate or number == far.plate
    some(:bridge(_)) => true
    else => false
  })

  land.has(world.motion.locate(far.plate, far.spots[0], tick))
}

test "a rift can be crossed on foot until its bridge is gone" {
  world = World.new(each(0..8))
  for rift, bridge in world.bridges {
    for tick in 0..bridge.gone_at() { expect can_cross(world, rift, tick) }
  }
}

test "a bridge narrows before it goes, and none goes in the Permian" {
  for bridge in World.new(each(0..8)).bridges {
    expect bridge.sinks.count(tick => tick == bridge.gone_at()) == 1
    expect bridge.sinks.all(tick => tick > bridge.opens)
    expect periods.period_at(bridge.gone_at()) != :permian
  }
}

test "in the end, the sea parts every plate from its old neighbors" {
  world = World.new(each(0..8))
  for rift in 0..world.map.rifts.size { expect not can_cross(world, rift, last_tick) }
}
