// The herd: a leader, and a few followers who walk in its tracks.
import ./grid { Point, steps_between }
import ./periods { Tick }
import ./world { Terrain, World }

const follower_count = 3

pub data Herd { leader: Point, followers: List<Point>, faces_west: Bool = false }

pub fn Herd.new(at: Point) -> Herd {
  Herd { leader: at, followers: List.filled(follower_count, at) }
}

pub fn Herd.walk_to(edit self, tile: Point) {
  if tile.x != @leader.x { @faces_west = tile.x < @leader.x }
  @followers.insert(0, @leader)
  @followers.truncate(follower_count)
  @leader = tile
}

// Moves the herd with the ground, from the terrain `before` this tick to the terrain `after` it.
pub fn Herd.ride(edit self, earth: World, tick: Tick, before: Terrain, after: Terrain) {
  claim @is_dry(after)
  claim is_nearest_land(after, earth.carry(before, old @leader, tick), @leader)

  @leader = nearest_land(after, earth.carry(before, @leader, tick))

  // A follower that would be left behind, or in the sea, huddles up to the one ahead.
  var ahead = @leader
  for edit follower in @followers {
    follower = earth.carry(before, follower, tick)
    if follower.steps_to(ahead) > 1 or after.get(follower) is none { follower = ahead }
    ahead = follower
  }
}

fn nearest_land(terrain: Terrain, tile: Point) -> Point {
  claim is_nearest_land(terrain, tile, result)

  if terrain.get(tile) is not none { return tile }
  land = grid.all_points().filter(other => terrain.get(other) is not none)
  land.min_by(other => other.steps_to(tile)) else panic("there's no land")
}

// The terms that the claims use.

pub spec fn Herd.is_dry(self, terrain: Terrain) -> Bool {
  terrain.get(@leader) is not none and every tile in @followers { terrain.get(tile) is not none }
}

// A tile that's dry is its own nearest land.
spec fn is_nearest_land(terrain: Terrain, from: Point, land: Point) -> Bool {
  terrain.get(land) is not none and every other: Point {
    if terrain.get(other) is not none { steps_between(from, land) <= steps_between(from, other) }
  }
}
