// The herd: a leader, and a few followers who walk in its tracks.
import ./grid { Point, steps_between }
import ./periods { Tick }
import ./world { Terrain, World }

const follower_count = 3

pub data Herd { leader: Point, followers: List<Point>, faces_west: Bool = false }

pub fn Herd.new(at: Point) -> Herd {
  Herd { leader: at, followers: List.filled(follower_count, at) }
}

pub fn Herd.walk_to(edit self, tile: Point) {
  if tile.x != @leader.x { @faces_west = tile.x < @leader.x }
  @followers.insert(0, @leader)
  @followers.truncate(follower_count)
  @leader = tile
}

// The followers come too, since there are no tracks for them to follow.
pub fn Herd.cross_to(edit self, tile: Point) {
  @walk_to(tile)
  @followers = List.filled(follower_count, tile)
}

// Moves the herd with the ground, from the terrain `before` this tick to the terrain `after` it.
pub fn Herd.ride(edit self, earth: World, tick: Tick, before: Terrain, after: Terrain) {
  claim @is_dry(after)
  claim is_landing(after, earth.carry(before, old @leader, tick), @leader)

  @leader = landing(after, earth.carry(before, @leader, tick))

  // A follower that would be left behind, or in the sea, huddles up to the one ahead.
  var ahead = @leader
  for edit follower in @followers {
    follower = earth.carry(before, follower, tick)
    if follower.steps_to(ahead) > 1 or after.get(follower) is none { follower = ahead }
    ahead = follower
  }
}

fn landing(terrain: Terrain, tile: Point) -> Point {
  claim is_landing(terrain, tile, result)

  if terrain.get(tile) is not none { return tile }
  land =
    grid.all_points().filter(other => terrain.get(other) is some(:plate(_, _)) | some(:island(_)))
  land.min_by(other => other.steps_to(tile)) else panic("there's no land")
}

// The terms that the claims use.

pub spec fn Herd.is_dry(self, terrain: Terrain) -> Bool {
  terrain.get(@leader) is not none and every tile in @followers { terrain.get(tile) is not none }
}

// A herd on dry ground stays there. One in the sea gets to the nearest ground that will never sink.
spec fn is_landing(terrain: Terrain, from: Point, land: Point) -> Bool {
  if terrain.get(from) is not none { return land == from }
  never_sinks(terrain, land) and every other: Point {
    if never_sinks(terrain, other) { steps_between(from, land) <= steps_between(from, other) }
  }
}

spec fn never_sinks(terrain: Terrain, tile: Point) -> Bool {
  terrain.get(tile) is some(ground) and ground is not :bridge(_)
}
