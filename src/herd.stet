// How the herd stands: its leader, a few followers who walk in its tracks, and any rest.
import ./grid { Point, steps_between }
import ./periods { Tick }
import ./world { Terrain, World }

const follower_count = 3

pub data Herd {
  leader: Point,
  followers: List<Point>,
  faces_west: Bool = false,
  rest: Rest? = none,
}

// A time for which the herd has to stand still. If it's struggling ashore, `sank_at` is when the
// ground sank.
pub data Rest { ticks_left: Size, sank_at: Tick? = none } where ticks_left > 0

// What the herd does with a tick.
pub type Step = stay | walk_to(Point) | cross_to(Point)

pub fn Herd.new(at: Point) -> Herd {
  Herd { leader: at, followers: List.filled(follower_count, at) }
}

pub fn Herd.is_resting(self) -> Bool { @rest is not none }

pub fn Herd.rest_for(edit self, ticks: Size) {
  proved require ticks > 0

  @rest = Rest { ticks_left: ticks }
}

// Takes a tick off the rest, if there is one.
pub fn Herd.count_down_rest(edit self) {
  rest = @rest else return
  @rest = if rest.ticks_left > 1 { Rest { ..rest, ticks_left: rest.ticks_left - 1 } } else { none }
}

pub fn Herd.take_step(edit self, step: Step) {
  claim @leader == (old self).leader_after(step) and @rest == old @rest

  match step {
    :stay => {}
    :walk_to(tile) => @walk_to(tile)
    :cross_to(tile) => @cross_to(tile)
  }
}

pub fn Herd.walk_to(edit self, tile: Point) {
  if tile.x != @leader.x { @faces_west = tile.x < @leader.x }
  @followers.insert(0, @leader)
  @followers.truncate(follower_count)
  @leader = tile
}

// The followers come too, since there are no tracks for them to follow.
pub fn Herd.cross_to(edit self, tile: Point) {
  @walk_to(tile)
  @followers = List.filled(follower_count, tile)
}

// Moves the herd with the ground, from the terrain `before` this tick to the terrain `after` it.
pub fn Herd.ride(edit self, earth: World, tick: Tick, before: Terrain, after: Terrain) {
  claim @is_dry(after)
  claim is_landing(after, earth.carry(before, old @leader, tick), @leader)

  @leader = landing(after, earth.carry(before, @leader, tick))

  // A follower that would be left behind, or in the sea, huddles up to the one ahead.
  var ahead = @leader
  for edit follower in @followers {
    follower = earth.carry(before, follower, tick)
    if follower.steps_to(ahead) > 1 or after.get(follower) is none { follower = ahead }
    ahead = follower
  }
}

fn landing(terrain: Terrain, tile: Point) -> Point {
  claim is_landing(terrain, tile, result)

  if terrain.get(tile) is not none { return tile }
  land =
    grid.all_points().filter(other => terrain.get(other) is some(:plate(_, _)) | some(:island(_)))
  land.min_by(other => other.steps_to(tile)) else panic("there's no land")
}

// The terms that the claims use.

pub spec fn Herd.is_dry(self, terrain: Terrain) -> Bool {
  terrain.get(@leader) is not none and every tile in @followers { terrain.get(tile) is not none }
}

pub spec fn Herd.leader_after(self, step: Step) -> Point {
  match step {
    :stay => @leader
    :walk_to(tile) | :cross_to(tile) => tile
  }
}

pub spec fn Herd.rest_left(self) -> Int { @rest?.ticks_left else 0 }

// None of the herd is in the sea, and if it can't move, it isn't on ground that will sink.
pub spec fn Herd.is_safe_on(self, terrain: Terrain) -> Bool {
  @is_dry(terrain) and (@rest is none or terrain.get(@leader) is not some(:bridge(_)))
}

// A struggle ashore comes after its sinking.
pub spec fn Herd.is_struggle_sound(self, tick: Int) -> Bool {
  if @rest?.sank_at is some(sank) { 0 < sank <= tick } else { true }
}

// A herd on dry ground stays there. One in the sea gets to the nearest ground that will never sink.
spec fn is_landing(terrain: Terrain, from: Point, land: Point) -> Bool {
  if terrain.get(from) is not none { return land == from }
  never_sinks(terrain, land) and every other: Point {
    if never_sinks(terrain, other) { steps_between(from, land) <= steps_between(from, other) }
  }
}

spec fn never_sinks(terrain: Terrain, tile: Point) -> Bool {
  terrain.get(tile) is some(ground) and ground is not :bridge(_)
}
