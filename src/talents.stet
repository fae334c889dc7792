// Each shape's talent, which the herd can use once in that shape's period.
part of game

const steps_from_basking = 10
const most_tiles_to_wade = 6
const ticks_after_journey = 10

// What's left of a period's talent.
pub type Talent = unused | free_steps(Size) | ready_to_wade | used

// The one talent that's in play, which is this period's.
pub fn Game.talent(self) -> Talent {
  claim suits(result, @period())

  @talents[Int(@period())]
}

fn Game.set_talent(edit self, left: Talent) {
  proved require suits(left, @period()) and (@talent() is :unused or has_run_down(@talent(), left))

  @talents[Int(@period())] = left
}

pub fn Game.talents_used(self) -> Size { @talents.count(talent => talent is not :unused) }

fn Game.use_talent(edit self) {
  claim @tick == old @tick
  claim every at in 0..5 { at == Int(@period()) or @talents[at] == old @talents[at] }
  claim @period() is :triassic or @record.beds == old @record.beds
  claim @record.beds.size <= (old @record.beds).size + 1 + @herd.followers.size
  claim @stands_on_beds_from((old @record.beds).size)

  // Either an unused talent is used and counted, or it's refused, which changes only the news.
  claim if (old self).talent() is :unused and @talent() is not :unused {
    @talents_used() == (old self).talents_used() + 1
  } else {
    @is_same_but_for_news(old self)
  }

  // Each shape has its own.
  claim if (old self).talent() is :unused {
    match @period() {
      :permian => @talent() is :free_steps(10) and @herd == old @herd
      :triassic => @is_after_dig(old self)
      :jurassic => @talent() is :ready_to_wade and @herd == old @herd
      :cretaceous => @is_after_going_home(old self)
      :paleogene => @is_after_float(old self)
    }
  }

  if @talent() is not :unused {
    @news = :talent_already_used
    return
  }

  match @period() {
    :permian => @spend_talent(:basked, left: :free_steps(steps_from_basking))
    :triassic => @dig()
    :jurassic => @spend_talent(:ready_to_wade, left: :ready_to_wade)
    :cretaceous => @go_home()
    :paleogene => @float()
  }
}

fn Game.spend_talent(edit self, news: News, left: Talent = :used) {
  proved require @talent() is :unused and left is not :unused and suits(left, @period())

  @set_talent(left)
  @news = news
}

// Returns false if the herd has no free step.
fn Game.use_free_step(edit self) -> Bool {
  :free_steps(left) = @talent() else return false
  @set_talent(if left > 1 { :free_steps(left - 1) } else { :used })
  true
}

fn Game.dig(edit self) {
  proved require @talent() is :unused
  claim @record.beds.size <= (old @record.beds).size + 1 + @herd.followers.size
  claim @stands_on_beds_from((old @record.beds).size)
  claim @is_after_dig(old self)

  beds_before = @record.beds.size
  if not @leave_bed() { return }
  for at, tile in @herd.followers {
    invariant beds_before < @record.beds.size <= beds_before + 1 + at

    // Each bed so far is under the herd, and no follower so far has room for another.
    invariant @stands_on_beds_from(beds_before)
    invariant every done in @herd.followers[..at] { not @has_room_for_bed(done) }

    if @terrain.get(tile) is some(:plate(plate, spot)) {
      _ = @record.add(Bed { plate, spot, period: @period() })
    }
  }

  @spend_talent(:dug(@record.beds.size - beds_before))
}

fn Game.wade(edit self, direction: Direction) {
  proved require @talent() is :ready_to_wade and @herd.rest is none

  shore = far_shore(@terrain, @herd.leader, direction) else {
    @news = :too_far_to_wade
    return
  }

  @set_talent(:used)
  @news = :waded
  @pass_tick(:cross_to(shore))
}

// The first dry tile straight ahead, if it's near enough to wade to.
fn far_shore(terrain: Terrain, from: Point, direction: Direction) -> Point? {
  claim if result is some(shore) { terrain.get(shore) is not none }
  claim if result is some(shore) {
    steps = grid.steps_between(from, shore)
    1 <= steps <= 7
      and shore.x == from.x + steps * direction.shift.x
      and shore.y == from.y + steps * direction.shift.y
      and is_sea_ahead(terrain, from, direction, steps - 1)
  } else {
    is_sea_ahead(terrain, from, direction, 7)
  }

  var tile = from
  for _ in 0..=most_tiles_to_wade {
    tile = tile.plus(direction.shift)
    if terrain.get(tile) is not none { return tile }
  }

  none
}

fn Game.go_home(edit self) {
  proved require @talent() is :unused
  claim @is_after_going_home(old self)

  first = @record.beds.first() else {
    @news = :no_home
    return
  }

  home = @earth.motion.locate(first.plate, first.spot, @tick)
  if home == @herd.leader { @news = :already_home } else { @journey_to(home, :went_home) }
}

fn Game.float(edit self) {
  proved require @talent() is :unused
  claim @is_after_float(old self)

  coast = @coast_underfoot() else {
    @news = :not_on_coast
    return
  }

  across = grid.all_points().filter(tile => @coast_on(tile) == pangaea.coast_across(coast))
  prove every tile: Point { across.has(tile) == @is_across(coast, tile) }
  @journey_to(nearest(across, @herd.leader), :floated(pangaea.rift_of(coast)))
}

// A tie goes to the northernmost, and then the westernmost.
fn nearest(tiles: [Point], from: Point) -> Point {
  claim tiles.has(result) and every other in tiles { is_no_farther(from, result, other) }

  tiles.min_by(tile => (tile.steps_to(from), tile.y, tile.x)) else panic("there are no tiles")
}

fn Game.journey_to(edit self, tile: Point, news: News) {
  proved require @talent() is :unused and @terrain.get(tile) is some(:plate(_, _))
  claim @herd.leader == tile and @rests_from_journey()

  @herd.cross_to(tile)
  @herd.rest_for(ticks_after_journey)
  @spend_talent(news)
}

// The terms that the claims use.

spec fn suits(talent: Talent, period: Period) -> Bool {
  match talent {
    :free_steps(left) => period is :permian and 1 <= left <= 10
    :ready_to_wade => period is :jurassic
    :unused | :used => true
  }
}

spec fn has_run_down(before: Talent, after: Talent) -> Bool {
  match (before, after) {
    (:free_steps(had), :free_steps(left)) => left <= had
    else => after == before or after is :used
  }
}

spec fn Game.is_wrong_place_for_talent(self) -> Bool {
  match @period() {
    :permian | :jurassic => false
    :triassic => not @has_room_for_bed(@herd.leader)
    :cretaceous => @record.beds.is_empty() or @lies_on(@record.beds[0], @herd.leader)
    :paleogene => @coast_on(@herd.leader) is none
  }
}

// If the leader's tile had room for a bed, then none of the herd's has any now.
spec fn Game.is_after_dig(self, before: Game) -> Bool {
  if not before.has_room_for_bed(before.herd.leader) { return @is_same_but_for_news(before) }
  @talent() is :used
    and @herd == Herd { ..before.herd, rest: Rest { ticks_left: 6 } }
    and not @has_room_for_bed(@herd.leader)
    and every tile in @herd.followers { not @has_room_for_bed(tile) }
}

spec fn Game.has_room_for_bed(self, tile: Point) -> Bool {
  @terrain.get(tile) is some(:plate(_, _)) and every bed in @record.beds { not @lies_on(bed, tile) }
}

spec fn is_sea_ahead(terrain: Terrain, from: Point, direction: Direction, tiles: Int) -> Bool {
  every steps in 1..=tiles {
    terrain.at(from.x + steps * direction.shift.x, from.y + steps * direction.shift.y) is none
  }
}

spec fn Game.is_after_going_home(self, before: Game) -> Bool {
  if before.record.beds.first() is some(home) and not before.lies_on(home, before.herd.leader) {
    @lies_on(home, @herd.leader) and @rests_from_journey()
  } else {
    @is_same_but_for_news(before)
  }
}

spec fn Game.is_after_float(self, before: Game) -> Bool {
  from = before.herd.leader
  coast = before.coast_on(from) else return @is_same_but_for_news(before)
  @rests_from_journey() and before.is_across(coast, @herd.leader) and every other: Point {
    if before.is_across(coast, other) { is_no_farther(from, @herd.leader, other) }
  }
}

spec fn Game.rests_from_journey(self) -> Bool {
  @talent() is :used
    and @herd.rest_left() == 10
    and every tile in @herd.followers { tile == @herd.leader }
}

spec fn Game.is_across(self, coast: Int, tile: Point) -> Bool {
  @coast_on(tile) is some(other) and other != coast and other / 2 == coast / 2
}

// Of two tiles as near, the more southern counts as farther, and then the more eastern.
spec fn is_no_farther(from: Point, tile: Point, other: Point) -> Bool {
  lead = grid.steps_between(from, other) - grid.steps_between(from, tile)
  lead > 0 or (lead == 0 and (tile.y < other.y or (tile.y == other.y and tile.x <= other.x)))
}
