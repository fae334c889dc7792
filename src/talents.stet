// Each shape's talent, which the herd can use once in that shape's period.
part of game

const steps_from_basking = 10
const most_tiles_to_wade = 6
const ticks_after_journey = 10

// What's left of a period's talent.
pub type Talent = unused | free_steps(Size) | ready_to_wade | used

fn Game.use_talent(edit self) {
  claim @tick == old @tick
  claim @period() is :triassic or @record.beds == old @record.beds
  claim @record.beds.size <= (old @record.beds).size + 1 + @herd.followers.size
  claim @stands_on_beds_from((old @record.beds).size)

  // Either an unused talent is used and counted, or it's refused, which changes only the news.
  claim if old @talent is :unused and @talent is not :unused {
    @talents_used == old @talents_used + 1
  } else {
    @is_same_but_for_news(old self)
  }

  if @talent is not :unused {
    @news = :talent_already_used
    return
  }

  match @period() {
    :permian => @spend_talent(:basked, left: :free_steps(steps_from_basking))
    :triassic => @dig()
    :jurassic => @spend_talent(:ready_to_wade, left: :ready_to_wade)
    :cretaceous => @go_home()
    :paleogene => @float()
  }
}

fn Game.spend_talent(edit self, news: News, left: Talent = :used) {
  proved require @talent is :unused and left is not :unused and suits(left, @period())

  @talent = left
  @talents_used += 1
  @news = news
}

fn Game.dig(edit self) {
  proved require @talent is :unused
  claim @record.beds.size <= (old @record.beds).size + 1 + @herd.followers.size
  claim @stands_on_beds_from((old @record.beds).size)

  beds_before = @record.beds.size
  if not @leave_bed() { return }
  for at, tile in @herd.followers {
    invariant beds_before < @record.beds.size <= beds_before + 1 + at
    invariant @stands_on_beds_from(beds_before)

    if @terrain.get(tile) is some(:plate(plate, spot)) {
      _ = @record.add(Bed { plate, spot, period: @period() })
    }
  }

  @spend_talent(:dug(@record.beds.size - beds_before))
}

fn Game.wade(edit self, direction: Direction) {
  proved require @talent is :ready_to_wade and @busy_for == 0

  shore = far_shore(@terrain, @herd.leader, direction) else {
    @news = :too_far_to_wade
    return
  }

  @herd.cross_to(shore)
  @talent = :used
  @news = :waded
  @pass_tick()
}

// The first dry tile straight ahead, if it's near enough to wade to.
fn far_shore(terrain: Terrain, from: Point, direction: Direction) -> Point? {
  claim if result is some(shore) { terrain.get(shore) is not none }

  var tile = from
  for _ in 0..=most_tiles_to_wade {
    tile = tile.plus(direction.shift)
    if terrain.get(tile) is not none { return tile }
  }

  none
}

fn Game.go_home(edit self) {
  proved require @talent is :unused

  first = @record.beds.first() else {
    @news = :no_home
    return
  }

  home = @earth.motion.locate(first.plate, first.spot, @tick)
  if home == @herd.leader { @news = :already_home } else { @journey_to(home, :went_home) }
}

fn Game.float(edit self) {
  proved require @talent is :unused

  coast = @coast_underfoot() else {
    @news = :not_on_coast
    return
  }

  across = grid.all_points().filter(tile => @coast_on(tile) == pangaea.coast_across(coast))
  @journey_to(nearest(across, @herd.leader), :floated(coast / 2))
}

// A tie goes to the northernmost, and then the westernmost.
fn nearest(tiles: [Point], from: Point) -> Point {
  tiles.min_by(tile => (tile.steps_to(from), tile.y, tile.x)) else panic("there are no tiles")
}

fn Game.journey_to(edit self, tile: Point, news: News) {
  proved require @talent is :unused and @terrain.get(tile) is some(:plate(_, _))

  @herd.cross_to(tile)
  @busy_for = ticks_after_journey
  @spend_talent(news)
}

// The terms that the claims use.

spec fn suits(talent: Talent, period: Period) -> Bool {
  match talent {
    :free_steps(left) => period is :permian and 1 <= left <= 10
    :ready_to_wade => period is :jurassic
    :unused | :used => true
  }
}

spec fn has_run_down(before: Talent, after: Talent) -> Bool {
  match (before, after) {
    (:free_steps(had), :free_steps(left)) => left <= had
    else => after == before or after is :used
  }
}

spec fn Game.is_same_but_for_news(self, before: Game) -> Bool {
  @tick == before.tick
    and @herd == before.herd
    and @record.beds == before.record.beds
    and @busy_for == before.busy_for
    and @talent == before.talent
    and @talents_used == before.talents_used
}
