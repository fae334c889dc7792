// One run through the ages: the clock, the herd, and the beds that it leaves.
part talents, rewind

import ./fossils { Bed, Record }
import ./grid { Direction, Point }
import ./herd { Herd, Rest, Step }
import ./pangaea
import ./periods { Period, Tick, last_tick }
import ./survey { Survey }
import ./world { Terrain, World }

// What things cost, in ticks. A step costs one.
pub const ticks_to_leave_bed = 6
pub const ticks_to_get_ashore = 10

pub type Action = wait | walk(Direction) | leave_bed | use_talent

// The latest thing that's worth telling the player.
pub type News =
  | period_began(Period)
  | broke_away(plate: Size)
  | bridge_sank(rift: Size)
  | island_adrift(rift: Size)
  | swept_ashore
  | bed_left(coast: Size?)
  | sea_in_the_way
  | bed_already_here
  | ground_wont_last
  | talent_already_used
  | basked
  | dug(beds: Size)
  | ready_to_wade
  | waded
  | too_far_to_wade
  | went_home
  | no_home
  | already_home
  | floated(rift: Size)
  | not_on_coast
  | rewound
  | rewound_to_start
  | rewound_past_sinking
  | nothing_to_rewind
  | no_rewinds_left

// `talents` has one for each period. `past` has the herd as it last stood at each tick before this
// one. The world needs no such record, since its seed settles it.
pub type Game {
  pub readonly earth: Frozen<World>,
  pub readonly tick: Tick = 0,
  pub readonly terrain: Terrain,
  pub readonly herd: Herd,
  pub readonly record: Record,
  talents: [Talent; 5] = [:unused; 5],
  past: List<Herd> = [],
  pub readonly rewinds_left: Size = rewinds_per_game,
  pub readonly news: News = :period_began(:permian),
}
  // Nothing that the player or the ages do changes a bed's plate, spot or period.
  claim every method { fossils.keeps_beds(old @record.beds, @record.beds) }

  // Each bed is on a real spot of its plate, in a world that stays the same.
  claim every bed in @record.beds {
    bed.plate < @earth.map.plates.size and @earth.map.plates[bed.plate].spots.has(bed.spot)
  }
  claim every method { identical(@earth, old @earth) }

  // The ground under each bed is just where its plate has drifted.
  claim @earth.shows_every_spot(@terrain, @tick) and @earth.shows_no_stray_spot(@terrain, @tick)

  // None of the herd is ever in the sea, and that's by the terrain of this very tick.
  claim @herd.is_dry(@terrain)
  claim @terrain == @earth.terrain(@tick)

  // A herd that can't move is never on ground that will sink.
  claim if @herd.rest is not none { @terrain.get(@herd.leader) is not some(:bridge(_)) }

  // Any tick that the clock can go back to was as safe for the herd as this one.
  claim @past.size == @tick
  claim every tick in 0..@tick {
    if @earth.terrain(tick) returns terrain { @past[tick].is_safe_on(terrain) }
  }

  // A struggle ashore comes after its sinking.
  claim @herd.is_struggle_sound(@tick)
  claim every tick in 0..@tick { @past[tick].is_struggle_sound(tick) }

  // The clock goes back only by using up a rewind, and none is ever given back.
  claim every method { @rewinds_left <= old @rewinds_left }
  claim every method { @tick >= old @tick or @rewinds_left < old @rewinds_left }

  // A talent that has been used only ever runs down, whatever the clock does.
  claim every method {
    every at in 0..5 {
      old @talents[at] is :unused or has_run_down(old @talents[at], @talents[at])
    }
  }

  // No period has another's talent under way.
  claim every period: Period { suits(@talents[Int(period)], period) }

pub fn Game.new(seed: Int) -> Game {
  claim result.rewinds_left == 3

  earth = World.new(seed)
  terrain = earth.terrain(0)
  start = grid.middle_of(earth.map.plates.flat_map(plate => plate.spots))
  if terrain.get(start) is none { panic("the supercontinent has no ground in its middle") }
  Game { earth: Frozen.of(earth), terrain, herd: Herd.new(start), record: Record.new() }
}

pub fn Game.period(self) -> Period { periods.period_at(@tick) }

pub fn Game.is_over(self) -> Bool { @tick == last_tick }

pub fn Game.survey(self) -> Survey {
  claim result.is_count_of(@earth.map, @record.beds)

  Survey.new(@earth.map, @record.beds)
}

// The coast that the leader is standing on.
pub fn Game.coast_underfoot(self) -> Size? { @coast_on(@herd.leader) }

fn Game.coast_on(self, tile: Point) -> Size? {
  if @terrain.get(tile) is some(:plate(_, spot)) { @earth.map.coast_at(spot) } else { none }
}

// A busy herd finishes what it's doing first, so an early key is neither lost nor a shortcut.
pub fn Game.act(edit self, action: Action) {
  claim @record.beds.size
    <= (old @record.beds).size + match action {
      :leave_bed => 1
      :use_talent if @period() is :triassic => 1 + @herd.followers.size
      else => 0
    }

  claim @stands_on_beds_from((old @record.beds).size)

  // While there's time, a continent refuses a bed only where it has one already.
  claim if action is :leave_bed
      and @tick < last_tick
      and @terrain.get(@herd.leader) is some(:plate(_, _)) {
    any bed in @record.beds { @lies_on(bed, @herd.leader) }
  }

  // No other action sets a talent off, or spends an unused one.
  claim every at in 0..5 {
    if old @talents[at] is :unused and @talents[at] is not :unused {
      action is :use_talent and at == Int(@period())
    }
  }

  // Asking for a talent leaves alone those of all but the period in which it was asked for.
  claim if action is :use_talent {
    every at in 0..5 {
      at == Int((old self).period()) or @talents[at] == old @talents[at]
    }
  }

  // If its rest runs into the next period, that's all that happens. Otherwise it's never ignored.
  claim if action is :use_talent and @tick < last_tick {
    if @period() != (old self).period() {
      @tick == old @tick + (old @herd).rest_left()
        and @herd.rest is none
        and @talents == old @talents
        and @record.beds == old @record.beds
    } else {
      @talent() is not :unused or @is_wrong_place_for_talent()
    }
  }

  // No action goes back, uses up a rewind or changes the past, to which the present is added.
  claim @tick >= old @tick and @rewinds_left == old @rewinds_left
  claim @remembers(old self)

  asked_in = @period()
  if action is not :wait { @finish_rest() }
  if @is_over() { return }
  match action {
    :wait => @pass_tick(:stay)
    :walk(direction) => @walk(direction)
    :leave_bed => _ = @leave_bed()
    // The player hasn't been offered a later period's talent yet.
    :use_talent => if @period() == asked_in { @use_talent() }
  }
}

// Lets time pass until the herd's rest is over, or the game is.
fn Game.finish_rest(edit self) {
  claim @tick == min(old @tick + (old @herd).rest_left(), last_tick)
  claim @herd.rest is none or @tick == last_tick
  claim @talents == old @talents

  while @herd.is_resting() and not @is_over() {
    invariant @tick + @herd.rest_left() == old @tick + (old @herd).rest_left()
    invariant @remembers(old self)
    invariant @tick > old @tick or @herd == old @herd

    @pass_tick(:stay)
  }
}

spec fn Game.is_same_but_for_news(self, before: Game) -> Bool {
  @tick == before.tick
    and @herd == before.herd
    and @record.beds == before.record.beds
    and @talents == before.talents
    and @rewinds_left == before.rewinds_left
}

spec fn Game.lies_on(self, bed: Bed, tile: Point) -> Bool {
  @terrain.get(tile) is some(:plate(plate, spot)) and plate == bed.plate and spot == bed.spot
}

// Any beds from this one on are of the present period. The first is under the leader, and the rest
// are under followers.
spec fn Game.stands_on_beds_from(self, first: Int) -> Bool {
  every at in first..@record.beds.size {
    bed = @record.beds[at]
    bed.period == periods.period_at(@tick)
      and if at == first {
        @lies_on(bed, @herd.leader)
      } else {
        any tile in @herd.followers { @lies_on(bed, tile) }
      }
  }
}

pub fn Game.wait_to_the_end(edit self) {
  claim @tick == last_tick and @record.beds == old @record.beds

  while not @is_over() { @pass_tick(:stay) }
}

fn Game.walk(edit self, direction: Direction) {
  require not @herd.is_resting()

  // The sea stops any herd that isn't ready to wade, and a step is free only if there's one left.
  spec is_dry = (old @terrain).at(
    (old @herd).leader.x + direction.shift.x,
    (old @herd).leader.y + direction.shift.y,
  ) is not none
  claim if not is_dry and (old self).talent() is not :ready_to_wade {
    @is_same_but_for_news(old self)
  }

  claim if is_dry {
    if (old self).talent() is :free_steps(left) {
      @tick == old @tick
        and if left > 1 { @talent() == :free_steps(left - 1) } else { @talent() is :used }
    } else {
      @tick == old @tick + 1
    }
  }

  // A step sets off no talent.
  claim every at in 0..5 { old @talents[at] is not :unused or @talents[at] is :unused }

  tile = @herd.leader.plus(direction.shift)
  if @terrain.get(tile) is none {
    if @talent() is :ready_to_wade { return @wade(direction) }
    @news = :sea_in_the_way
    return
  }

  // A refusal is out of date once the herd has moved on.
  if is_refusal(@news) { @news = :period_began(@period()) }

  if @use_free_step() { @herd.walk_to(tile) } else { @pass_tick(:walk_to(tile)) }
}

table is_refusal(news: News) -> Bool {
  :sea_in_the_way or :too_far_to_wade    => true
  :bed_already_here or :ground_wont_last => true
  :no_home or :already_home              => true
  :not_on_coast                          => true
  :talent_already_used                   => true
  :nothing_to_rewind or :no_rewinds_left => true
  else                                   => false
}

// Returns false if the bed is refused.
fn Game.leave_bed(edit self) -> Bool {
  some(:plate(plate, spot)) = @terrain.get(@herd.leader) else {
    @news = :ground_wont_last
    return false
  }

  if not @record.add(Bed { plate, spot, period: @period() }) {
    @news = :bed_already_here
    return false
  }

  @herd.rest_for(ticks_to_leave_bed)
  @news = :bed_left(@coast_underfoot())
  true
}

// Remembers how the herd stands, lets it take its step, and then moves the world on under it.
fn Game.pass_tick(edit self, step: Step) {
  require @tick < last_tick
  proved require step is :stay or @herd.rest is none
  proved require @terrain.get(@herd.leader_after(step)) is not none

  spec stepped_to = (old @herd).leader_after(step)

  // The leader keeps its spot on a plate, and its island. A bridge costs it no time until it sinks.
  claim match (old @terrain).get(stepped_to) {
    some(:bridge(sinks)) => @tick >= sinks or @herd.rest is none
    ground => @terrain.get(@herd.leader) == ground
  }

  // Time does nothing to a talent, except to bring the next period's into play.
  claim @tick == old @tick + 1 and @talents == old @talents

  // The herd is struggling ashore from when the sea takes its ground until its rest is over.
  claim if @earth.carry(old @terrain, stepped_to, @tick) returns tile {
    if @terrain.get(tile) is none {
      @herd.rest?.sank_at == @tick
    } else if (old @herd).rest_left() > 1 {
      @herd.rest?.sank_at == (old @herd).rest?.sank_at
    } else {
      @herd.rest is none
    }
  }

  // The tick that ends is added to the past.
  claim @past == old @past + [old @herd]

  @past.push(@herd)
  @herd.take_step(step)
  @tick += 1
  @herd.count_down_rest()
  if news_at(@earth.value, @tick) is some(news) { @news = news }

  after = @earth.terrain(@tick)
  if after.get(@earth.carry(@terrain, @herd.leader, @tick)) is none {
    @herd.rest = Rest { ticks_left: ticks_to_get_ashore, sank_at: @tick }
    @news = :swept_ashore
  }

  @herd.ride(@earth.value, @tick, @terrain, after)
  @terrain = after
}

fn news_at(earth: World, tick: Tick) -> News? {
  require tick > 0

  period = periods.period_at(tick)
  if period != periods.period_at(tick - 1) { return :period_began(period) }
  if earth.islands.first_where(island => island.floats_at == tick) is some(island) {
    return :island_adrift(island.rift)
  }

  if earth.bridges.find_where(bridge => bridge.gone_at() == tick) is some(rift) {
    return :bridge_sank(rift)
  }

  for plate in 0..earth.map.plates.size {
    was_still = earth.motion.shift(plate, tick - 1) == grid.no_shift
    if was_still and earth.motion.shift(plate, tick) != grid.no_shift { return :broke_away(plate) }
  }

  none
}
