// The second chance: turning the clock back, a few times in a game.
part of game

const rewinds_per_game = 3
const ticks_per_rewind = 5 * periods.ticks_per_million_years

// How the herd last stood at some tick. The world needs no record, since its seed settles it.
data Stance { herd: Herd, busy_for: Size }

// Only the clock, the ground and the herd go back. A bed is forever, and a talent comes just once.
pub fn Game.rewind(edit self) {
  claim @record.beds == old @record.beds and @talents == old @talents
  claim @past == (old @past)[..@tick]
  claim if old @rewinds_left > 0 and 0 < old @tick < last_tick {
    @tick == max(old @tick - 10, 0)
      and @rewinds_left == old @rewinds_left - 1
      and @stands_as((old @past)[@tick])
  } else {
    @is_same_but_for_news(old self)
  }

  if @is_over() { return }
  if @rewinds_left == 0 {
    @news = :no_rewinds_left
    return
  }

  if @tick == 0 {
    @news = :nothing_to_rewind
    return
  }

  ticks = min(@tick, ticks_per_rewind)
  @tick -= ticks
  @terrain = @earth.terrain(@tick)
  @herd = @past[@tick].herd
  @busy_for = @past[@tick].busy_for
  @past.truncate(@tick)
  @rewinds_left -= 1
  @news = if ticks == ticks_per_rewind { :rewound } else { :rewound_to_start }
}

// The terms that the claims use.

spec fn Stance.is_safe_on(self, terrain: Terrain) -> Bool {
  @herd.is_dry(terrain) and (@busy_for == 0 or terrain.get(@herd.leader) is not some(:bridge(_)))
}

spec fn Game.stands_as(self, stance: Stance) -> Bool {
  @herd == stance.herd and @busy_for == stance.busy_for
}

// The past is all that it was before, and then how the herd stood, if that tick has ended.
spec fn Game.remembers(self, before: Game) -> Bool {
  before.past.size <= @past.size
    and every at in 0..before.past.size { @past[at] == before.past[at] }
    and if @past.get(before.past.size) is some(stance) { before.stands_as(stance) }
}
