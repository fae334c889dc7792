// The second chance: turning the clock back, a few times in a game.
part of game

const rewinds_per_game = 3
const ticks_per_rewind = 5 * periods.ticks_per_million_years

// Only the clock, the ground and the herd go back. A bed is forever, and a talent comes just once.
pub fn Game.rewind(edit self) {
  claim @record.beds == old @record.beds and @talents == old @talents
  claim @past == (old @past)[..@tick]
  claim if old @rewinds_left > 0 and 0 < old @tick < last_tick {
    is_rewind(old @past, old @tick, @tick)
      and @rewinds_left == old @rewinds_left - 1
      and @herd == (old @past)[@tick]
  } else {
    @is_same_but_for_news(old self)
  }

  // A chance is never used up only to leave the herd struggling ashore.
  claim @herd.rest?.sank_at is none or @rewinds_left == old @rewinds_left

  if @is_over() { return }
  if @rewinds_left == 0 {
    @news = :no_rewinds_left
    return
  }

  if @tick == 0 {
    @news = :nothing_to_rewind
    return
  }

  var tick = rewound(@tick)
  @news = if @tick >= ticks_per_rewind { :rewound } else { :rewound_to_start }
  while @past[tick].rest?.sank_at is some(sank) {
    decreases tick

    tick = rewound(sank)
    @news = :rewound_past_sinking
  }

  @tick = tick
  @terrain = @earth.terrain(@tick)
  @herd = @past[@tick]
  @past.truncate(@tick)
  @rewinds_left -= 1
}

fn rewound(tick: Tick) -> Tick { max(tick - ticks_per_rewind, 0) }

// The terms that the claims use.

// The clock goes back ten ticks, or else to ten before the sinking that the herd was then
// struggling ashore from. It goes further only if that's in another struggle.
spec fn is_rewind(past: [Herd], from: Int, to: Int) -> Bool {
  sank = past.get(max(from - 10, 0))?.rest?.sank_at else return to == max(from - 10, 0)
  before = max(sank - 10, 0)
  if past.get(before)?.rest?.sank_at is none { to == before } else { to <= before }
}

// The past is all that it was before, and then how the herd stood, if that tick has ended.
spec fn Game.remembers(self, before: Game) -> Bool {
  before.past.size <= @past.size
    and every at in 0..before.past.size { @past[at] == before.past[at] }
    and if @past.get(before.past.size) is some(stood) { stood == before.herd }
}
