// The second chance: turning the clock back, a few times in a game.
part of game

const rewinds_per_game = 3
const ticks_per_rewind = 5 * periods.ticks_per_million_years

// How the herd last stood at some tick. The world needs no record, since its seed settles it.
data Stance { herd: Herd, busy_for: Size }

// Only the clock, the ground and the herd go back. A bed is forever, and a talent comes just once.
pub fn Game.rewind(edit self) {
  if @is_over() { return }
  if @rewinds_left == 0 {
    @news = :no_rewinds_left
    return
  }

  if @tick == 0 {
    @news = :nothing_to_rewind
    return
  }

  ticks = min(@tick, ticks_per_rewind)
  @tick -= ticks
  @terrain = @earth.terrain(@tick)
  @herd = @past[@tick].herd
  @busy_for = @past[@tick].busy_for
  @past.truncate(@tick)
  @rewinds_left -= 1
  @news = if ticks == ticks_per_rewind { :rewound } else { :rewound_to_start }
}
