// Each shape's talent, which the herd can use once in that shape's period.
part of game

const steps_from_basking = 10

// What's left of a period's talent.
pub type Talent = unused | free_steps(Size) | used

fn Game.use_talent(edit self) {
  if @talent is not :unused {
    @news = :talent_already_used
    return
  }

  match @period() {
    :permian => @spend_talent(:basked, left: :free_steps(steps_from_basking))
    :triassic => @dig()
    :jurassic | :cretaceous | :paleogene => {}
  }
}

fn Game.spend_talent(edit self, news: News, left: Talent = :used) {
  @talent = left
  @talents_used += 1
  @news = news
}

fn Game.dig(edit self) {
  beds_before = @record.beds.size
  if not @leave_bed() { return }
  for tile in @herd.followers {
    if @terrain.get(tile) is some(:plate(plate, spot)) {
      _ = @record.add(Bed { plate, spot, period: @period() })
    }
  }

  @spend_talent(:dug(@record.beds.size - beds_before))
}
