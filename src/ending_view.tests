import random
import ./bot
import ./periods { Period }

test "beds stay on their plates as the geologist slides them together" {
  finished = bot.play(14).game
  var scene = Ending.new(finished)
  for plate, shift in scene.shifts() {
    expect shift == finished.earth.motion.shift(plate, finished.tick)
  }

  while not scene.is_done() {
    scene.advance()
    frame = draw_map(finished, scene)
    text = frame.text()
    var expected = Map<Point, Period>()
    for bed in finished.record.beds {
      // A plate may pass over another on its way.
      tile = bed.spot.plus(scene.shifts()[bed.plate])
      if map_view.text_at(text.lines(), tile) != "><" { expected[tile] = bed.period }
    }

    expect map_view.beds_shown(frame) == expected
  }

  expect map_view.beds_shown(draw_map(finished, scene)).size == finished.record.beds.size
}

test "at every beat, the panel scores the right joins so far, and none of the wrong ones" {
  set_time_limit(120s)
  perfect = bot.play(14).actions
  var rng = random.new(14), games_with_both = 0
  for _ in 0..10 {
    // Leaving a third of the beds out of a perfect game makes some of its joins wrong.
    var finished = Game.new(14)
    for action in perfect {
      if action is not :leave_bed or rng.below(3) > 0 { finished.act(action) }
    }

    var scene = Ending.new(finished), right = 0
    while not scene.is_done() {
      scene.advance()
      right = scene.shown().count(join => join.coasts.0 / 2 == join.coasts.1 / 2)
      shown = draw_panel(finished, scene).text()
      expect shown.contains("Score {2 * right} of 20") and shown.count(" +2") == right
    }

    if 0 < right < scene.shown().size { games_with_both += 1 }
  }

  expect games_with_both > 0
}

test "in 256 colors, the continents that the geologist hasn't joined are gray, in a blue sea" {
  var finished = Game.new(14)
  finished.wait_to_the_end()
  var scene = Ending.new(finished)
  scene.skip()
  for tile, color in map_view.backgrounds(draw_map(finished, scene), :ansi256) {
    is_land = finished.terrain.get(tile) is some(:plate(_, _))
    expect if is_land { palette.is_gray(color) } else { palette.is_blue(color) }
  }
}
