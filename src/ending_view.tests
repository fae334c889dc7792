import ./bot
import ./periods { Period }

test "beds stay on their plates as the geologist slides them together" {
  finished = bot.play(14).game
  var scene = Ending.new(finished)
  for plate, shift in scene.shifts() {
    expect shift == finished.earth.motion.shift(plate, finished.tick)
  }

  while not scene.is_done() {
    scene.advance()
    frame = draw_map(finished, scene)
    text = frame.text()
    var expected = Map<Point, Period>()
    for bed in finished.record.beds {
      // A plate may pass over another on its way.
      tile = bed.spot.plus(scene.shifts()[bed.plate])
      if map_view.text_at(text.lines(), tile) != "><" { expected[tile] = bed.period }
    }

    expect map_view.beds_shown(frame) == expected
  }

  expect map_view.beds_shown(draw_map(finished, scene)).size == finished.record.beds.size
}
