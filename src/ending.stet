// The end of the game, which shows the geologist's joins one at a time.
import ./game { Game }
import ./grid { Point }
import ./reassembly { Join }
import ./survey { Survey }

// Each join has a scene, which begins with its slide. The first scene shows the world as it's
// found.
const beats_per_scene = 20
const beats_per_slide = 8

pub type Ending {
  pub readonly findings: Survey,
  today: List<Point>,
  joins: List<Join>,
  beat: Size = 0,
}
  // The show doesn't change the result.
  claim every method { identical(@findings, old @findings) }

pub fn Ending.new(finished: Game) -> Ending {
  claim result.findings.is_count_of(finished.earth.map, finished.record.beds)

  map = finished.earth.map
  today =
    List.filled_by(map.plates.size, plate => finished.earth.motion.shift(plate, finished.tick))
  findings = finished.survey()
  Ending { findings, today, joins: reassembly.plan(map, today, findings) }
}

fn Ending.last_beat(self) -> Size { (@joins.size + 1) * beats_per_scene }

pub fn Ending.is_done(self) -> Bool { @beat == @last_beat() }

pub fn Ending.advance(edit self) {
  if not @is_done() { @beat += 1 }
}

pub fn Ending.skip(edit self) { @beat = @last_beat() }

// The joins that have been shown, including one that's under way.
pub fn Ending.shown(self) -> [Join] { @joins.first_items(@beat / beats_per_scene) }

// Where each plate is at this beat.
pub fn Ending.shifts(self) -> List<Point> {
  stops: List<List<Point>> = [@today] + @shown().map(join => join.shifts)
  if @is_done() or stops.size == 1 { return stops[stops.size - 1] }

  (from, to) = (stops[stops.size - 2], stops[stops.size - 1])
  slid = min(@beat % beats_per_scene, beats_per_slide)
  List.filled_by(from.size, plate => {
    whole = to[plate].minus(from[plate])
    from[plate].plus(Point {
      x: whole.x * slid / beats_per_slide,
      y: whole.y * slid / beats_per_slide,
    })
  })
}
