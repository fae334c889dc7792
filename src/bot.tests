// A simple player for the tests, which shows that a world can be won. It takes the rifts in the
// order in which their bridges sink, and leaves as few beds as will raise the score.
import ./game { Action, Game }
import ./grid { Direction, Point }
import ./pangaea
import ./periods { last_tick }
import ./world { Terrain }

// A game, and the actions that led to it.
pub data Run { game: Game, actions: List<Action> = [] }

fn Run.act(edit self, action: Action) {
  @game.act(action)
  @actions.push(action)
  while @game.herd.is_resting() and not @game.is_over() {
    @game.act(:wait)
    @actions.push(:wait)
  }
}

pub fn play(seed: Int) -> Run {
  var run = Run { game: Game.new(seed) }
  terrains = List.filled_by(last_tick + 1, tick => run.game.earth.terrain(tick))
  while not run.game.is_over() {
    if mark_a_rift(run, terrains) is some(better) {
      run = better
    } else {
      period = run.game.period()
      while run.game.period() == period and not run.game.is_over() { run.act(:wait) }
    }
  }

  run
}

fn mark_a_rift(run: Run, terrains: [Terrain]) -> Run? {
  findings = run.game.survey()
  rifts = List.filled_by(10, rift => rift).filter(rift => findings.rift_verdict(rift) is :unmatched)
  for rift in rifts.sorted_by(rift => run.game.earth.bridges[rift].gone_at()) {
    for beds in 1..=3 {
      for coast in [2 * rift, 2 * rift + 1] {
        var trial = run
        for side in [coast, pangaea.coast_across(coast)] {
          for _ in 0..beds { leave_bed_on(edit trial, side, terrains) }
        }

        is_in_time = trial.game.tick <= periods.end_of(run.game.period()) + game.ticks_to_leave_bed
        if is_in_time and trial.game.survey().score() > findings.score() { return trial }
      }
    }
  }

  none
}

// Goes the quickest way to a free spot on the coast, if it can before the period ends.
fn leave_bed_on(edit run: Run, number: Size, terrains: [Terrain]) {
  coast = copy run.game.earth.map.coast(number)
  free = coast.spots.filter(spot => run.game.record.bed_at(coast.plate, spot) is none)
  moves: List<Action> = [Action.wait] + Direction.all.map(direction => Action.walk(direction))
  var routes = Map.of_pairs([(run.game.herd.leader, List<Action>())])
  for tick in run.game.tick..periods.end_of(run.game.period()) {
    var next = Map<Point, List<Action>>()
    for tile, route in routes {
      if terrains[tick].get(tile) is some(:plate(_, spot)) and free.has(spot) {
        for action in route + [Action.leave_bed] { run.act(action) }
        return
      }

      for action in moves {
        step = if action is :walk(direction) { tile.plus(direction.shift) } else { tile }
        if terrains[tick].get(step) is none { continue }
        carried = run.game.earth.carry(terrains[tick], step, tick + 1)
        if terrains[tick + 1].get(carried) is none or next.has(carried) { continue }
        next[carried] = route + [action]
      }
    }

    routes = next
  }
}
