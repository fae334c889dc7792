import random

test "u cuts a rest short, and the bed stays" {
  var game = game_at(20)
  game.play([:walk(:east), :leave_bed])
  beds = copy game.record.beds
  game.rewind()
  expect game.tick == 11 and not game.herd.is_resting() and game.herd == game_at(11).herd
  expect game.record.beds == beds and beds.size == 1

  game.play([:walk(:east), :leave_bed])
  expect game.news == :bed_already_here
}

test "beds keep their period when the clock goes back out of it, and can't be dug again" {
  var game = game_at(94)
  game.play([:walk(:north), :walk(:north), :use_talent])
  beds = copy game.record.beds
  game.rewind()
  expect game.period() == :permian and game.talent() == :unused
  expect game.record.beds == beds and beds.map(bed => bed.period) == List.filled(3, Period.triassic)

  game.wait_until(94)
  game.play([:walk(:south), :use_talent])
  expect game.news == :talent_already_used and game.record.beds == beds
}

test "no talent is given back, whether or not the clock leaves its period" {
  began = each(0, 94, 196, 308, 466) + each(2, 20)
  var game = game_at(0)

  // The herd has a home, and stands beside it on a coast.
  game.play([:walk(:north), :leave_bed, :walk(:north)])
  game.wait_until(began)
  game.act(:use_talent)
  (tick, left) = (game.tick, game.talent())
  expect left != :unused

  game.rewind()
  game.wait_until(tick)
  game.act(:use_talent)
  expect game.news == :talent_already_used and game.talent() == left and game.talents_used() == 1
}

test "free steps that u undoes stay spent, and the rest are there again in the Permian" {
  var game = game_at(90)
  game.play([:use_talent, :walk(:east), :walk(:east), :walk(:east)])
  game.wait_until(95)
  game.rewind()
  expect game.tick == 85 and game.herd == game_at(85).herd and game.talent() == :free_steps(7)
}

test "Longnecks that were ready can't wade in the Triassic, but still can in the Jurassic" {
  var game = game_at(0)
  game.play([:walk(:south), :walk(:east), :walk(:east), :walk(:south)])
  game.wait_until(196)
  game.act(:use_talent)
  game.rewind()
  game.act(:walk(:east))
  expect game.news == :sea_in_the_way and game.talent() == :unused

  game.wait_until(196)
  shore = copy game.herd
  game.act(:walk(:east))
  expect game.news == :waded

  // Going back to the tick of a wade puts the herd on the shore that it set out from.
  game.wait_until(206)
  game.rewind()
  expect game.tick == 196 and game.herd == shore and game.talent() == :used
}

test "a talent that was never used is there again in its period" {
  var game = game_at(94)
  game.rewind()
  game.act(:use_talent)
  expect game.talent() == :free_steps(10) and game.talents_used() == 1
}

test "at an age when the herd did several things, u finds it after the last of them" {
  var game = game_at(each(0, 20))
  game.play([:use_talent, :walk(:west), :walk(:west), :leave_bed])
  then = copy game
  game.wait_until(then.tick + 10)
  game.rewind()
  expect game.tick == then.tick and game.herd == then.herd and game.herd.rest?.ticks_left == 6
}

test "a refused u changes only the news, and doesn't finish a rest" {
  var game = game_at(0)
  has_none_left = each(false, true)
  if has_none_left {
    game.wait_until(40)
    for _ in 0..3 { game.rewind() }
  }

  game.play([:use_talent, :walk(:west), :leave_bed])
  news: News = if has_none_left { :no_rewinds_left } else { :nothing_to_rewind }
  expected = Game { ..game, news }
  game.rewind()
  expect game == expected and game.herd.rest?.ticks_left == 6
}

test "a game that's over stays over" {
  var game = game_at(last_tick)
  before = copy game
  game.rewind()
  expect game == before
}

// A model of u, which picks from whole copies of the game, one for each tick.
fn copy_to_go_back_to(copies: Map<Int, Game>, from: Int) -> Game {
  tick = max(from - 10, 0)
  for sank in tick - 9..=tick {
    if copies.get(sank) is some(then)
        and then.news == :swept_ashore
        and then.herd.rest?.ticks_left == 10 {
      return copy_to_go_back_to(copies, sank)
    }
  }

  copies.get(tick) else panic("no copy")
}

// Each rest passes a tick at a time, so that each tick has its copy.
test "in random play, u brings back the ground and the herd as they were, and nothing else" {
  seed = each(0..12)
  var game = Game.new(seed), rng = random.new(seed), copies = Map<Int, Game>(), presses = 0

  // The presses come close together, around a period's start or the sinking of a bridge.
  from = [0, 90, 192, game.earth.bridges[0].gone_at() - 4, 304, 462][seed % 6]
  while presses < 5 and not game.is_over() {
    copies[game.tick] = game
    if game.tick < max(from, 1) or rng.below(8) > 0 {
      others = if game.herd.is_resting() { only_waits } else { beds_and_talents }
      game.act(random_action(edit rng, others))
      continue
    }

    presses += 1
    now = copy game
    then = if presses <= 3 { copy_to_go_back_to(copies, now.tick) } else { now }
    game.rewind()
    expect game.tick == then.tick and game.terrain == then.terrain
    expect game.herd == then.herd
    expect game.record.beds == now.record.beds and game.talents == now.talents
    expect game.survey().score() == now.survey().score()
    expect game.rewinds_left == max(3 - presses, 0)
  }

  expect presses == 5
}

test "a step that first finishes a rest leaves the same past as waiting the rest out" {
  var hasty = game_at(0), patient = game_at(0)
  hasty.play([:leave_bed, :walk(:west)])
  patient.act(:leave_bed)
  patient.wait_until(6)
  patient.act(:walk(:west))
  expect hasty == patient
}

test "a second u goes through the game as it now stands, and not the years that were undone" {
  var game = game_at(20)
  game.play(List.filled(10, Action.walk(:west)))
  game.wait_until(30)
  game.rewind()
  game.play([:walk(:east), :walk(:east)])
  then = copy game
  game.wait_until(32)
  game.rewind()
  expect game.tick == 22 and game.herd == then.herd
}

// The herd is put on every strip that's about to sink, so some sinkings come close together.
test "at any tick of a game full of sinkings, u goes back past just the struggles that it lands in" {
  set_time_limit(120s)
  var farthest = 0
  for seed in 0..4 {
    var game = Game.new(seed), rng = random.new(seed), copies = Map<Int, Game>()
    while game.tick < 500 {
      if not game.herd.is_resting() {
        doomed = world.Ground.bridge(game.tick + 1)
        if grid.all_points().any(tile => game.terrain.get(tile) == doomed) {
          game.put_herd_on(ground => ground == doomed)
        } else if rng.below(6) == 0 {
          game.act(if rng.below(2) == 0 { :leave_bed } else { :use_talent })
        }
      }

      copies[game.tick] = game
      game.act(:wait)

      then = copy_to_go_back_to(copies, game.tick)
      var back = copy game
      back.rewind()
      expect back.tick == then.tick and back.rewinds_left == 2
      expect back.herd == then.herd
      expect (back.news == :rewound_past_sinking) == (game.tick - back.tick > 10)
      farthest = max(farthest, game.tick - back.tick)
    }
  }

  // It takes three struggles in a row to go this far.
  expect farthest >= 50
}
