import random

test "a refused step isn't one of the ten, and a second t doesn't bring more" {
  var game = game_at(0)
  game.put_herd_on(_ => true)
  game.play([:use_talent, :walk(:north), :walk(:south), :use_talent])
  expect game.talent() == :free_steps(9) and game.talents_used() == 1 and game.tick == 0
}

test "beds and waiting cost a basking herd what they always did" {
  var game = game_at(0)
  game.play([:use_talent, :wait, :leave_bed, :walk(:east)])
  expect game.talent() == :free_steps(9) and game.tick == 7
}

test "a step isn't free after a rest that outlasts the Permian" {
  var game = game_at(90)
  game.play([:use_talent, :leave_bed, :walk(:east)])
  expect game.talent() == :unused and game.tick == 97
}

test "followers that share a tile leave one bed there, and the leader's comes first" {
  var game = game_at(94)
  steps = each(0..5)
  for _ in 0..steps { game.act(:walk(:east)) }
  game.act(:use_talent)
  expect game.record.beds.size == min(steps + 1, 4) and game.herd.rest?.ticks_left == 6

  first = game.record.beds[0]
  expect game.terrain.get(game.herd.leader) == some(:plate(first.plate, first.spot))
}

test "a follower on a bridge leaves no bed, and one beyond it leaves a bed on its own plate" {
  var game = game_at(94)
  game.play([:walk(:north), :walk(:north)])
  while game.terrain.get(game.herd.followers[0]) is not some(:bridge(_)) { game.act(:walk(:west)) }
  game.act(:use_talent)
  [leader, second, third] = game.record.beds.map(bed => bed.plate) else panic("there aren't three")
  expect leader != second and second == third
}

test "from every shore, a wade is one step to the first dry tile, over at most six of sea" {
  var widths = Set<Int>(), landings = List<world.Ground>()
  for (seed, tick) in [(14, 196), (14, 200), (1, 250), (2, 306)] {
    var ready = game_at(tick, seed)
    ready.act(:use_talent)
    dry = grid.all_points().filter(tile => ready.terrain.get(tile) is not none)
    for from in dry {
      for way in Direction.all.filter(way => not dry.has(from.plus(way.shift))) {
        var game = copy ready
        game.herd = Herd.new(from)
        game.act(:walk(way))

        ahead = List.filled_by(grid.columns, sea => {
          Point { x: from.x + (sea + 1) * way.shift.x, y: from.y + (sea + 1) * way.shift.y }
        })

        width = ahead.find_where(tile => ready.terrain.get(tile) is not none) else grid.columns
        _ = widths.add(width)
        if width > 6 {
          expect game.herd == Herd.new(from) and game.tick == tick
          expect game.talent() == :ready_to_wade and game.news == :too_far_to_wade
          continue
        }

        // The herd fares just as one that had stood on the far shore for that tick.
        var waiting = copy ready
        waiting.herd = Herd { ..Herd.new(ahead[width]), faces_west: way is :west }
        waiting.act(:wait)
        expect game.herd == waiting.herd
        expect game.tick == tick + 1 and game.talent() == :used and game.talents_used() == 1
        if ready.terrain.get(ahead[width]) is some(ground) { landings.push(ground) }
      }
    }
  }

  expect [1, 6, 7].all(width => widths.has(width))
  expect landings.has(:bridge(201))  // This one sinks as the herd arrives.
  expect landings.any(ground => ground is :bridge(_))
    and landings.any(ground => ground is :island(_))
}

test "a wade works until the Jurassic's last tick, and leaves the next talent unused" {
  var game = game_at(196)
  game.act(:use_talent)
  tick = each(307, 308)
  game.wait_until(tick)
  shore = grid.all_points().first_where(tile => {
    game.terrain.get(tile) is not none
      and far_shore(game.terrain, tile, :east) is some(far)
      and far.x > tile.x + 1
  })

  game.herd = Herd.new(shore else panic("there's nowhere to wade"))
  game.act(:walk(:east))
  expect game.tick == 308 and game.talent() == :unused
  expect (game.news == :sea_in_the_way) == (tick == 308)
}

test "home is the first bed, wherever it has drifted, even for a herd that's on a later one" {
  var game = game_at(0)
  plate = each(0..6)
  game.put_herd_on(ground => ground is :plate(number, _) and number == plate)
  spot = game.herd.leader
  game.act(:leave_bed)
  game.wait_until(459)
  game.put_herd_on(ground => ground is :plate(number, _) and number != plate)
  game.act(:leave_bed)
  game.act(:use_talent)
  expect game.tick == 465 and game.terrain.get(game.herd.leader) == some(:plate(plate, spot))
  expect game.herd.followers == List.filled(3, game.herd.leader)

  // The end of the Cretaceous doesn't cut the rest short.
  game.act(:leave_bed)
  expect game.tick == 475 and game.talent() == :unused and game.news == :bed_already_here
}

test "Hornfaces can go home from a bridge or an island" {
  var game = game_at(0)
  game.act(:leave_bed)
  game.wait_until(308)
  is_afloat = each(false, true)
  game.put_herd_on(ground => if is_afloat { ground is :island(_) } else { ground is :bridge(_) })
  game.act(:use_talent)
  game.act(:leave_bed)
  expect game.tick == 318 and game.news == :bed_already_here
}

test "a float ends on the nearest tile across, the northernmost and then westernmost of a tie" {
  var ties = 0
  for (seed, tick) in [(14, 466), (1, 500), (2, 530), (3, 551)] {
    start = game_at(tick, seed)
    coasts = start.earth.map.rifts.flat_map(rift => rift.coasts).map(coast => {
      coast.spots.map(spot => spot.plus(start.earth.motion.shift(coast.plate, tick)))
    })

    for from in grid.all_points().filter(tile => start.terrain.get(tile) is not none) {
      var game = copy start
      game.herd = Herd.new(from)
      game.act(:use_talent)
      expect game.tick == tick

      number = coasts.find_where(tiles => tiles.has(from)) else {
        expect game.herd == Herd.new(from) and not game.herd.is_resting()
        expect game.talent() == :unused and game.talents_used() == 0
        continue
      }

      landed = game.herd.leader
      expect coasts[number ^ 1].has(landed) and game.herd.followers == [landed, landed, landed]
      expect game.herd.rest?.ticks_left == 10
        and game.talent() == :used
        and game.talents_used() == 1
      for other in coasts[number ^ 1].filter(tile => tile != landed) {
        if other.steps_to(from) > landed.steps_to(from) { continue }
        expect other.steps_to(from) == landed.steps_to(from)
        expect other.y > landed.y or (other.y == landed.y and other.x > landed.x)
        ties += 1
      }
    }
  }

  expect ties > 0
}

// No world below 80 was found to have a tie within one row, so these tiles are made up.
test "of equally near tiles, north comes before west, and west before east" {
  (northwest, northeast) = (Point { x: -1, y: -1 }, Point { x: 1, y: -1 })
  var tiles: List<Point> = [Point { x: 0, y: -3 }, northeast, northwest, Point { x: -2, y: 0 }]
  if each(false, true) { tiles.reverse() }
  expect nearest(tiles, grid.no_shift) == northwest
}

test "a herd that keeps trying its talent gets at most one in each period, and stays dry" {
  seed = each(0..12)
  var game = Game.new(seed), rng = random.new(seed), used_in = List<Period>()
  while not game.is_over() {
    game.act(random_action(edit rng, beds_and_talents))

    if game.talent() is not :unused { _ = used_in.push_unique(game.period()) }
    expect game.talents_used() == used_in.size
    expect game.terrain.get(game.herd.leader) is not none
    expect game.herd.followers.all(tile => game.terrain.get(tile) is not none)
  }

  expect used_in.size >= 3
}

test "t only finishes a rest that reaches the next period, but works after one that ends just short" {
  var game = game_at(0)

  // The herd has a home, and stands beside it on a coast.
  game.play([:walk(:north), :leave_bed, :walk(:north)])
  next_period = each(94, 196, 308, 466)
  overrun = each(-1, 0, 5)
  game.wait_until(next_period + overrun - 6)
  game.act(:leave_bed)

  var patient = copy game
  patient.wait_until(next_period + overrun)
  if overrun < 0 { patient.act(:use_talent) }
  game.act(:use_talent)
  expect game == patient
}
