fn game_at(tick: Tick, seed: Int = 14) -> Game {
  var game = Game.new(seed)
  game.wait_until(tick)
  game
}

test "a refused step isn't one of the ten, and a second t doesn't bring more" {
  var game = game_at(0)
  game.put_herd_on(_ => true)
  for action in [Action.use_talent, :walk(:north), :walk(:south), :use_talent] { game.act(action) }
  expect game.talent == :free_steps(9) and game.talents_used == 1 and game.tick == 0
}

test "beds and waiting cost a basking herd what they always did" {
  var game = game_at(0)
  for action in [Action.use_talent, :wait, :leave_bed, :walk(:east)] { game.act(action) }
  expect game.talent == :free_steps(9) and game.tick == 7
}

test "a step isn't free after a rest that outlasts the Permian" {
  var game = game_at(90)
  for action in [Action.use_talent, :leave_bed, :walk(:east)] { game.act(action) }
  expect game.talent == :unused and game.tick == 97
}

test "followers that share a tile leave one bed there, and the leader's comes first" {
  var game = game_at(94)
  steps = each(0..5)
  for _ in 0..steps { game.act(:walk(:east)) }
  game.act(:use_talent)
  expect game.record.beds.size == min(steps + 1, 4) and game.busy_for == 6

  first = game.record.beds[0]
  expect game.terrain.get(game.herd.leader) == some(:plate(first.plate, first.spot))
}

test "a follower on a bridge leaves no bed, and one beyond it leaves a bed on its own plate" {
  var game = game_at(94)
  for way in [Direction.north, :north] { game.act(:walk(way)) }
  while game.terrain.get(game.herd.followers[0]) is not some(:bridge(_)) { game.act(:walk(:west)) }
  game.act(:use_talent)
  [leader, second, third] = game.record.beds.map(bed => bed.plate) else panic("there aren't three")
  expect leader != second and second == third
}
