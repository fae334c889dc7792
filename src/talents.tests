fn game_at(tick: Tick, seed: Int = 14) -> Game {
  var game = Game.new(seed)
  game.wait_until(tick)
  game
}

test "a refused step isn't one of the ten, and a second t doesn't bring more" {
  var game = game_at(0)
  game.put_herd_on(_ => true)
  for action in [Action.use_talent, :walk(:north), :walk(:south), :use_talent] { game.act(action) }
  expect game.talent == :free_steps(9) and game.talents_used == 1 and game.tick == 0
}

test "beds and waiting cost a basking herd what they always did" {
  var game = game_at(0)
  for action in [Action.use_talent, :wait, :leave_bed, :walk(:east)] { game.act(action) }
  expect game.talent == :free_steps(9) and game.tick == 7
}

test "a step isn't free after a rest that outlasts the Permian" {
  var game = game_at(90)
  for action in [Action.use_talent, :leave_bed, :walk(:east)] { game.act(action) }
  expect game.talent == :unused and game.tick == 97
}
