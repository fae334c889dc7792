// talents.tests and rewind.tests use the helpers here too.
import codec
import random { Rng }
import sha256
import ./bot

fn game_at(tick: Tick, seed: Int = 14) -> Game {
  var game = Game.new(seed)
  game.wait_until(tick)
  game
}

fn Game.play(edit self, actions: [Action]) {
  for action in actions { @act(action) }
}

fn Game.wait_until(edit self, tick: Int) {
  while @tick < tick { @act(:wait) }
}

fn Game.put_herd_on(edit self, is_wanted: fn(world.Ground) -> Bool) {
  tile = grid.all_points().first_where(at => @terrain.get(at) is some(ground) and is_wanted(ground))
  @herd = Herd.new(tile else panic("there's no such ground"))
}

// Each of `others` has one chance in twenty, and otherwise it's a step. The fingerprints depend on
// just how this draws its numbers.
fn random_action(edit rng: Rng, others: [Action]) -> Action {
  others.get(rng.below(20)) else Action.walk(Direction.all[rng.below(4)])
}

const beds_and_waits: List<Action> = [:leave_bed, :wait]
const beds_and_talents: List<Action> = [:leave_bed, :use_talent, :use_talent, :use_talent]
const only_waits: List<Action> = List.filled(20, Action.wait)

// No play leads to this game. Its next tick panics, since there's no such island.
pub fn broken() -> Game {
  var game = Game.new(1)
  game.terrain.put(game.herd.leader, :island(99))
  game
}

test "a step takes a tick, and the followers walk in the leader's tracks" {
  var game = Game.new(1)
  start = game.herd.leader
  game.act(:walk(:west))
  game.act(:walk(:north))
  expect game.tick == 2 and game.herd.faces_west
  expect game.herd.leader == Point { x: start.x - 1, y: start.y - 1 }
  expect game.herd.followers == [Point { ..start, x: start.x - 1 }, start, start]
}

test "the herd won't walk into the sea, and trying costs no time" {
  var game = Game.new(1)
  game.put_herd_on(_ => true)
  shore = game.herd.leader
  game.act(:walk(:north))
  expect game.herd.leader == shore and game.tick == 0 and game.news == :sea_in_the_way
}

test "a bed takes three million years, however soon the next key comes" {
  var game = Game.new(1)
  game.act(:leave_bed)
  game.wait_until(each(0, 2, 6))
  game.act(:walk(:east))
  expect game.tick == 7 and game.record.beds.size == 1
}

test "a bed is of the period in which it was begun, and a spot holds just one" {
  var game = Game.new(1)
  game.wait_until(93)
  game.act(:leave_bed)
  game.act(:leave_bed)
  expect game.period() == :triassic and game.news == :bed_already_here
  expect game.record.beds.map(bed => bed.period) == [:permian]
}

test "a bridge holds no bed, and a herd that stays on it is swept ashore" {
  var game = Game.new(1)
  gone = game.earth.bridges[each(0..10)].gone_at()
  game.wait_until(gone - 1)
  game.put_herd_on(ground => ground == :bridge(gone))
  game.act(:leave_bed)
  expect game.record.beds.is_empty() and game.news == :ground_wont_last

  sunk = game.herd.leader
  game.act(:wait)
  expect game.news == :swept_ashore and game.herd.rest?.ticks_left == 10
  expect game.terrain.get(game.herd.leader) is some(:plate(_, _)) | some(:island(_))

  nearer = grid.all_points().filter(tile => tile.steps_to(sunk) < game.herd.leader.steps_to(sunk))
  expect nearer.all(tile => game.terrain.get(tile) is none | some(:bridge(_)))
}

// In this world, a strip sinks next to another that has less than five million years left.
test "one sinking strip costs the herd five million years, and no more" {
  var game = Game.new(3)
  while game.tick < 466 {
    for tile in grid.all_points() {
      if game.terrain.get(tile) != some(:bridge(game.tick + 1)) { continue }
      var swept = copy game
      swept.herd = Herd.new(tile)
      swept.act(:wait)

      // It costs nothing where other ground, such as a new island, takes the strip's place.
      cost = if swept.terrain.get(tile) is none { 10 } else { 0 }
      while swept.herd.is_resting() { swept.act(:wait) }
      expect swept.tick - (game.tick + 1) == cost
    }

    game.act(:wait)
  }
}

test "a bridge that shifts with its plates takes the herd along, until it sinks" {
  var game = Game.new(1)
  bridge = game.earth.bridges[each(0..10)]
  gone = bridge.gone_at()
  while not grid.all_points().any(tile => game.terrain.get(tile) == some(:bridge(gone))) {
    game.act(:wait)
  }

  game.put_herd_on(ground => ground == :bridge(gone))
  while game.tick < gone - 1 {
    before = game.herd.leader
    game.act(:wait)
    expect not game.herd.is_resting() and game.herd.leader.steps_to(before) <= 2
  }
}

test "a herd that stands still drifts with its plate, and stays on top of its bed" {
  var game = Game.new(1)
  plate = each(0..6)
  game.put_herd_on(ground => ground is :plate(number, _) and number == plate)
  spot = game.herd.leader
  game.act(:leave_bed)
  game.wait_to_the_end()
  expect game.terrain.get(game.herd.leader) == some(:plate(plate, spot))
  expect game.record.beds == [Bed { plate, spot, period: :permian }]
}

test "nothing happens once time has run out, even in the middle of leaving a bed" {
  var game = Game.new(1)
  game.wait_until(last_tick - 1)
  game.act(:leave_bed)
  leader = game.herd.leader
  game.act(each(Action.wait, Action.leave_bed, Action.walk(:east)))
  game.act(:leave_bed)
  expect game.is_over() and game.record.beds.size == 1 and game.herd.leader == leader
}

test "on a random walk, the herd stays dry and each bed stays on its own ground" {
  seed = each(0..12)
  var game = Game.new(seed), rng = random.new(seed)
  while not game.is_over() {
    game.act(random_action(edit rng, beds_and_waits))

    expect game.herd.followers.all(tile => game.terrain.get(tile) is not none)
    for bed in game.record.beds {
      tile = game.earth.motion.locate(bed.plate, bed.spot, game.tick)
      expect game.terrain.get(tile) == some(:plate(bed.plate, bed.spot))
    }
  }
}

test "an island carries the herd from shore to shore, and holds no bed" {
  var game = Game.new(1)
  number = each(0..5)
  game.wait_until(470)
  game.put_herd_on(ground => ground == :island(number))
  game.act(:leave_bed)
  expect game.record.beds.is_empty() and game.news == :ground_wont_last

  var shores = Set<Size>()
  for _ in 0..36 {
    game.act(:wait)
    expect game.terrain.get(game.herd.leader) == some(:island(number))
    for tile in grid.reachable(game.herd.leader, at => game.terrain.get(at) is not none) {
      if game.terrain.get(tile) is some(:plate(plate, _)) { _ = shores.add(plate) }
    }
  }

  rift = game.earth.map.rifts[game.earth.islands[number].rift]
  expect rift.coasts.all(coast => shores.has(coast.plate))
}

// The widest rifts would give an island a course under a bridge in worlds 8, 99 and 104, and
// through another island in world 79.
test "a herd that boards either end of an island stays aboard for as long as it likes" {
  set_time_limit(120s)
  var game = Game.new(each(8, 99, 104, 79))
  number = each(0..5)
  game.wait_until(game.earth.islands[number].floats_at)
  ends = grid.all_points().filter(tile => game.terrain.get(tile) == some(:island(number)))
  game.herd = Herd.new(each(ends.first(), ends.last()) else panic("the island isn't in sight"))
  while not game.is_over() {
    game.act(:wait)
    expect game.terrain.get(game.herd.leader) == some(:island(number))
      and not game.herd.is_resting()
  }
}

test "the news tells of each plate that sets off, and of each bridge's end and its island" {
  var game = Game.new(1), told: List<News> = [game.news]
  while not game.is_over() {
    game.act(:wait)
    told.push(game.news)
  }

  for plate in 0..6 {
    shifts = List.filled_by(last_tick + 1, tick => game.earth.motion.shift(plate, tick))
    expect told.find(:broke_away(plate)) == shifts.find_where(shift => shift != grid.no_shift)
  }

  for rift, bridge in game.earth.bridges {
    has_island = game.earth.islands.any(island => island.rift == rift)
    expect told[bridge.gone_at()]
      == if has_island { :island_adrift(rift) } else { :bridge_sank(rift) }
  }
}

test "a simple plan rejoins most coasts" { expect bot.play(each(0..4)).game.survey().score() >= 14 }

// Plays a whole game at random, and boils down where and when the herd was after each action, the
// beds that it left, the joins and the score.
fn fingerprint(seed: Int) -> Text {
  var game = Game.new(seed), rng = random.new(seed), story = ""
  while not game.is_over() {
    game.act(random_action(edit rng, beds_and_waits))

    // The fingerprints were recorded from just this wording.
    Herd { leader, followers, faces_west, rest } = game.herd
    story.add("{game.tick} {rest?.ticks_left else 0} ")
    story.add("Herd \{ leader: {leader}, followers: {followers}, faces_west: {faces_west} }\n")
  }

  findings = game.survey()
  for coast, partner in findings.partners {
    if partner is some(other) { story.add("{coast} is joined to {other}\n") }
  }

  story.add("{game.record.beds} {findings.score()}")
  codec.hex(sha256.sha256(story)[..6])
}

// These were recorded before there were talents.
test fingerprint {
  0  => "6ba2a2730930"
  1  => "07b31ef9f794"
  2  => "ed4bebc1fb34"
  3  => "a116bc466c88"
  14 => "38e36857a341"
  99 => "c2111f249761"
}
