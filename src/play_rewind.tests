// Going back, from the keys to the screen. rewind.tests tries its rules on a bare game.
import ./grid
import ./periods
import ./players { Player, let_the_ground_sink, wait, walk_onto_a_strip }
import ./screens { age, flood_warning, ledger_line, news_line, rewinds_left }

fn age_and_rewinds(screen: Str) -> (Int?, Int?) { (age(screen), rewinds_left(screen)) }

// Expects all that's above the news to be as in a game of only these keys.
fn Player.expect_as_after(edit self, keys: Str) {
  var other = Player.new(@state.seed)
  (shown, expected) = (@look(), other.press(keys))
  expect shown.lines()[..screens.news_row] == expected.lines()[..screens.news_row]
  expect @state.game.herd == other.state.game.herd
}

test "u turns the clock back five million years, and the map and the panel with it" {
  var player = Player.new(seed: 14)
  shown = player.press("{wait(20)}dddd{each("u", "U")}")
  expect shown.contains("turns back five million years") and age_and_rewinds(shown) == (292, 2)
  player.expect_as_after(wait(14))
}

test "u can go back to the middle of a walk" {
  var player = Player.new(seed: 14)
  start = player.state.game.herd.leader
  shown = player.press("dddd{wait(8)}u")
  expect age_and_rewinds(shown) == (298, 2) and ledger_line(shown, 'D').starts_with("D▸")
  expect shown.contains("▲@")
  expect player.state.game.herd.leader == grid.Point { ..start, x: start.x + 2 }
  player.expect_as_after("dd")
}

test "u can go back into a rest, which the next step first finishes" {
  var player = Player.new(seed: 14)
  shown = player.press("ww {wait(12)}u")
  expect age_and_rewinds(shown) == (297, 2) and ledger_line(shown, 'G').starts_with("G▸")
  expect shown.contains("▲z")
  expect age_and_rewinds(player.press("a")) == (295, 2)
}

test "u neither costs nor earns points" {
  var player = Player.new()
  expect player.finish("ss s {each("", "u", "uuu")}").contains("The geologist")
  expect player.press("\r").contains("2 of 20 coasts rejoined, 18 with no match.")
}

// When u is refused, or does nothing.

test "u is refused at the start, and soon after it goes back as far as it can" {
  var player = Player.new(seed: 14)
  start = player.state.game.herd.leader
  refused = player.press("u")
  expect refused.contains("can't go back beyond the start")
  expect age_and_rewinds(refused) == (299, 3)
  expect not player.press("ddd").contains("can't go back")

  shown = player.press("u")
  expect shown.contains("as far as it can") and age_and_rewinds(shown) == (299, 2)
  expect player.state.game.herd.leader == start
  expect player.state.game.herd.followers == [start, start, start]
}

test "a fourth u is refused, and r and n give all three back" {
  var player = Player.new(seed: 14)
  expect age_and_rewinds(player.press("{wait(60)}uuu")) == (284, 0)
  refused = player.press("u")
  expect refused.contains("three times already") and age_and_rewinds(refused) == (284, 0)
  if each(false, true) { expect not player.press("d").contains("three times already") }
  expect age_and_rewinds(player.press("pg\r{each("r", "n")}")) == (299, 3)
}

test "u does nothing in a pause or in the help" {
  var player = Player.new(seed: 14)
  expect age_and_rewinds(player.press("{wait(20)}pup?u\r")) == (289, 3)
}

test "u does nothing once the game is over" {
  var player = Player.new(seed: 14)
  _ = player.press(each("ddpg", "ddpg\r", wait(periods.last_tick)))
  before = copy player.state
  _ = player.press("u")
  expect player.state == before
}

// Going back after a sinking.

test "u saves a herd that was swept ashore, and the flood warning keeps the news line" {
  var player = Player.new(seed: 14)
  swept = player.press(let_the_ground_sink)
  expect age_and_rewinds(swept) == (176, 3) and ledger_line(swept, 'C').starts_with("C▸")
  expect swept.contains("The ground sinks") and player.state.game.herd.is_resting()

  back = player.press("u")
  current = copy player.state.game
  expect age_and_rewinds(back) == (181, 2) and news_line(back).contains(flood_warning)
  expect current.terrain.get(current.herd.leader) is some(:bridge(_))
    and not current.herd.is_resting()

  ashore = player.press("d")
  expect age_and_rewinds(ashore) == (180, 2) and ledger_line(ashore, 'C').starts_with("C▸")
}

test "a herd that's left alone for a moment after a sinking can still be saved" {
  var player = Player.new(seed: 14)
  _ = player.press(let_the_ground_sink)
  player.idle(1700ms)
  expect age_and_rewinds(player.look()) == (174, 3) and player.look().contains("zΓ")

  back = player.press("u")
  expect age_and_rewinds(back) == (179, 2) and back.contains(flood_warning)
  expect player.state.game.terrain.get(player.state.game.herd.leader) is some(:bridge(_))
}

test "one u saves a herd even after a step or a wait that came too late" {
  var player = Player.new(seed: 14)
  back = player.press("{let_the_ground_sink}{each("d", wait(10), wait(19))}u")
  expect age_and_rewinds(back) == (181, 2) and back.contains(flood_warning)
  expect not player.state.game.herd.is_resting()
  player.expect_as_after("{walk_onto_a_strip}{wait(137)}")
}

test "just before and just after the struggle ashore, u goes back only five million years" {
  var early = Player.new(seed: 14), late = Player.new(seed: 14)
  on_strip = early.press("{let_the_ground_sink}{wait(7)}u")
  expect age_and_rewinds(on_strip) == (177, 2) and on_strip.contains(flood_warning)

  ashore = late.press("{let_the_ground_sink}{wait(20)}u")
  expect age_and_rewinds(ashore) == (171, 2) and ledger_line(ashore, 'C').starts_with("C▸")
  expect not late.state.game.herd.is_resting()
}

// This herd steps onto the strip only as it sinks, so no flood warning hides the news.
test "the news tells when u has gone back to before a sinking" {
  var player = Player.new(seed: 14)
  expect player.press("{walk_onto_a_strip}{wait(136)}d{wait(9)}a").contains("The ground sinks")
  back = player.press("du")
  expect age_and_rewinds(back) == (181, 2) and ledger_line(back, 'C').starts_with("C▸")
  expect back.contains("The clock turns back to five million years before the ground sank.")
}
