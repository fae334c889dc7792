// The talents, from the keys to the screen. talents.tests tries their rules on a bare game.
import ./grid
import ./players { Player, wait, walk_onto_a_strip }
import ./screens { age, ledger_line, news_line, score_line, talent_line }

fn age_and_talent(screen: Str) -> (Int?, Text) { (age(screen), talent_line(screen)) }

fn Player.beds_inland(self) -> Text {
  current = @state.game
  inland = current.record.beds.filter(bed => current.earth.map.coast_at(bed.spot) is none)
  inland.map(bed => bed.period.mark).join("")
}

// Each shape's own talent.

test "Sailbacks bask for ten free steps, just once" {
  var player = Player.new(seed: 14)
  expect age_and_talent(player.look()) == (299, "t bask")
  expect player.press("t").contains("The herd basks")
  expect age_and_talent(player.press("ddd")) == (299, "free steps: 7")
  expect age_and_talent(player.press("ddaaaaa")) == (299, "talent used")
  expect player.press("t").contains("The Sailbacks have used their talent already.")
  expect age_and_talent(player.press("da")) == (298, "talent used")
  expect not player.look().contains("already")
}

test "free steps are lost when the Permian ends" {
  var player = Player.new(seed: 14)
  expect age_and_talent(player.press("T{wait(93)}")) == (253, "free steps: 10")
  expect age_and_talent(player.press(".da")) == (251, "t dig")
}

test "free steps don't hold back the clock, however often they come" {
  var player = Player.new(seed: 14)
  for key in "tdadadadad".chars {
    _ = player.press("{key}")
    player.idle(300ms)
  }

  expect age_and_talent(player.look()) == (296, "free steps: 1")
}

test "Tuskers dig four beds for one bed's rest" {
  var player = Player.new(seed: 14)
  shown = player.press("{wait(94)}wwaat")
  expect ledger_line(shown, 'G').contains("     │▼▼▼  ") and player.beds_inland() == "▼"
  expect shown.contains("leaves 4 beds.")
  expect player.press(" ").contains("There's a bed here already.")
  expect age_and_talent(player.look()) == (247, "talent used")
}

test "nobody digs while the leader is on a bridge" {
  var player = Player.new(seed: 14)
  expect player.press("{walk_onto_a_strip}t").contains("This ground won't last.")
  expect age_and_talent(player.look()) == (249, "t dig")
    and player.state.game.record.beds.is_empty()
}

test "Longnecks can't wade ten tiles, but can then wade five, just once" {
  var player = Player.new(seed: 14)
  expect player.press("sdd{wait(193)}t").contains("The herd is ready to wade.")
  refused = player.press("d")
  expect refused.contains("too far to wade") and ledger_line(refused, 'E').starts_with("E▸")
  expect age_and_talent(refused) == (201, "ready to wade")
  expect not player.press("s").contains("too far to wade")

  shore = player.state.game.herd.leader
  crossed = player.press("d")
  expect crossed.contains("wades across") and ledger_line(crossed, 'I').starts_with("I▸")
  expect age_and_talent(crossed) == (200, "talent used")
  expect player.press("a").contains("Stout reptiles don't swim.")
  expect player.state.game.herd.leader == grid.Point { ..shore, x: shore.x + 6 }
}

test "Hornfaces go home to the first bed, and rest for five million years" {
  var player = Player.new(seed: 14)
  shown = player.press("dddd aaaa{wait(294)}t")
  expect shown.contains("The herd goes home") and shown.contains("Ψz")
  expect ledger_line(shown, 'I').starts_with("I▸     │▲    ")
  expect player.press(" ").contains("There's a bed here already.")
  expect age_and_talent(player.look()) == (140, "talent used")
}

test "Hornfaces stay where they are if they have no home, or are on it" {
  (keys, reason) = each((wait(308), "no home to go to"), (" {wait(308)}", "is home already"))
  var player = Player.new(seed: 14)
  _ = player.press(keys)
  before = copy player.state.game.herd
  expect player.press("t").contains(reason) and player.state.game.herd == before
  expect age_and_talent(player.look()) == (145, "t go home")
  expect not player.press("d").contains(reason)
}

test "Domeshells float to the other coast, and can rejoin a rift whose bridge is gone" {
  var player = Player.new(seed: 14)
  expect player.press("ww{wait(464)} t").contains("The herd floats across rift G")
  shown = player.press(" ")
  expect age_and_talent(shown) == (58, "talent used")
  expect ledger_line(shown, 'G').starts_with("G▸●    │●     ✓")

  current = player.state.game
  first_coast_of_g = current.earth.map.coast(12).spots
  expect first_coast_of_g.max_by(spot => spot.x) == current.record.beds[1].spot
}

test "Domeshells don't float from inland" {
  var player = Player.new(seed: 14)
  _ = player.press(wait(466))
  before = copy player.state.game.herd
  expect player.press("t").contains("only float from a coast") and player.state.game.herd == before
  expect age_and_talent(player.look()) == (66, "t float")
  expect not player.press("d").contains("only float")
}

// When t spends no talent.

test "t does nothing in the help, in a pause or at the end" {
  var player = Player.new()
  _ = player.press(each("?", "?\t", "p", "pg", "pg\r"))
  before = copy player.state
  _ = player.press("t")
  expect player.state == before
}

test "if a rest runs on into the Triassic, it takes a second t to get the Tuskers' talent" {
  var player = Player.new(seed: 14)
  expect news_line(player.press("ww{wait(88)} t")).contains("It's the Triassic")
  expect age_and_talent(player.look()) == (251, "t dig")
  expect ledger_line(player.press("at"), 'G').contains("     │▲▼   ")
  expect player.beds_inland() == "▼▼"
}

test "a doubled t late in a period leaves the next period's talent unused" {
  var player = Player.new(seed: 14)
  expect age_and_talent(player.press("ww ss{wait(450)}tt")) == (64, "t float")
  current = copy player.state.game
  home = current.record.beds[0]
  expect current.terrain.get(current.herd.leader) == some(:plate(home.plate, home.spot))
  expect not current.herd.is_resting()
  expect player.press("t").contains("The herd floats across rift G")
}

// The count of talents at the end.

test "under the score is the number of talents used, and r and n give them back" {
  var player = Player.new(seed: 14)
  shown = player.press("ww{wait(464)} t pg\r")
  expect score_line(shown) == "Score 2 of 20"
  expect talent_line(shown) == "Talents used: 1"
  expect age_and_talent(player.press(each("r", "n"))) == (299, "t bask")
  expect player.finish("").contains("Talents used: 0")
}

test "each t that wasn't refused counts, even if its talent was left to run out" {
  (keys, count) = each(
    ("{wait(308)}t{wait(158)}t", 0),
    ("tt{wait(196)}tt", 2),
    ("tww{wait(94)}tt{wait(96)}tts{wait(111)}tt{wait(148)}tt", 5),
    ("ww{wait(548)} t", 0),  // Time runs out during the rest.
  )

  var player = Player.new(seed: 14)
  expect player.finish(keys).contains("Talents used: {count}")
}
