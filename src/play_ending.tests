// The end of a game, from the keys to the screen.
import ./bot
import ./game
import ./periods
import ./players { Player, wait }
import ./screens { age, headline, ledger_line, news_line, score_line }

table key_for(action: game.Action) -> Str {
  :wait         => "."
  :leave_bed    => " "
  :use_talent   => "t"
  :walk(:north) => "w"
  :walk(:east)  => "d"
  :walk(:south) => "s"
  :walk(:west)  => "a"
}

// How the ending begins.

test "the geologist comes by itself when time runs out" {
  var player = Player.new()
  _ = player.press(wait(periods.last_tick - 1))
  player.idle(600ms)
  expect player.look().contains("The geologist")
}

test "skipping to the geologist lets the continents finish their drift" {
  var player = Player.new()
  _ = player.finish("")
  expect player.state.game.is_over()
}

test "keys that were meant for the herd don't skip the ending" {
  var player = Player.new()
  _ = player.finish("ss s ")
  expect player.press("wasd .rn").contains("skip to the score")
}

// Right joins, ties and wrong joins.

test "the geologist first counts the beds, and then gives a rejoined rift two points" {
  var player = Player.new(seed: 14)
  found = player.finish("ww w ")
  expect headline(found) == "Today. A geologist counts the beds on every coast."
  expect news_line(found) == "The herd is long gone, but its fossils are where it left them."

  shown = player.press("\r")
  expect score_line(shown) == "Score 2 of 20"
  expect headline(shown) == "“A curious coincidence. I shall put it in a footnote.”"
  expect ledger_line(shown, 'G').trim() == "G ▲    │▲     ✓ +2"
}

test "the example in README.md scores 2, even for a player who takes 15 seconds over it" {
  var player = Player.at_title()
  (keys, slow_key) = ("\rww w ", each(1..6))
  _ = player.press(keys[..slow_key])
  player.idle(15s)
  _ = player.finish(keys[slow_key..])
  shown = player.press("\r")
  expect score_line(shown) == "Score 2 of 20"
  expect ledger_line(shown, 'G').trim() == "G ▲    │▲     ✓ +2"
}

test "at the end, the geologist shows each join and then the score" {
  var player = Player.new()
  expect player.finish("ss s ").contains("Score 0 of 20")
  player.idle(3s)
  expect player.look().contains("coast H by 1 matching bed. Right!")
  expect player.look().contains("Score 2 of 20")
  player.idle(2s)
  expect player.look().contains("2 of 20 coasts rejoined, 18 with no match.")
}

test "the geologist's ledger names a tie, which scores nothing" {
  var player = Player.new(seed: 14)
  _ = player.finish("ww w sssdd ")
  shown = player.press("\r")
  expect ledger_line(shown, each('D', 'G')).trim().ends_with("= tie")
  expect score_line(shown) == "Score 0 of 20"
  expect headline(shown) == "“It seems that the continents have never moved.”"
}

test "the ending owns up to ties and wrong joins" {
  (keys, summary) = each(
    ("ss s ddd ", "0 of 20 coasts rejoined, 3 left in a tie, 17 with no match."),
    ("ss sddd ", "0 of 20 coasts rejoined, 2 joined wrongly, 18 with no match."),
    ("", "0 of 20 coasts rejoined, 20 with no match."),
  )

  var player = Player.new()
  _ = player.finish(keys)
  expect player.press("\r").contains(summary)
}

test "a wrong join is called wrong, and the land that it piles up is marked" {
  var player = Player.new()
  _ = player.finish("ss sddd ")
  player.idle(3s)
  expect player.look().contains("by 1 matching bed. Wrong!") and player.look().contains("><")
}

test "the running score doesn't count a wrong join" {
  var player = Player.new(seed: 14)
  _ = player.finish("ww ssdd ")
  player.idle(3s)
  shown = player.look()
  expect shown.contains(
    "Pilbara's coast D is joined to Pilbara's coast G by 1 matching bed. Wrong!"
  )
  expect shown.contains("Score 0 of 20")
}

// The final score, and what comes after it.

test "the higher the score, the bolder the geologist's remark" {
  perfect = bot.play(14).actions
  for (beds, score, remark) in [
    (12, 6, "“A curious coincidence. I shall put it in a footnote.”"),
    (14, 8, "“A bold theory, though it has some holes in it.”"),
    (20, 12, "“A bold theory, though it has some holes in it.”"),
    (24, 14, "“The textbooks will have to be rewritten.”"),
    (30, 18, "“The textbooks will have to be rewritten.”"),
  ] {
    var keys = ""
    for action in perfect {
      if keys.count(" ") < beds { keys.add(key_for(action)) }
    }

    var player = Player.new(seed: 14)
    _ = player.finish(keys)
    shown = player.press("\r")
    expect player.state.game.record.beds.size == beds
    expect score_line(shown) == "Score {score} of 20" and headline(shown) == remark
  }
}

test "a perfect game can be typed in, and ends with Pangaea" {
  var player = Player.new(seed: 14)
  _ = player.press(bot.play(14).actions.map(action => key_for(action)).join(""))
  shown = player.press("\r")
  expect shown.contains("20 of 20 coasts rejoined.") and shown.contains("Pangaea")
  expect shown.count("✓") == 10 and not shown.contains("><")
}

test "after the score, the same world can be played afresh" {
  var player = Player.new()
  _ = player.finish("ss s ")
  expect age(player.press("\rr")) == 299
  expect player.state.seed == 1 and player.state.game.record.beds.is_empty()
}

test "after the score, n starts a random world" {
  var player = Player.new(seed: 100_000)
  _ = player.finish("")
  expect age(player.press("\rn")) == 299 and player.state.seed < 100_000
}
