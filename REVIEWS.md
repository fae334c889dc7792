# Reviews

## 2027-01-08, after `u` was added
Keys below follow `--world 14` and Enter. `_` is space, and "wait 20" is `.` pressed 20 times.

### Bugs
**1. The clock runs almost four times too fast during a rest, which can waste every `u`.**
- Input: wait 94, `wwaaaa`, wait 147, as in the ticket's case 5. The ground sinks at 176 million
  years ago. Leave the keys alone for a second and a half, and press `u`. Do that twice more.
- Right answer: NOTES.md says "Left alone, a million years pass each second", and neither it,
  README.md, the help nor the ticket makes an exception for rests. So the age should be 175 at the
  first `u`, which should put the herd back on its strip at 180. That's the rescue that the ticket
  asks for.
- What it did: the age was already 171. Each `u` went back to 176, with the herd swept ashore and
  resting, and a second and a half later it was 171 again. It ended at `u back (0)`, and never got
  back to before the sinking. One `u` rescues the herd only within 1.3 seconds, though a quick `uu`
  still does after that. Likewise, `ww_` takes the age from 298 to 295 in under a second.
- The quick rest looks deliberate, and is older than `u`. But it's against the written rule, and
  nothing warns the player.

### For the owner to decide
These follow the rules as they're written, but could hurt a player.
- **A step that's just too late costs two `u`s.** In the same game, press `d` as the ground sinks,
  and then `u`. The step first finishes the five million years' rest, so `u` only gets back to 175,
  with the herd still swept ashore.
- **`u` makes beds free** (the open question in NOTES.md). `ww_uwww_u` rejoins rift G with the clock
  still at 299, and scores 2. Nor can `u` take back a bed that was a mistake. After wait 94 and
  `wwtu`, Triassic beds are on the map and in the ledger in the Permian.
- **`u` undoes a talent's journey, but the talent stays used.** After `sdds`, wait 192, `td`, wait 9
  and `u`, the clock is back at the start of the wade, and the panel says "talent used".
- **Free steps at the very start can't be taken back.** `tddddu` is refused.
- **A pause hides the flood warning.** On a sinking strip, `p` puts "Paused" on the news line, though
  the warning is to keep it "whatever key was pressed".
- **In the help, one `q` ends a game that's under way,** and nothing is saved: `ww_?q`.
- **Late in a game, some continents are out of reach.** In 2,980 of worlds 0 to 2999, a herd that
  sets out from some continent as the Paleogene begins can't walk and ride to all the others in time.
- **A perfect score may be impossible,** and the game doesn't say where. The tests' bot scores 20 in
  16 of worlds 0 to 199, and only 12 in world 58. A person may do better.

### What else was tried, with nothing found
- 4,000 random games with beds, talents and `u`, through to the score, in the lowest and the highest
  2,000 worlds. None panicked, and the slowest world took 1.1 seconds to make.
- In 3,000 worlds, islands lead everywhere given time, the sea parts every rift in the end, and no
  shifting bridge moves its rider more than a tile, or onto a strip that sinks sooner.
- In 2,000 worlds, ten right joins pile up no land and push none off the map. Ten random joins are
  planned in milliseconds.
- The built program on a terminal: `u` together with a tick of the clock, back to the same age, into
  a rest, over a period's start and while the terminal is too small. Also a game left alone (277
  seconds), 20,000 random keys with odd bytes among them, and odd `--world` options.
- The terminal comes back after `q`, Ctrl-C, SIGTERM, SIGHUP, SIGINT and SIGQUIT.

## 2027-01-08, a second look at the same code
This looked where the review above didn't, and writes keys in the same way. That review's bug stands.

### Bugs
**1. On a terminal with 256 colors, one continent is just the color of the sea around it.**
- Input: `env -u COLORTERM TERM=xterm-256color tmp/main --world 14`, Enter, wait 200, and `p`. Look
  at the northeast continent, which has coasts B, D and I.
- Right answer: its shore can be seen, as it can in full color, and even with only 16 colors. The
  game is about telling land from sea, and README.md asks only for UTF-8 and 80 by 24.
- What it did: all 22 of its unlettered tiles have background color 23, and so do all 103 tiles of
  sea that lie beside land. It looks like a patch of shallow water with faint specks in it, edged on
  two sides by lettered tiles. The same happens in worlds 0, 2 and 777, and with `tmux-256color`.
- Only the picture is wrong, so this is a small bug.

### For the owner to decide
These follow the rules as they're written, but could hurt a player.
- **A doubled `t` late in a period spends the next period's talent too.** After `ww_ss`, wait 450 and
  `tt`, the herd has gone home and floated as well. Earlier in the period, the second `t` is refused.
- **A `q` that's meant to pause quits, if time has just run out.** After `ww_`, wait 549, a second's
  delay and `q`, the program ends before the final score is shown.
- **Closing the help ends a pause.** After Esc, `?` and Esc, the clock is running.
- **Only color says which side of a rift is which in the ledger.** With 256 colors, all the sides are
  nearly the same gray, and the two sides of rifts D, E, H and I are exactly the same.
- **An arrow does nothing while Shift is held,** though capital WASD walks.

### What else was tried, with nothing found
- 40 random games in the built program, with the ledger read off the screen 1,312 times. Its signs
  and the last line's counts always agreed with a geologist written afresh in Python. Of those games,
  32 ended with a wrong join.
- Every dry tile at every age in worlds 20000 to 20499. No strip drops the herd early, and a herd
  with four million years or more left on its strip can always walk to safety. Strips sink as early
  as 270 million years ago. A rift can often still be crossed by its neighbors' bridges when the news
  says that the sea has closed over it, which does no harm.
- Reassembly after each of ten right joins, in 60 orders in each of worlds 3000 to 8999. No land
  piled up or left the map. Of 60,000 mixes of right and wrong joins in 1,000 more worlds, none
  panicked or took half a second to plan.
- Ctrl-Z and `fg` (the clock waits), keys held down (it keeps running), pasted text, function keys,
  Ctrl and Alt, input or output that isn't a terminal, sizes from 0 by 0 to 500 by 200, 16 colors,
  and `NO_COLOR`.
