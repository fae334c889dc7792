# Reviews

## 2027-01-08, after `u` was added
Keys below follow `--world 14` and Enter. `_` is space, and "wait 20" is `.` pressed 20 times.

### Bugs
**1. The clock runs almost four times too fast during a rest, which can waste every `u`.**
- Input: wait 94, `wwaaaa`, wait 147, as in the ticket's case 5. The ground sinks at 176 million
  years ago. Leave the keys alone for a second and a half, and press `u`. Do that twice more.
- Right answer: NOTES.md says "Left alone, a million years pass each second", and neither it,
  README.md, the help nor the ticket makes an exception for rests. So the age should be 175 at the
  first `u`, which should put the herd back on its strip at 180. That's the rescue that the ticket
  asks for.
- What it did: the age was already 171. Each `u` went back to 176, with the herd swept ashore and
  resting, and a second and a half later it was 171 again. It ended at `u back (0)`, and never got
  back to before the sinking. One `u` rescues the herd only within 1.3 seconds, though a quick `uu`
  still does after that. Likewise, `ww_` takes the age from 298 to 295 in under a second.
- The quick rest looks deliberate, and is older than `u`. But it's against the written rule, and
  nothing warns the player.

### For the owner to decide
These follow the rules as they're written, but could hurt a player.
- **A step that's just too late costs two `u`s.** In the same game, press `d` as the ground sinks,
  and then `u`. The step first finishes the five million years' rest, so `u` only gets back to 175,
  with the herd still swept ashore.
- **`u` makes beds free** (the open question in NOTES.md). `ww_uwww_u` rejoins rift G with the clock
  still at 299, and scores 2. Nor can `u` take back a bed that was a mistake. After wait 94 and
  `wwtu`, Triassic beds are on the map and in the ledger in the Permian.
- **`u` undoes a talent's journey, but the talent stays used.** After `sdds`, wait 192, `td`, wait 9
  and `u`, the clock is back at the start of the wade, and the panel says "talent used".
- **Free steps at the very start can't be taken back.** `tddddu` is refused.
- **A pause hides the flood warning.** On a sinking strip, `p` puts "Paused" on the news line, though
  the warning is to keep it "whatever key was pressed".
- **In the help, one `q` ends a game that's under way,** and nothing is saved: `ww_?q`.
- **Late in a game, some continents are out of reach.** In 2,980 of worlds 0 to 2999, a herd that
  sets out from some continent as the Paleogene begins can't walk and ride to all the others in time.
- **A perfect score may be impossible,** and the game doesn't say where. The tests' bot scores 20 in
  16 of worlds 0 to 199, and only 12 in world 58. A person may do better.

### What else was tried, with nothing found
- 4,000 random games with beds, talents and `u`, through to the score, in the lowest and the highest
  2,000 worlds. None panicked, and the slowest world took 1.1 seconds to make.
- In 3,000 worlds, islands lead everywhere given time, the sea parts every rift in the end, and no
  shifting bridge moves its rider more than a tile, or onto a strip that sinks sooner.
- In 2,000 worlds, ten right joins pile up no land and push none off the map. Ten random joins are
  planned in milliseconds.
- The built program on a terminal: `u` together with a tick of the clock, back to the same age, into
  a rest, over a period's start and while the terminal is too small. Also a game left alone (277
  seconds), 20,000 random keys with odd bytes among them, and odd `--world` options.
- The terminal comes back after `q`, Ctrl-C, SIGTERM, SIGHUP, SIGINT and SIGQUIT.
