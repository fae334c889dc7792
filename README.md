# Leave a Good Fossil

This is a full-screen terminal game about how fossils show that the continents were once one land. A
supercontinent tears apart under your herd of stout reptiles. You lead them over narrowing land
bridges and drifting islands, and leave beds of fossils on both sides of each rift. At the end, a
computer geologist puts the map back together from the beds, and you score a point for each of the
20 coasts that's rejoined correctly. A game takes under five minutes.

## A first score
You need a UTF-8 terminal of at least 80 by 24. Build the game, and start world 14:

    stet build
    tmp/main --world 14

1. Press Enter to begin. The clock is now running, so do steps 2 and 3 within 15 seconds.
2. Press `w`, `w` and space. The herd walks north to rift G, and leaves a bed beside it.
3. Press `w` and space. It steps over the rift, and leaves a matching bed on the other side.
4. Press `p` to pause, `g` to skip to the geologist, and Enter to skip to the score.

The panel says `Score 2 of 20`, since both of rift G's coasts were rejoined:

    G ▲    │▲     ✓ +2

Now press `r` to try this world again, `n` for a new one, or `q` to quit. World 14 can be won
outright. Without `--world`, the game picks a world at random.

## How to play
| Key | What it does |
|-|-|
| arrows, WASD or HJKL | walk a tile, which takes half a million years |
| space | leave a bed, which takes three million |
| `t` | use this shape's talent |
| `u` | turn the clock back five million years, three times in a game |
| `.` | wait half a million |
| `?` | show the help, where Tab turns the page |
| `p`, `q` or Esc | pause, after which `q` quits and `g` skips to the geologist |

A capital does just what its small letter does, so Caps Lock makes no difference.

Once play has begun, `q` in the help goes to the pause. While the geologist works, it skips to the
score, as Enter does. It quits from the help before play has begun, a pause, the final score, and a
terminal that's too small.

Left alone, a million years pass each second, even while the herd rests. A step, a bed or `t`
finishes a rest at once.

### The map
Your herd's leader is the `@`, which turns to `z` while the herd rests. The herd can't swim, so it
crosses an open rift by a land bridge, drawn as `░░`. The sea takes each bridge a strip at a time, so
get off any strip that turns to `≈≈`. Some bridges leave an island, `♣`, which carries the herd from
shore to shore.

### How to score
The lettered tiles are coasts: the two rows of A are the two sides of rift A. The geologist doesn't
see the letters or the map, only how many beds of each period a coast has. Two coasts match by the
number of beds that pair off by period. They're joined if each is the other's single best match
among the coasts that are still free, and a tie is left unresolved.

So give both sides of a rift the same beds, and give each rift a different number or mix. The ledger
beside the map shows what the geologist would say now. A `✓` means that the rift would be rejoined,
`=` is a tie, and `✗` is a wrong join. The last column says how many million years each bridge has
left.

A coast shows a mark for each bed, but with more than five beds, its five columns count the five
periods, oldest first and each in its own color: `·` for none, a digit for one to nine, and `+` for
ten or more.

### Talents
The herd takes a new shape in each of the five periods: the Permian, Triassic, Jurassic, Cretaceous
and Paleogene. Each shape has a talent, which `t` uses once in that shape's period.

| Shape | Talent | It's refused |
|-|-|-|
| `▲` Sailbacks | **Bask.** Their next ten steps take no time. The clock still runs by itself. | |
| `▼` Tuskers | **Dig.** They leave a bed under the leader, and one under each follower on a continent's tile that has none, all for one bed's rest. | wherever space would be |
| `Γ` Longnecks | **Wade.** Their next step into the sea goes straight on to the first dry tile, if at most six tiles of sea lie between. If not, they stay where they are, still ready. | |
| `Ψ` Hornfaces | **Go home.** They go to the game's first bed, wherever it has drifted, and rest for five million years. | with no bed, or on that one |
| `●` Domeshells | **Float.** They go to the nearest tile of the same rift's other coast, counting steps as if the sea were land, and rest for five million years. A tie goes north, and then west. | anywhere but on a coast |

The followers cross the sea with their leader. A refused talent takes no time and isn't used up. A
resting herd first finishes its rest. If that runs into the next period, `t` does no more, and the
new talent stays unused until you press it again. The panel shows what's left of the talent, which
is lost when the period ends. The geologist's panel counts the talents that you used, but they
neither cost nor earn points.

### Going back
`u` turns the clock back five million years, or to the start of the game if that's nearer, and play
goes on from there. The continents, bridges and islands are where they were then. So is the herd,
with its followers, the way that it faced and what was left of any rest. It works at once, even
during a rest, and a second press goes further back.

If that would land in the rest that follows a sinking, it goes on back to five million years before
that sinking, and so again if that's in another such rest. All of that counts as going back once.

Beds and talents don't go back. Every bed stays where it is, with the period that it had. What
you've used of a talent stays used, and what you haven't is there again if you go back into its
period.

You can go back three times in a game, and the row of keys shows how many are left. That neither
costs nor earns points. At the very start `u` is refused, and isn't counted. It does nothing in the
help, in a pause or once the game is over.

## What's proved
The compiler proves everything in this section. It holds in every world and for any play, unless the
game panics or hangs. The proofs cover the rules, and not the keys or the screen. The next section
says where they stop, under the same headings.

**Beds**
- No move, no passing of time and no going back changes a bed's plate, spot or period, or removes
  it. The ground under it is always just where its plate has drifted.
- A bed appears only when you leave one or dig, and is of the period that you're in. It goes under
  the leader, and only a dig leaves more, under followers.
- Until time runs out, you can leave a bed on any tile of a continent that has none.

**The geologist**
- The geologist is told exactly how many beds of each period each coast has.
- The joins depend on nothing but those counts.
- Two coasts are joined only if they have beds of the same period. Any other coast is a worse match
  for them, or has a still better partner. If two coasts have the same counts, no third is joined to
  either.
- No clear match is left unjoined.
- The final score is the number of coasts that are joined to the other side of their own rift. While
  the geologist works, the score never counts a wrong join.

**The ledger**
- A coast's marks or digits tell exactly how many beds of each period it has, up to nine of each,
  even without their colors.

**The herd**
- Neither the leader nor a follower is ever on a sea tile.
- If the ground sinks under the leader, the leader is put on the nearest continent or island. It
  never has to rest on a bridge.
- A strip of bridge never drops the leader in the sea before it's due to sink.
- As time passes, the leader keeps its spot on a drifting continent, or stays aboard its island.

**Talents**
- A talent is set off only when you ask for it, and at most once, even if its period comes twice.
- Asking for a talent never spends that of any period but the one in which you asked. If a rest runs
  into the next period, it's finished, with no talent used and no bed left.
- A herd has free steps only in the Permian, and is ready to wade only in the Jurassic.
- Once any rest is over, a refused talent changes nothing but the news.
- Basking gives ten free steps, and each step uses one. Without one, a step on dry ground takes half
  a million years.
- A step into the sea changes nothing but the news, unless the herd is ready to wade.
- Digging, going home and floating do what the table says, up to the start of the rest, and are
  refused just where it says.
- A wade aims for the first dry tile straight ahead, and finds it just when at most six tiles of sea
  lie between.

**Going back**
- A game begins with three chances to go back. The clock goes back only by using one up, and none is
  given back or used up by another action.
- At any age, however it was reached, the ground is what the world has at that age, and the world
  never changes.
- Going back never leaves the herd struggling ashore, and changes no bed or talent.
- The clock goes back five million years, or to the start. If the herd was then struggling ashore,
  it goes to five million years before that sinking, and further only if that's in another such
  rest.
- For any age that no key skipped by finishing a rest, the herd and its rest are then as they last
  were at that age.
- Going back is refused just at the start, at the end or with no chance left, and then only the news
  can change.

**Worlds**
- There are six continents and ten rifts, and no two continents ever overlap.
- Until its bridge is gone, a rift always has a dry walk from one of its continents to the other,
  over no third one. A herd that sets out too late may still not get across.
- The last strip of each bridge is due to sink after the Permian, and by the end of the Cretaceous.
  Other strips may sink even in the Permian.
- The rifts that get islands link all six continents. Once afloat, an island rests a step from each
  shore every 18 million years, and no continent, bridge or other island ever covers it.

The last three hold because the game checks each new world, and draws it again if a bridge is blocked
or sinks too late, or if too few islands have a clear course. It's proved that those checks are
enough.

## What's only tested
Nothing in this section is proved. Tests try it on chosen and random games.

**The geologist**
- Each coast is made up of the right tiles.
- The order of the coasts makes no difference to the joins.
- While the geologist works, the score keeps step with the joins on the screen.
- The reassembled map follows the joins.

**The ledger**
- A coast's marks or digits all fit in its five columns.

**The herd**
- A step moves the herd a tile, and the followers trail the leader.
- The clock keeps its pace, and each action takes as long as the table of keys says.

**Talents**
- A game begins with all five unused.
- The rest after digging, going home or floating runs its full length.
- A wade moves the herd to the tile that it aimed for, and is then used up.

**Going back**
- Over two or more sinkings in a row, the clock goes back just as far as it should.
- For an age that a key skipped by finishing a rest, the herd and its rest are as they were then.
- `r` and `n` give all three chances back.

**Worlds**
- A new world always passes its checks in the end.
- The sea takes each strip on time, and an island appears when its bridge is gone.
- Once the bridges are gone, islands alone lead from any continent to any other, given time. That's
  tried in 13 numbered worlds and in generated ones, with the clock running on past the game's end.
- A simple bot scores at least 14 in worlds 0 to 3, and 20 in world 14. Not every world is known to
  allow 20.

**The keys and the screen**
- Each key sets off the right action. Each of the 26 letters does the same, capital or small, on
  every screen.
- Six random games without `t` or `u` play out just as they did before there were those keys.
- The map, the ledger, the score and the other screens are drawn as they should be. That includes
  beds that drift with their plates, the herd's shape in each period, and the warning that its strip
  is about to sink.
- In full color, 256 colors and 16, no continent or coast has the sea's background. In 256, the sea
  is blue and each continent has a color of its own.
- The terminal is put back after `q`, Ctrl-C, a signal to stop or the end of the input, and when
  you quit after a panic.

## What's checked at run time
The game checks that the herd starts on land, no ground leaves the map, an island has water to float
in, and a floating herd has a coast to land on. It panics if one of these fails. In play, that undoes
the move and says so on the last row.
