# Leave a Good Fossil

A full-screen terminal game. A supercontinent tears apart under your herd of stout reptiles. Lead
them over narrowing land bridges and drifting islands, and leave fossil beds on both sides of each
rift. At the end, a computer geologist puts the map back together from the beds, and you score a
point for each of the 20 coasts that's rejoined correctly. A game takes under five minutes.

    stet build              # builds tmp/main
    tmp/main                # plays a random world
    tmp/main --world 14     # plays one that can be won outright

It needs a UTF-8 terminal of at least 80 by 24.

| Key | What it does |
|-|-|
| arrows, WASD or HJKL | walk a tile, which takes half a million years |
| space | leave a bed, which takes three million |
| `t` | use this shape's talent |
| `u` | turn the clock back five million years, three times in a game |
| `.` | wait half a million |
| `?` | show the help, where Tab turns the page |
| `p`, `q` or Esc | pause, after which `q` quits and `g` skips to the geologist |

A capital does just what its small letter does, so Caps Lock makes no difference.

## How to score
The lettered tiles are coasts: the two rows of A are the two sides of rift A. The geologist doesn't
see the letters or the map, only how many beds of each period a coast has. Two coasts match by the
number of beds that pair off by period. They're joined if each is the other's single best match
among the coasts that are still free, and a tie is left unresolved.

So give both sides of a rift the same beds, and give each rift a different number or mix. The ledger
beside the map shows what the geologist would say now: `✓` rejoined, `=` a tie, `✗` a wrong join.
Its last column is how many million years each bridge has left.

A coast shows a mark for each bed, but with more than five beds, its five columns count the five
periods, oldest first and each in its own color: `·` for none, a digit for one to nine, and `+` for
ten or more.

## Talents
Each shape has a talent, which `t` uses once in that shape's period.

| Shape | Talent | It's refused |
|-|-|-|
| `▲` Sailbacks | **Bask.** Their next ten steps take no time. The clock still runs by itself. | |
| `▼` Tuskers | **Dig.** They leave a bed under the leader, and one under each follower on a continent's tile that has none, all for one bed's rest. | wherever space would be |
| `Γ` Longnecks | **Wade.** Their next step into the sea goes straight on to the first dry tile, if at most six tiles of sea lie between. If not, they stay where they are, still ready. | |
| `Ψ` Hornfaces | **Go home.** They go to the game's first bed, wherever it has drifted, and rest for five million years. | with no bed, or on that one |
| `●` Domeshells | **Float.** They go to the nearest tile of the same rift's other coast, counting steps as if the sea were land, and rest for five million years. A tie goes north, and then west. | anywhere but on a coast |

The followers cross the sea with their leader. A refused talent takes no time and isn't used up. A
resting herd first finishes its rest, and gets the talent of the period that it's then in. The panel
shows what's left of the talent, which is lost when the period ends. The geologist's panel counts
the talents that you used, but they neither cost nor earn points.

## Going back
`u` turns the clock back five million years, or to the start of the game if that's nearer, and play
goes on from there. The continents, bridges and islands are where they were then. So is the herd,
with its followers, the way that it faced and what was left of any rest. It works at once, even
during a rest, and a second press goes further back.

Beds and talents don't go back. Every bed stays where it is, with the period that it had. What
you've used of a talent stays used, and what you haven't is there again if you go back into its
period.

You can go back three times in a game, and the row of keys shows how many are left. That neither
costs nor earns points. At the very start `u` is refused, and isn't counted. It does nothing in the
help, in a pause or once the game is over.

## What's proved
These hold in every world, for any play. A proof says nothing about a call that panics or never ends.

**Beds**
- No move, no passing of time and no going back changes a bed's plate, spot or period, or removes
  it. The ground under it is always just where its plate has drifted. Drawing it there is only
  tested.
- A bed is left only by that action or by a dig, and is of the current period. There's one under the
  leader, and only a dig leaves more, under followers. While there's time, a continent refuses an
  ordinary bed only where it has one already.

**The geologist**
- The counts are exactly the game's beds, by coast and period. Which spots make up a coast is only
  tested.
- The joins depend on nothing but the list of counts. That its order makes no difference is only
  tested.
- A join is between two coasts that have beds of the same period. Any rival is a worse match, or has
  a still better partner. If two coasts have the same counts, no third is joined to either.
- No clear match is left unjoined.
- The score is the number of coasts that are joined to the other side of their own rift. While the
  geologist works, it counts just those among the joins shown so far. Printing it is only tested.

**The ledger**
- A coast's five columns tell exactly how many beds of each period it has, up to nine of each, even
  without their colors. Drawing them on their rift's line, and in those colors, is only tested.

**The herd**
- Neither the leader nor a follower is ever on a sea tile.
- If the leader's ground sinks, it's put on the nearest continent or island. It's never on a bridge
  while it has to stand still.
- A strip of bridge never drops the leader in the sea before that strip's time. As time passes, it
  keeps its spot on a drifting plate, or stays aboard its island.

**Talents**
- Each period brings one talent, which only that action sets off, at most once, even if the period
  comes twice. A herd has free steps only in the Permian, and is ready to wade only in the Jurassic.
- Once any rest is over, a refused talent changes nothing but the news.
- Basking gives ten free steps, and each step uses one. Without one, a step on dry ground takes half
  a million years. A step into the sea changes nothing but the news, unless the herd is ready to wade.
- Digging, going home and floating do what the table says, and are refused just where it says. Which
  coast a tile is on, and that a rest then runs its full length, are only tested.
- The shore that's found for a wade is the first dry tile straight ahead, whenever at most six tiles
  of sea lie between, and there's none otherwise. Moving the herd there, and using up the wade, are
  only tested.

**Going back**
- A game begins with three chances to go back. The clock goes back only by using one up, and none is
  given back or used up by another action.
- At any age, however it was reached, the ground is what the world has at that age, and the world
  never changes.
- The clock goes back five million years, or to the start. The herd and its rest are then as they
  were recorded for that age, and no bed or talent changes.
- Each action records how the herd stood at the age that it leaves, and changes no earlier record.
  What's recorded for the later ages of an action that first finishes a rest is only tested.
- It's refused just at the start, at the end or with no chance left, and then only the news can
  change. That the key works only during play, and that `r` and `n` give all three back, are only
  tested.

**Worlds**
- There are six continents and ten rifts, and no two continents ever overlap.
- At every tick until its bridge sinks, a rift has a dry walk from one of its continents to the
  other, over no third one. A herd that sets out too late may still not get across.
- Each bridge is due to sink after the Permian, and by the end of the Cretaceous. That the sea then
  takes it is only tested.
- The rifts that get islands link all six continents. Once afloat, an island rests a step from each
  shore every 18 million years. No continent, bridge or other island ever covers it.

The last three hold because the generator checks each draft of a world for blocked or late bridges
and for too few islands with a clear course, and draws again if it finds any. It's proved that those
checks are enough. That a draft always passes in the end is only tested.

## What's checked at run time
The herd starts on land, no ground leaves the map, an island has water to float in, and a floating
herd has a coast to land on. The game panics if one of these fails. In play, that undoes the move
and says so on the last row.

## What else is only tested
- Once the bridges are gone, islands alone lead from any continent to any other, given time. That's
  tried in 13 numbered worlds and in generated ones, with the clock running on past the game's end.
- A simple bot scores at least 14 in worlds 0 to 3, and 20 in world 14. Not every world is known to
  allow 20.
- The screens, including beds that drift with their plates, the herd's shape in each period, and the
  warning that its strip is about to sink.
- Six random games without `t` or `u` play out just as they did before there were those keys.
- Each of the 26 letters does the same, capital or small, on every screen.
- What each action costs, how the followers trail, the keys, and the reassembled map.
- The terminal is put back after `q`, Ctrl-C, a signal to stop or the end of the input, and when
  you quit after a panic.
