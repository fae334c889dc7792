# Leave a Good Fossil

A full-screen terminal game. A supercontinent tears apart under your herd of stout reptiles. Lead
them over narrowing land bridges and drifting islands, and leave fossil beds on both sides of each
rift. At the end, a computer geologist puts the map back together from the beds, and you score a
point for each of the 20 coasts that's rejoined correctly. A game takes under five minutes.

    stet build              # builds tmp/main
    tmp/main                # plays a random world
    tmp/main --world 14     # plays one that can be won outright

It needs a UTF-8 terminal of at least 80 by 24.

| Key | What it does |
|-|-|
| arrows, WASD or HJKL | walk a tile, which takes half a million years |
| space | leave a bed, which takes three million |
| `.` | wait half a million |
| `?` | show the help |
| `p`, `q` or Esc | pause, after which `q` quits and `g` skips to the geologist |

## How to score
The lettered tiles are coasts: the two rows of A are the two sides of rift A. The geologist doesn't
see the letters or the map, only how many beds of each period a coast has. Two coasts match by the
number of beds that pair off by period. They're joined if each is the other's single best match
among the coasts that are still free, and a tie is left unresolved.

So give both sides of a rift the same beds, and give each rift a different number or mix. The ledger
beside the map shows what the geologist would say now: `✓` rejoined, `=` a tie, `✗` a wrong join.
Its last column is how many million years each bridge has left.

## What's proved
- No move and no passing of time changes a bed's plate, spot or period, or removes it.
- The joins depend on nothing but the coasts' counts.
- A join is between two coasts that have beds of the same period. Any rival is a worse match, or has
  a still better partner. If two coasts have the same counts, no third is joined to either.
- No clear match is left unjoined.
- The score is the number of coasts that are joined to the other side of their own rift.
- The herd's leader is never on a sea tile. (That it starts on land is checked at run time.)

## What's only tested
- Counting the beds on each coast, and placing a bed on the map as its plate drifts.
- That the order of the coasts makes no difference to the geologist.
- That worlds are fair, on a sample of them: plates never overlap, a bridge can be crossed until it
  sinks, islands keep every continent in reach, and a simple bot scores at least 14 in the worlds
  that it's tried on. Not every world is known to allow 20.
- The followers, the screens, the keys, the reassembled map, and putting the terminal back.
