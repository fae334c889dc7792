# Notes

## Rules that must always hold
1. A fossil bed stays at the same spot on its plate forever. Nothing changes it, not even a talent.
2. The geologist goes only by how many beds of each period a coast has, and never by the true map or a guess: a tie stays unresolved, and a clear match is always joined.
3. I score for every coast that's rejoined to its true partner, and for nothing else. No score on the screen ever counts a wrong join.
4. None of my herd is ever left standing in the sea, not even by a talent. Nor is it marooned for good: once the bridges are gone, islands lead from any continent to any other.
5. Every world is fair: continents never run over each other, and each rift can be crossed until its bridge sinks, without going by a third continent.
6. I get each shape's talent at most once, and only in its own period. Nothing of it works in another, and a `t` that I press in another never spends it.
7. I can turn the clock back at most three times in a game.
8. Going back never changes a world's history: at any age, its continents, bridges and islands are where they always are at that age.
9. `u` never leaves my herd still struggling ashore, unless it's refused.
10. I can read from the ledger exactly how many beds of each period a coast has, up to nine of each.
11. In full color, 256 colors or 16, no continent or coast ever has the sea's background.
12. A letter does the same thing, capital or small, on every screen.
13. However the game ends, I get my terminal back.

## Other rules
### The clock
- A game runs from 299 to 23 million years ago, over five periods. Nothing is saved.
- The clock stops in the help, in a pause, and while the terminal is too small. Going from the help to play ends any pause.
- A refused step or bed takes no time.

### Worlds
- A world's number settles all of its history.
- A tile that touches two rifts counts for the shorter one, whose letter it shows.
- A bridge shifts as its plates move, and takes the herd along.
- If the ground sinks under the herd, it loses five million years in struggling ashore. It never dies.
- Five bridges leave an island. A rift gets none if that would ever run into a continent, a bridge or another island.
- A world needn't allow a perfect score. A herd that only runs out of time before it could reach a far continent isn't marooned, and such worlds aren't redrawn.

### Beds
- A tile holds one bed. A bed can be left inland, where it counts for nothing, but not on a bridge or an island.
- A bed belongs to the period in which it was begun.

### Talents
- A rest that a talent began runs on in full when its period ends, as a bed's does.
- A second `t` is refused while a talent is under way, and leaves that as it was.
- Of the beds of one dig, the leader's is the first, so it's home if there was none before.
- Steps on dry ground don't use up a wade. Longnecks may wade onto a strip that's about to sink, and go down with it.
- After wading, going home or floating, the followers are all on the leader's tile, and the herd faces the way that it went.

### Going back
- Beds, talents and free steps take no time to begin, so the herd can do several things at one age. `u` puts it where it last stood at that age, with any rest that it had just begun. It's refused while the clock is at the start, even after free steps.
- `u` never finishes a rest, even if it's refused.
- A bed can outlast the rest that paid for it: skipping that rest is a fair use of a `u`.
- `u` goes back through the game as it now stands, and never into years that an earlier `u` undid.

### The geologist
- The geologist settles stronger matches first, and judges ties among the coasts that are left.
- A wrong join costs nothing, but it uses up both coasts. It may even join two coasts of one continent.
- The reassembled map shows the strongest joins first. It may use the coasts' true outlines to fit them together, but only after the joins are decided. A join within land that's already in one piece moves nothing.
- Land that's in the way of a join is moved aside. Land that wrong joins pile up shows as `><`, as does land that's sliding past other land. A wrong join may push land off the edge of the map.

### The screen and the keys
- A strip shows as ≈≈ for its last seven million years. While the leader stands on one, a warning takes the place of the news, whatever key was pressed. A pause shows its own line even then.
- News of the world, such as a bridge that sinks, replaces a talent's news, even in the step of a wade.
- No continent is gray on the map, even in 256 colors, except that the geologist shows an unjoined one in gray.
- In the ledger, only color tells a rift's two sides apart, and in 256 colors they may both be gray.
- An arrow does nothing while Shift is held.
