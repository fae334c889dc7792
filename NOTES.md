# Notes

## Rules that must always hold
1. A fossil bed stays at the same spot on its plate forever.
2. The geologist goes only by how many beds of each period a coast has, and never by the true map.
3. The geologist never guesses: a tie stays unresolved, and a clear match is always joined.
4. I score for every coast that's rejoined to its true partner, and for nothing else.
5. My herd is never left standing in the sea, or marooned for good: once the bridges are gone, islands lead from any continent to any other.
6. Every world is fair: continents never run over each other, and each rift can be crossed until its bridge sinks, without going by a third continent.
7. However the game ends, I get my terminal back.
8. A letter does the same thing, capital or small, on every screen.
9. I can read from the ledger exactly how many beds of each period a coast has, up to nine of each.
10. No score on the screen ever counts a wrong join.
11. I get each shape's talent at most once, and nothing of it works outside its own period.
12. No talent leaves any of my herd in the sea, or changes a bed that's already there.
13. If I never press `t`, talents make no difference to any world, cost, join or score.
14. I can turn the clock back at most three times in a game.
15. Going back never changes a world's history: at any age, its continents, bridges and islands are where they always are at that age.
16. If I never press `u`, going back makes no difference to any world, cost, join or score.
17. `u` never leaves my herd still struggling ashore, unless it's refused.
18. In full color, 256 colors or 16, no continent or coast ever has the sea's background.
19. A press of `t` never spends the talent of any period but the one in which I pressed it.

## Other rules
- A game runs from 299 to 23 million years ago, over five periods. Left alone, a million years pass each second, in every kind of rest too.
- A world has six continents and ten rifts, and its number settles all of its history.
- A tile holds one bed. A bed can be left inland, where it counts for nothing, but not on a bridge or an island.
- A bed belongs to the period in which it was begun. A step, bed or talent that's asked for while the herd rests first finishes the rest. `u` never does, even if it's refused.
- A tile that touches two rifts counts for the shorter one, whose letter it shows.
- A refused step, bed or talent takes no time, and a refused talent isn't used up.
- A talent that's unused or under way is lost when its period ends, unless `u` goes back into that period, which finds it as it was last left. A rest that it began runs on in full, as a bed's does.
- News of the world, such as a bridge that sinks, replaces a talent's news, even in the step of a wade.
- A second `t` is refused while a talent is under way, and leaves that as it was.
- Of the beds of one dig, the leader's is the first, so it's home if there was none before.
- Steps on dry ground don't use up a wade. Longnecks may wade onto a strip that's about to sink, and go down with it.
- After wading, going home or floating, the followers are all on the leader's tile, and the herd faces the way that it went.
- Beds, talents and free steps take no time to begin, so the herd can do several things at one age. `u` puts it where it last stood at that age, with any rest that it had just begun. It's refused while the clock is at the start, even after free steps.
- A bed can outlast the rest that paid for it: skipping that rest is a fair use of a `u`.
- `u` goes back through the game as it now stands, and never into years that an earlier `u` undid.
- A bridge shifts as its plates move, and takes the herd along.
- A strip shows as ≈≈ for its last seven million years. While the leader stands on one, a warning takes the place of the news, whatever key was pressed. A pause shows its own line even then.
- If the ground sinks under the herd, it's put on the nearest continent or island, and loses five million years. It never dies.
- Every bridge outlasts the Permian, and all are gone by the end of the Cretaceous. Five of them leave an island, which crosses its rift every nine million years.
- A rift gets no island if that would ever run into a continent, a bridge or another island.
- A herd that only runs out of time before it could reach a far continent isn't marooned. Such worlds aren't redrawn.
- A world needn't allow a perfect score.
- The geologist settles stronger matches first, and judges ties among the coasts that are left.
- Two coasts of one continent may be joined. That's a wrong join.
- A wrong join costs nothing, but it uses up both coasts.
- The reassembled map shows the strongest joins first. It may use the coasts' true outlines to fit them together, but only after the joins are decided. A join within land that's already in one piece moves nothing.
- Land that's in the way of a join is moved aside. Land that wrong joins pile up shows as `><`, as does land that's sliding past other land. A wrong join may push land off the edge of the map.
- In 256 colors, the sea is blue, and each continent has a color of its own that isn't gray. The geologist shows an unjoined continent in gray.
- The clock stops in the help, in a pause, and while the terminal is too small. Nothing is saved.
