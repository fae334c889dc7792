# Notes

## Open questions
- **May the geologist notice that two coasts are on the same continent?** The spec says "only their counts", so no. Such a pair can be joined. It's a wrong join, and scores nothing.
- **Is it a tie if one of two equal candidates has a better match elsewhere?** Here it isn't. The geologist settles the stronger match first, and then looks at the coasts that are left.
- **Is a herd marooned if time runs out before it could reach a far continent?** Here it isn't, since islands lead there. In about one world in thirteen, the longest such trip takes more time than is left when the last bridge sinks. Such worlds could be redrawn.
- **Must every world allow a perfect score?** Here it needn't. A simple bot got 20 in 15 of 200 worlds, and never less than 12. The best score in the others isn't known.
- **May the final picture use the true map?** Here it does, but only to fit two coasts together once they've been joined. The joins and the score don't.
- **Should letter keys work with Caps Lock on?** Here they don't, though the arrows, space and Esc do.

## Rules that must always hold
1. A fossil bed stays at the same spot on its plate forever.
2. The geologist goes only by how many beds of each period a coast has, and never by the true map.
3. The geologist never guesses: a tie stays unresolved, and a clear match is always joined.
4. I score for every coast that's rejoined to its true partner, and for nothing else.
5. My herd is never left standing in the sea, or marooned for good: once the bridges are gone, islands lead from any continent to any other.
6. Every world is fair: continents never run over each other, and each rift can be crossed until its bridge sinks, without going by a third continent.
7. However the game ends, I get my terminal back.

## Other rules
- A game runs from 299 to 23 million years ago, over five periods. Left alone, a million years pass each second.
- A world has six continents and ten rifts, and its number settles all of its history.
- A tile holds one bed. A bed can be left inland, where it counts for nothing, but not on a bridge or an island.
- A bed belongs to the period in which it was begun. A key pressed while the herd rests first finishes the rest.
- A tile that touches two rifts counts for the shorter one, whose letter it shows.
- A refused step or bed takes no time.
- A bridge shifts as its plates move, and takes the herd along.
- A strip shows as ≈≈ for its last seven million years. While the leader stands on one, a warning takes the place of the news.
- If the ground sinks under the herd, it's put on the nearest continent or island, and loses five million years. It never dies.
- Every bridge outlasts the Permian, and all are gone by the end of the Cretaceous. Five of them leave an island, which crosses its rift every nine million years.
- A rift gets no island if that would ever run into a continent, a bridge or another island.
- A wrong join costs nothing, but it uses up both coasts.
- The reassembled map shows the strongest joins first. It uses the coasts' outlines to fit them together, but only after the joins are decided. A join within land that's already in one piece moves nothing.
- Land that's in the way of a join is moved aside. Land that wrong joins pile up shows as `><`, as does land that's sliding past other land. A wrong join may push land off the edge of the map.
- The clock stops in the help, in a pause, and while the terminal is too small. Nothing is saved.
