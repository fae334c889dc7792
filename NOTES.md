# Notes

## Open questions
- **May the geologist notice that two coasts are on the same continent?** The spec says "only their counts", so no. Such a pair can be joined. It's a wrong join, and scores nothing.
- **Is it a tie if one of two equal candidates has a better match elsewhere?** Here it isn't. The geologist settles the stronger match first, and then looks at the coasts that are left.

## Rules that must always hold
1. A fossil bed stays at the same spot on its plate forever.
2. The geologist goes only by how many beds of each period a coast has, and never by the true map.
3. The geologist never guesses: a tie stays unresolved, and a clear match is always joined.
4. I score for every coast that's rejoined to its true partner, and for nothing else.
5. My herd is never left standing in the sea, or marooned for good.
6. Every world is fair: continents never run over each other, and each rift can be crossed until its bridge sinks.
7. However the game ends, I get my terminal back.
