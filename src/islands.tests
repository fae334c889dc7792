import random

// These are the first drafts of two worlds, where a third plate lies across one of the widest rifts
// as its bridge sinks.
test "a rift with land across it gets no island, until that land has drifted clear" {
  (seed, blocked, sinks) = each((255, 0, 121), (933, 1, 172))
  var rng = random.new(seed)
  map = pangaea.generate(edit rng)
  motion = drift.plan(map, edit rng)
  var spans = map.rifts.map(_ => Bridge { opens: 0, sinks: [0, 400] })
  expect plan(map, motion, spans) is some(late) and late.any(island => island.rift == blocked)

  spans[blocked].sinks[1] = sinks
  expect plan(map, motion, spans) is some(early) and early.all(island => island.rift != blocked)
}

test "there's no plan if the sea has no room for islands" {
  var rng = random.new(1)
  map = pangaea.generate(edit rng)
  spans = map.rifts.map(_ => Bridge { opens: 0, sinks: [0, 1] })
  expect plan(map, drift.plan(map, edit rng), spans) is none
}
