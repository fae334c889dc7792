// Land bridges. As a rift widens, each of its seams stretches into a strip of low ground. The sea
// takes the outer strips first, so the bridge narrows until it's gone.
import random { Rng }
import ./drift { Drift }
import ./grid { Point }
import ./pangaea { Pangaea, Rift, Seam }
import ./periods { Tick, last_tick }

// How long a bridge lasts once its rift has opened, in ticks.
const shortest_life = 110
const longest_life = 220
const ticks_between_strips = 20

// A strip is awash for this many ticks before it sinks.
const ticks_awash = 14

// Every bridge is gone by the end of the Cretaceous.
const latest_sinking = periods.end_of(:cretaceous)

// `sinks` has the tick at which each seam's strip goes under.
pub data Bridge { opens: Int, sinks: List<Int> }

// The seam whose strip is the last to go.
pub fn Bridge.spine(self) -> Size {
  @sinks.find_max_by(tick => tick) else panic("a rift has no seams")
}

pub fn Bridge.gone_at(self) -> Int {
  claim @sinks.has(result) and every tick in @sinks { tick <= result }

  @sinks[@spine()]
}

pub fn is_awash(sinks: Int, tick: Tick) -> Bool { sinks - tick <= ticks_awash }

// Returns none if the rift's plates stay too close for the sea to come between them in time, or if
// another plate would drift across the spine.
pub fn plan(map: Pangaea, motion: Drift, rift: Rift, edit rng: Rng) -> Bridge? {
  proved require motion.keeps_apart(map.plates)
  claim if result is some(bridge) { bridge.is_sound(map, motion, rift) }

  opens = try opening(motion, rift)
  lived = opens + rng.between(shortest_life, longest_life)
  gone = max(lived, last_contact(map, motion, rift) + ticks_between_strips)
  if gone > latest_sinking { return none }

  spine = rng.between(1, rift.seams.size - 2)
  if not stays_clear(map, motion, rift, rift.seams[spine], gone) { return none }

  sinks = List.filled_by(rift.seams.size, seam => {
    max(gone - (seam - spine).abs() * ticks_between_strips, opens + ticks_between_strips)
  })

  Bridge { opens, sinks }
}

// Whether the other plates keep off a seam's strip until it sinks.
fn stays_clear(map: Pangaea, motion: Drift, rift: Rift, seam: Seam, sinks: Tick) -> Bool {
  proved require motion.keeps_apart(map.plates)
  claim if result {
    every tick in 0..sinks { is_clear(map, motion, rift, seam, tick) }
  }

  for tick in 0..sinks {
    strip = motion.stretch(rift, seam, tick)
    for plate in 0..map.plates.size {
      if rift.borders(plate) { continue }
      if strip.any(tile => motion.covers(map, plate, tile, tick)) { return false }
    }
  }

  true
}

// Whether a strip of one of these bridges, which are the map's rifts' in order, is on this tile.
pub fn cover(spans: [Bridge], map: Pangaea, motion: Drift, tile: Point, tick: Tick) -> Bool {
  claim result or miss(spans, map, motion, tile, tick)

  for number, rift in map.rifts {
    for at, sinks in spans[number].sinks {
      if tick < sinks and motion.stretch(rift, rift.seams[at], tick).has(tile) { return true }
    }
  }

  false
}

fn opening(motion: Drift, rift: Rift) -> Tick? {
  for tick in 0..=last_tick {
    if motion.gap(rift, tick) > 0 { return tick }
  }

  none
}

// The last tick at which the herd could step straight from one of the rift's plates to the other.
fn last_contact(map: Pangaea, motion: Drift, rift: Rift) -> Int {
  near = rift.coasts[0].plate
  far = rift.coasts[1].plate
  for tick in reverse 0..=last_tick {
    apart = motion.shift(far, tick).minus(motion.shift(near, tick))
    is_as_before =
      tick < last_tick and apart == motion.shift(far, tick + 1).minus(motion.shift(near, tick + 1))
    if is_as_before { continue }

    touches = map.plates[far].spots.any(spot => {
      map.plates[near].spots.any(other => spot.plus(apart).steps_to(other) == 1)
    })

    if touches { return tick }
  }

  panic("a rift's plates touch at the start")
}

// The terms that the claims use.

// The bridge outlasts the Permian (tick 94) but not the Cretaceous (tick 466), and no third plate
// lies across its spine while it stands.
pub spec fn Bridge.is_sound(self, map: Pangaea, motion: Drift, rift: Rift) -> Bool {
  spine = @sinks.find_max_by(tick => tick) else return false
  @sinks.size == rift.seams.size
    and 94 < @sinks[spine] <= 466
    and every tick in 0..@sinks[spine] { is_clear(map, motion, rift, rift.seams[spine], tick) }
}

// No strip that's still standing is on this tile.
pub spec fn miss(spans: [Bridge], map: Pangaea, motion: Drift, tile: Point, tick: Tick) -> Bool {
  every number in 0..min(map.rifts.size, spans.size) {
    every at in 0..min(map.rifts[number].seams.size, spans[number].sinks.size) {
      if tick < spans[number].sinks[at]
          and motion.stretch(map.rifts[number], map.rifts[number].seams[at], tick) returns strip {
        not strip.has(tile)
      }
    }
  }
}

spec fn is_clear(map: Pangaea, motion: Drift, rift: Rift, seam: Seam, tick: Tick) -> Bool {
  if motion.stretch(rift, seam, tick) returns strip {
    every plate in 0..map.plates.size {
      rift.borders(plate) or every tile in strip { not motion.is_on_plate(map, plate, tile, tick) }
    }
  }
}
