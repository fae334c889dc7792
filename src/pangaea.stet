// The true starting map: one supercontinent, cracked into plates.
//
// A *spot* is a place on a plate, named by the tile where it began. A spot never changes, however
// far its plate drifts.
import math { tau }
import random { Rng }
import ./grid { Direction, Layer, Point }

pub const plate_count = 6
pub const rift_count = 10

// Each tile holds one bed, so a coast needs room for a few.
const min_coast_tiles = 3

const half_width = 9.8
const half_height = 6.8

const plate_names: List<Text> = [
  "Amazonia", "Avalonia", "Baltica", "Cimmeria", "Kalahari", "Laurentia", "Pilbara", "Siberia",
  "Tarim", "Zealandia",
]

pub data Plate { name: Text, spots: List<Point> }

// Two neighboring tiles on different plates. The first is on the rift's first coast.
pub type Seam = (Point, Point)

pub data Coast { plate: Size, spots: List<Point> }

// The seams are in order along the crack.
pub data Rift { coasts: [Coast; 2], seams: List<Seam> }

pub fn Rift.borders(self, plate: Size) -> Bool {
  plate == @coasts[0].plate or plate == @coasts[1].plate
}

// Each seam goes from a spot of the first coast's plate to a spot of the second's.
pub spec fn Rift.is_between(self, plates: [Plate]) -> Bool {
  (near, far) = (@coasts[0].plate, @coasts[1].plate)
  near < far < plates.size and every seam in @seams {
    plates[near].spots.has(seam.0) and plates[far].spots.has(seam.1)
  }
}

pub data Pangaea { plates: List<Plate>, rifts: List<Rift> }

pub spec fn share_no_spot(plates: [Plate]) -> Bool {
  every one in 0..plates.size {
    every other in 0..plates.size {
      if one != other {
        every spot in plates[one].spots { not plates[other].spots.has(spot) }
      }
    }
  }
}

// Coasts are numbered rift by rift, so that rift r has coasts 2r and 2r + 1. Other modules' code
// asks the functions here. Claims and tests do their own sums, so that they check these too.
pub fn coasts_of(rift: Size) -> [Size; 2] { [2 * rift, 2 * rift + 1] }

pub fn rift_of(coast: Size) -> Size { coast / 2 }

// 0 for a rift's first coast, and 1 for its second.
pub fn side_of(coast: Size) -> Size { coast % 2 }

// The coast on the other side of the same rift.
pub fn coast_across(coast: Size) -> Size {
  if side_of(coast) == 0 { coast + 1 } else { coast - 1 }
}

pub fn Pangaea.coast_count(self) -> Size { 2 * @rifts.size }

pub fn Pangaea.coast(self, number: Size) -> read Coast {
  @rifts[rift_of(number)].coasts[side_of(number)]
}

pub fn Pangaea.coast_at(self, spot: Point) -> Size? {
  for number in 0..@coast_count() {
    if @coast(number).spots.has(spot) { return number }
  }

  none
}

// Cracks supercontinents at random until one makes a good game.
pub fn generate(edit rng: Rng) -> Pangaea {
  claim result.plates.size == 6 and result.rifts.size == 10
  claim share_no_spot(result.plates)
  claim every rift in result.rifts { rift.is_between(result.plates) }

  loop {
    if crack(edit rng) is some(found) { return found }
  }
}

fn crack(edit rng: Rng) -> Pangaea? {
  claim if result is some(map) {
    map.plates.size == plate_count
      and map.rifts.size == rift_count
      and share_no_spot(map.plates)
      and every rift in map.rifts { rift.is_between(map.plates) }
  }

  owners = share_out(outline(edit rng), edit rng)
  var plates = List<Plate>()
  for number, name in rng.sample(plate_names, plate_count) {
    invariant plates.size == number

    spots = grid.all_points().filter(tile => owners.get(tile) == number)
    first = try spots.first()
    if grid.reachable(first, tile => owners.get(tile) == number).size < spots.size { return none }
    plates.push(Plate { name, spots })
  }

  var rifts = find_rifts(plates, owners)
  if rifts.size != rift_count { return none }

  mark_coasts(edit rifts)
  if rifts.any(rift => rift.coasts.any(coast => coast.spots.size < min_coast_tiles)) { return none }
  Pangaea { plates, rifts }
}

// An oval with bays and capes.
fn outline(edit rng: Rng) -> List<Point> {
  lobes = rng.float() * tau
  ripples = rng.float() * tau
  grid.all_points().filter(tile => {
    x = (F64(tile.x) - F64(grid.columns - 1) / 2.0) / half_width
    y = (F64(tile.y) - F64(grid.rows - 1) / 2.0) / half_height
    angle = y.atan2(x)
    (x * x + y * y).sqrt()
      < 1.0 + 0.08 * (3.0 * angle + lobes).sin() + 0.07 * (7.0 * angle + ripples).sin()
  })
}

// Gives each tile to the nearest of a few cores, which are spread well apart.
fn share_out(land: [Point], edit rng: Rng) -> Layer<Size> {
  var cores = rng.sample(land, plate_count)
  for _ in 0..2 {
    regions = land.group_by(tile => nearest(cores, tile))
    cores = regions.values().map(tiles => grid.middle_of(tiles))
  }

  var owners = Layer.new<Size>()
  for tile in land { owners.put(tile, nearest(cores, tile)) }
  owners
}

fn nearest(cores: [Point], tile: Point) -> Size {
  cores.find_min_by(core => (core.x - tile.x).pow(2) + (core.y - tile.y).pow(2))
    else panic("there are no cores")
}

// There's a rift wherever two plates touch. Its coasts have no spots yet.
fn find_rifts(plates: [Plate], owners: Layer<Size>) -> List<Rift> {
  proved require every number in 0..plates.size { owns(plates[number], number, owners) }
  claim every rift in result { rift.is_between(plates) }

  var rifts = List<Rift>()
  for first, plate in plates {
    for second in first + 1..plates.size {
      var seams = List<Seam>()
      for spot in plate.spots {
        for direction in Direction.all {
          across = spot.plus(direction.shift)
          if owners.get(across) == second { seams.push((spot, across)) }
        }
      }

      if seams.is_empty() { continue }
      coasts = [Coast { plate: first, spots: [] }, Coast { plate: second, spots: [] }]
      rifts.push(Rift { coasts, seams: in_order_along_crack(seams) })
    }
  }

  rifts
}

fn in_order_along_crack(seams: [Seam]) -> List<Seam> {
  claim every seam in result { seams.has(seam) }

  runs_north_south = 2 * seams.count(((near, far)) => near.y == far.y) >= seams.size
  seams.sorted_by(((near, far)) => if runs_north_south { near.y + far.y } else { near.x + far.x })
}

// A corner tile touches two rifts, but a bed has to count for one coast only. The shorter rift gets
// the corner.
fn mark_coasts(edit rifts: List<Rift>) {
  claim every plates: [Plate] {
    if every rift in old rifts { rift.is_between(plates) } {
      every rift in rifts { rift.is_between(plates) }
    }
  }

  var taken = Set<Point>()
  rifts.sort_by(rift => rift.seams.size)
  for edit rift in rifts {
    for (near, far) in rift.seams {
      if taken.add(near) { rift.coasts[0].spots.push(near) }
      if taken.add(far) { rift.coasts[1].spots.push(far) }
    }
  }
}

spec fn owns(plate: Plate, number: Int, owners: Layer<Size>) -> Bool {
  every tile: Point {
    plate.spots.has(tile) == (owners.get(tile) is some(owner) and owner == number)
  }
}
