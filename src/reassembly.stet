// Slides today's continents together as the geologist's joins say, for the player to watch. The
// joins are all decided by then. This only fits one coast's outline to another's, right or wrong.
import ./geologist
import ./grid { Direction, Layer, Point }
import ./pangaea { Pangaea }
import ./survey { Survey }

// `shifts` says where each plate is once these two coasts have been joined.
pub data Join { coasts: (Size, Size), shared_beds: Int, shifts: List<Point> }

// The strongest matches come first, so a weaker one never pulls them apart. `today` has each
// plate's shift at the end of the game.
pub fn plan(map: Pangaea, today: [Point], findings: Survey) -> List<Join> {
  var joins = List<Join>()
  for coast, partner in findings.partners {
    if partner is some(other) and coast < other {
      shared_beds = geologist.shared_beds(findings.counts[coast], findings.counts[other])
      joins.push(Join { coasts: (coast, other), shared_beds, shifts: [] })
    }
  }

  joins.sort_by(join => -join.shared_beds)

  // Plates that have been joined have the same group, and move as one.
  var groups: List<Size> = List.filled_by(map.plates.size, plate => plate)
  var shifts: List<Point> = copy today
  for edit join in joins {
    (here, there) = join.coasts
    staying = groups[map.coast(here).plate]
    moving = groups[map.coast(there).plate]
    if staying != moving {
      before = copy shifts
      offshore = landmark(map, here).1.plus(shifts[map.coast(here).plate])
      shore = landmark(map, there).0.plus(shifts[map.coast(there).plate])
      slide(edit shifts, groups, moving, offshore.minus(shore))
      groups = groups.map(group => if group == moving { staying } else { group })
      shifts = settle(map, before, shifts, groups, staying)
    }

    join.shifts = copy shifts
  }

  joins
}

// A spot in the middle of a coast, and the tile just off it.
fn landmark(map: Pangaea, coast: Size) -> (Point, Point) {
  seams = map.rifts[pangaea.rift_of(coast)].seams
  (near, far) = seams[seams.size / 2]
  if pangaea.side_of(coast) == 0 { (near, far) } else { (far, near) }
}

fn slide(edit shifts: List<Point>, groups: [Size], group: Size, by: Point) {
  for plate, edit shift in shifts {
    if groups[plate] == group { shift = shift.plus(by) }
  }
}

// Puts a new group in the best place from which any land that it covers can be moved aside.
fn settle(
  map: Pangaea,
  before: [Point],
  shifts: [Point],
  groups: [Size],
  group: Size,
) -> List<Point> {
  for nudge in nudges(map, before, shifts, groups, group) {
    var placed: List<Point> = copy shifts
    slide(edit placed, groups, group, nudge)
    for other in groups {
      if other != group and overlaps_other_land(map, placed, groups, other) {
        aside = nudges(map, before, placed, groups, other)[0]
        slide(edit placed, groups, other, aside)
      }
    }

    if not groups.any(other => overlaps_other_land(map, placed, groups, other)) { return placed }
  }

  // Wrong joins can make any shape. If there's room for it nowhere, it piles up where it is.
  copy shifts
}

fn overlaps_other_land(map: Pangaea, shifts: [Point], groups: [Size], group: Size) -> Bool {
  var own = Set<Point>(), others = List<Point>()
  for number, plate in map.plates {
    tiles = plate.spots.map(spot => spot.plus(shifts[number]))
    if groups[number] == group { own.extend(tiles) } else { others.extend(tiles) }
  }

  others.any(tile => own.has(tile))
}

// Where to put a group, best first: on the map if it fits, then clear of the other land, and then
// near to where its plates were `before`. The larger the group, the more it's drawn to the center.
fn nudges(
  map: Pangaea,
  before: [Point],
  shifts: [Point],
  groups: [Size],
  group: Size,
) -> List<Point> {
  var members = List<Size>(), tiles = List<Point>(), crowded = Layer.new<Bool>()
  for number, plate in map.plates {
    placed = plate.spots.map(spot => spot.plus(shifts[number]))
    if groups[number] == group {
      members.push(number)
      tiles.extend(placed)
      continue
    }

    for tile in placed.flat_map(
      tile => Direction.all.map(direction => tile.plus(direction.shift))
    ) {
      if tile.is_on_map() { crowded.put(tile, true) }
    }
  }

  middle = grid.middle_of(tiles)
  grid.all_points().map(tile => tile.minus(middle)).sorted_by(nudge => {
    off_map = tiles.count(tile => not tile.plus(nudge).is_on_map())
    in_the_way = tiles.count(tile => crowded.get(tile.plus(nudge)) is not none)
    travel = members.sum(plate => shifts[plate].plus(nudge).steps_to(before[plate]).pow(2))
    off_center = members.size * middle.plus(nudge).steps_to(grid.center)
    (off_map, in_the_way, travel + off_center.pow(2))
  })
}
