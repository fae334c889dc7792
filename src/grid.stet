// The map's square tiles. x grows to the east, and y to the south.

pub const columns = 30
pub const rows = 21

// A tile, or a shift from one tile to another.
pub data Point { x: Int, y: Int }

pub const no_shift = Point { x: 0, y: 0 }

pub const center = Point { x: columns / 2, y: rows / 2 }

pub table Direction | shift: Point {
  north             | Point { x: 0, y: -1 }
  east              | Point { x: 1, y: 0 }
  south             | Point { x: 0, y: 1 }
  west              | Point { x: -1, y: 0 }
}

pub fn Point.plus(self, shift: Point) -> Point { Point { x: @x + shift.x, y: @y + shift.y } }

pub fn Point.minus(self, other: Point) -> Point { Point { x: @x - other.x, y: @y - other.y } }

pub fn Point.steps_to(self, other: Point) -> Int { (@x - other.x).abs() + (@y - other.y).abs() }

pub fn Point.is_on_map(self) -> Bool { 0 <= @x < columns and 0 <= @y < rows }

pub fn all_points() -> List<Point> {
  claim every tile: Point {
    if tile.is_on_map() {
      result[tile.y * columns + tile.x] == tile and result.has(tile)
    }
  }

  List.filled_by(columns * rows, at => Point { x: at % columns, y: at / columns })
}

// The tile nearest to the middle of these.
pub fn middle_of(tiles: [Point]) -> Point {
  tiles.min_by(tile => tiles.sum(other => tile.steps_to(other))) else panic("there are no tiles")
}

// A walk from one tile to another, as straight as steps allow. It includes both ends.
pub fn path(from: Point, to: Point) -> List<Point> {
  claim is_walk(result) and result[0] == from and result[result.size - 1] == to

  whole = to.minus(from)
  var tiles: List<Point> = [from], at = from
  while at != to {
    invariant is_walk(tiles) and tiles[0] == from and tiles[tiles.size - 1] == at
    invariant from != to or at == to

    done = at.minus(from)
    if (2 * done.x.abs() + 1) * whole.y.abs() < (2 * done.y.abs() + 1) * whole.x.abs() {
      at.x += whole.x.sign()
    } else {
      at.y += whole.y.sign()
    }

    tiles.push(at)
  }

  tiles
}

// Each tile is one step from the one before.
pub spec fn is_walk(tiles: [Point]) -> Bool {
  tiles.size > 0 and every at in 1..tiles.size { are_neighbors(tiles[at - 1], tiles[at]) }
}

pub spec fn are_neighbors(a: Point, b: Point) -> Bool { steps_between(a, b) == 1 }

pub spec fn steps_between(a: Point, b: Point) -> Int { (a.x - b.x).abs() + (a.y - b.y).abs() }

// A value, or none, for each tile of the map.
pub type Layer<T> { cells: List<T?> } where cells.size == columns * rows

pub fn Layer.new<T: Copy>() -> Layer<T> { Layer { cells: List.filled(columns * rows, none) } }

pub fn Layer.get<T: Copy>(self, at: Point) -> T? {
  if at.is_on_map() { @cells[at.y * columns + at.x] } else { none }
}

// The same as `get`, for claims, whose sums needn't fit in a Point.
pub spec fn Layer.at<T: Copy>(self, x: Int, y: Int) -> T? {
  if 0 <= x < columns and 0 <= y < rows { @cells[y * columns + x] } else { none }
}

pub fn Layer.put<T: Copy>(edit self, at: Point, take value: T) {
  require at.is_on_map()
  claim every tile: Point {
    identical(@get(tile), if tile == at { some(value) } else { (old self).get(tile) })
  }

  @cells[at.y * columns + at.x] = value
}

// The tiles that can be walked to from `start` without leaving the open ones.
pub fn reachable(start: Point, is_open: fn(Point) -> Bool) -> Set<Point> {
  var seen = Set.of([start]), waiting: List<Point> = [start]
  while waiting.pop() is some(tile) {
    for direction in Direction.all {
      next = tile.plus(direction.shift)
      if is_open(next) and not seen.has(next) {
        _ = seen.add(next)
        waiting.push(next)
      }
    }
  }

  seen
}

expect reachable(no_shift, tile => tile.steps_to(no_shift) <= 1).size == 5
expect reachable(no_shift, tile => tile == Point { x: 1, y: 1 }).size == 1
expect Layer.new<Int>().get(Point { x: -1, y: 1 }) is none

test "a path takes the fewest steps, one at a time" (x: i8, y: i8) {
  to = Point { x, y }
  tiles = path(no_shift, to)
  expect tiles.size == no_shift.steps_to(to) + 1 and tiles.last() == to
  for at in 1..tiles.size { expect tiles[at - 1].steps_to(tiles[at]) == 1 }
}
