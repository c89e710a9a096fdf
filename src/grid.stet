// Places in the forest, and the hops between them.

pub const width = 19
pub const height = 17

pub type Column = Int where 0 <= it < width
pub type Row = Int where 0 <= it < height
pub data Spot { x: Column, y: Row }

// The hollow trunk, in the middle of the forest.
pub const nest = Spot { x: 9, y: 8 }

pub table Direction | dx: Int | dy: Int {
  north             | 0       | -1
  east              | 1       | 0
  south             | 0       | 1
  west              | -1      | 0
}

pub fn all_spots() -> List<Spot> {
  var spots = List<Spot>()
  for y in 0..height {
    for x in 0..width { spots.push(Spot { x, y }) }
  }

  spots
}

// Returns none at the edge of the forest.
pub fn Spot.toward(self, direction: Direction) -> Spot? {
  Spot { x: try Column.of(@x + direction.dx), y: try Row.of(@y + direction.dy) }
}

pub fn Spot.neighbors(self) -> List<Spot> {
  Direction.all.filter_map(direction => @toward(direction))
}

pub fn Spot.hops_to(self, other: Spot) -> Size { (@x - other.x).abs() + (@y - other.y).abs() }

expect nest.toward(:north) == Spot { x: 9, y: 7 } and nest.toward(:west) == Spot { x: 8, y: 8 }
expect Spot { x: 0, y: 0 }.neighbors() == [Spot { x: 1, y: 0 }, Spot { x: 0, y: 1 }]
expect Spot { x: 18, y: 16 }.neighbors().size == 2
expect nest.hops_to(Spot { x: 0, y: 16 }) == 17
expect Set.of(all_spots()).size == 19 * 17
