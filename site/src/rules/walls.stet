// The straight walls that every plan is made of. x grows to the east, and y to the north.
import json { Json }

// A motor takes this many steps to cross one square of the grid.
pub const steps_per_square = 12

// One motor drives across the bed, east and west, and the other along it, north and south.
pub type Axis = across | along

pub table Heading | axis: Axis | dx: Int | dy: Int | arrow: Str {
  east            | :across    | 1       | 0       | "→"
  north           | :along     | 0       | 1       | "↑"
  west            | :across    | -1      | 0       | "←"
  south           | :along     | 0       | -1      | "↓"
}

pub table Heading.opposite(self) -> Heading {
  :east  => :west
  :north => :south
  :west  => :east
  :south => :north
}

// No wall is longer than the bed is wide.
pub type Squares = Int where 1 <= it <= 12

pub data Wall { heading: Heading, squares: Squares }
Wall is Json

pub fn Wall.new(heading: Heading, squares: Squares) -> Wall { Wall { heading, squares } }

pub fn Wall.steps(self) -> Int { @squares * steps_per_square }

// The length of some walls, in squares.
pub fn length(walls: [Wall]) -> Int { walls.sum(wall => Int(wall.squares)) }
