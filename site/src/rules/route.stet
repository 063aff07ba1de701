// A test path as it's drawn on the bed, from peg to peg.
import json { Json }
import ./walls { Heading, Squares, Wall }

// The bed's size, in squares.
pub const bed_width = 12
pub const bed_depth = 8

pub data Peg { x: Int, y: Int }
Peg is Json

pub fn Peg.is_on_bed(self) -> Bool { 0 <= @x <= bed_width and 0 <= @y <= bed_depth }

pub fn Peg.moved(self, heading: Heading, squares: Int = 1) -> Peg {
  Peg { x: @x + heading.dx * squares, y: @y + heading.dy * squares }
}

// Each move is one square long.
pub type Route { pub readonly start: Peg, pub readonly moves: List<Heading> }
  where start.is_on_bed()

pub Route is Json

pub fn Route.new(start: Peg) -> Route {
  require start.is_on_bed()

  Route { start, moves: [] }
}

// The route that lays these walls in the middle of the bed.
pub fn Route.centered(plan: [Wall]) -> Route {
  moves = plan.flat_map(wall => List.filled(wall.squares, wall.heading))
  pegs = Route { start: Peg { x: 0, y: 0 }, moves }.pegs()
  x = (bed_width - span_sum(pegs.map(peg => peg.x))) / 2
  y = (bed_depth - span_sum(pegs.map(peg => peg.y))) / 2
  Route { start: Peg { x, y }, moves }
}

fn span_sum(values: [Int]) -> Int { (values.min() else 0) + (values.max() else 0) }

// In squares, which is also what the route costs to print.
pub fn Route.length(self) -> Size { @moves.size }

// Every peg that the route passes, from its start to its end.
pub fn Route.pegs(self) -> List<Peg> {
  var peg = @start
  var passed: List<Peg> = [peg]
  for heading in @moves {
    peg = peg.moved(heading)
    passed.push(peg)
  }

  passed
}

pub fn Route.end(self) -> Peg { @pegs().last() else @start }

// Moves in the same heading join into one wall, since the motor doesn't stop between them.
pub fn Route.walls(self) -> List<Wall> {
  // The printer lays just as many squares as the route is charged for.
  claim walls.length(result) == @length()

  var joined = List<Wall>()
  for heading in @moves {
    if joined.last() is some(last)
        and last.heading == heading
        and Squares.of(last.squares + 1) is some(squares) {
      joined[joined.size - 1] = Wall(heading, squares)
    } else {
      joined.push(Wall(heading, 1))
    }
  }

  joined
}

// Draws one more square, or rubs out the last one if `heading` leads back along it. Returns false
// if the way is blocked by the edge of the bed, or by a wall that's already drawn.
pub fn Route.step(edit self, heading: Heading) -> ignorable Bool {
  claim result or identical(self, old self)

  if @moves.last() == heading.opposite() {
    _ = @moves.pop()
    return true
  }

  (from, to) = (@end(), @end().moved(heading))
  if not to.is_on_bed() or @joins(from, to) { return false }
  @moves.push(heading)
  true
}

fn Route.joins(self, one: Peg, other: Peg) -> Bool {
  pegs = @pegs()
  for i in 1..pegs.size {
    pair = (pegs[i - 1], pegs[i])
    if pair == (one, other) or pair == (other, one) { return true }
  }

  false
}

// Steps toward `target` for as long as the way is clear, round one corner if it has to. It takes
// the longer leg first, unless that one would rub out the wall that it has just drawn.
pub fn Route.reach(edit self, target: Peg) {
  (dx, dy) = (target.x - @end().x, target.y - @end().y)
  across = (if dx > 0 { Heading.east } else { Heading.west }, dx.abs())
  along = (if dy > 0 { Heading.north } else { Heading.south }, dy.abs())
  var legs = if dx.abs() >= dy.abs() { [across, along] } else { [along, across] }
  if @moves.last() == legs[0].0.opposite() { legs.reverse() }

  for (heading, squares) in legs {
    for _ in 0..squares {
      if not @step(heading) { return }
    }
  }
}
