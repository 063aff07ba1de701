// A test path as it's drawn on the bed, from peg to peg.
import json { Json }
import ./walls { Heading, Squares, Wall }

// The bed's size, in squares.
pub const bed_width = 12
pub const bed_depth = 8

pub data Peg { x: Int, y: Int }
Peg is Json

pub fn Peg.is_on_bed(self) -> Bool { 0 <= @x <= bed_width and 0 <= @y <= bed_depth }

pub fn Peg.moved(self, heading: Heading, squares: Int = 1) -> Peg {
  Peg { x: @x + heading.dx * squares, y: @y + heading.dy * squares }
}

// Each move is one square long.
pub type Route { pub readonly start: Peg, pub readonly moves: List<Heading> }
  where start.is_on_bed()
  claim every method {
    @start == old @start and (not old @can_be_laid() or @can_be_laid())
  }

pub Route is Json

// How far east and north the route is after `count` moves.
spec fn Route.x_after(self, count: Int) -> Int { @start.x + @moves[..count].sum(move => move.dx) }
spec fn Route.y_after(self, count: Int) -> Int { @start.y + @moves[..count].sum(move => move.dy) }

// The square that a move lays is known by the sum of its two ends.
spec fn Route.square(self, move: Int) -> (Int, Int) {
  (@x_after(move) + @x_after(move + 1), @y_after(move) + @y_after(move + 1))
}

// The route stays on the bed, and never lays a square twice.
pub spec fn Route.can_be_laid(self) -> Bool {
  (every i in 0..=@moves.size {
    0 <= @x_after(i) <= bed_width and 0 <= @y_after(i) <= bed_depth
  })
    and every later in 0..@moves.size {
      every earlier in 0..later { @square(earlier) != @square(later) }
    }
}

// Whether the next square that way is on the bed, and hasn't been laid.
spec fn Route.is_clear(self, heading: Heading) -> Bool {
  (x, y) = (@x_after(@moves.size), @y_after(@moves.size))
  0 <= x + heading.dx <= bed_width
    and 0 <= y + heading.dy <= bed_depth
    and every i in 0..@moves.size { @square(i) != (2 * x + heading.dx, 2 * y + heading.dy) }
}

pub fn Route.new(start: Peg) -> Route {
  require start.is_on_bed()
  claim result.start == start and result.moves.is_empty() and result.can_be_laid()

  Route { start, moves: [] }
}

pub fn Route.from_walls(start: Peg, plan: [Wall]) -> Route {
  require start.is_on_bed()

  Route { start, moves: plan.flat_map(wall => List.filled(wall.squares, wall.heading)) }
}

// The route that lays these walls in the middle of the bed.
pub fn Route.centered(plan: [Wall]) -> Route {
  pegs = Route.from_walls(Peg { x: 0, y: 0 }, plan).pegs()
  x = (bed_width - span_sum(pegs.map(peg => peg.x))) / 2
  y = (bed_depth - span_sum(pegs.map(peg => peg.y))) / 2
  Route.from_walls(Peg { x, y }, plan)
}

fn span_sum(values: [Int]) -> Int { (values.min() else 0) + (values.max() else 0) }

// In squares, which is also what the route costs to print.
pub fn Route.length(self) -> Size { @moves.size }

// Every peg that the route passes, from its start to its end.
pub fn Route.pegs(self) -> List<Peg> {
  claim result.size == @moves.size + 1
  claim every i, peg in result { peg.x == @x_after(i) and peg.y == @y_after(i) }

  var peg = @start
  var passed: List<Peg> = [peg]
  for at, heading in @moves {
    invariant passed.size == at + 1 and peg == passed[at]

    peg = peg.moved(heading)
    passed.push(peg)
  }

  passed
}

pub fn Route.end(self) -> Peg { @pegs().last() else @start }

// Whether the route touches none of these pegs.
pub fn Route.avoids(self, obstacles: [Peg]) -> Bool {
  claim result == every i in 0..=@moves.size {
    every peg in obstacles { peg.x != @x_after(i) or peg.y != @y_after(i) }
  }

  @pegs().all(peg => not obstacles.has(peg))
}

// Moves in the same heading join into one wall, since the motor doesn't stop between them.
pub fn Route.walls(self) -> List<Wall> {
  // The printer lays just as many squares as the route is charged for.
  claim walls.length(result) == @length()

  // They're the squares that were drawn, and a straight run is one wall, so it can slip.
  claim result.flat_map(wall => List.filled(wall.squares, wall.heading)) == @moves
  claim every i in 1..result.size {
    result[i - 1].heading != result[i].heading or result[i - 1].squares == bed_width
  }

  var joined = List<Wall>()
  for at, heading in @moves {
    invariant joined.flat_map(wall => List.filled(wall.squares, wall.heading)) == @moves[..at]
    invariant every i in 1..joined.size {
      joined[i - 1].heading != joined[i].heading or joined[i - 1].squares == bed_width
    }

    if joined.last() is some(last)
        and last.heading == heading
        and Squares.of(last.squares + 1) is some(squares) {
      joined[joined.size - 1] = Wall(heading, squares)
    } else {
      joined.push(Wall(heading, 1))
    }
  }

  joined
}

// Draws one more square, or rubs out the last one if `heading` leads back along it. Returns false
// if the way is blocked by the edge of the bed, or by a wall that's already drawn.
pub fn Route.step(edit self, heading: Heading) -> ignorable Bool {
  claim result or identical(self, old self)
  claim if (old @moves).last() == heading.opposite() {
    result and @moves + [heading.opposite()] == old @moves
  } else {
    result == old @is_clear(heading) and (not result or @moves == old @moves + [heading])
  }

  if @moves.last() == heading.opposite() {
    _ = @moves.pop()
    return true
  }

  (from, to) = (@end(), @end().moved(heading))
  if not to.is_on_bed() or @joins(from, to) { return false }
  @moves.push(heading)
  true
}

fn Route.joins(self, one: Peg, other: Peg) -> Bool {
  claim result == any i in 0..@moves.size { @square(i) == (one.x + other.x, one.y + other.y) }
  proved require any heading: Heading {
    other.x == one.x + heading.dx and other.y == one.y + heading.dy
  }

  pegs = @pegs()
  for i in 1..pegs.size {
    pair = (pegs[i - 1], pegs[i])
    if pair == (one, other) or pair == (other, one) { return true }
  }

  false
}

// Steps toward `target` for as long as the way is clear, round one corner if it has to. It takes
// the longer leg first, unless that one would rub out the wall that it has just drawn. If it
// stops at the peg before one of the `obstacles`, it returns that obstacle.
pub fn Route.reach(edit self, target: Peg, obstacles: [Peg] = []) -> ignorable Peg? {
  claim if (old self).avoids(obstacles) { @avoids(obstacles) }
  claim if result is some(peg) {
    obstacles.has(peg) and any heading: Heading { peg == @end().moved(heading) }
  }

  (dx, dy) = (target.x - @end().x, target.y - @end().y)
  across = (if dx > 0 { Heading.east } else { Heading.west }, dx.abs())
  along = (if dy > 0 { Heading.north } else { Heading.south }, dy.abs())
  var legs = if dx.abs() >= dy.abs() { [across, along] } else { [along, across] }
  if @moves.last() == legs[0].0.opposite() { legs.reverse() }

  for (heading, squares) in legs {
    for _ in 0..squares {
      next = @end().moved(heading)
      if obstacles.has(next) { return next }
      if not @step(heading) { return none }
    }
  }

  none
}

// Whether `longer` begins as this route does, and may go on from there.
pub spec fn Route.leads_to(self, longer: Route) -> Bool {
  longer.start == @start
    and longer.moves.size >= @moves.size
    and longer.moves[..@moves.size] == @moves
}

// The route with one more square, unless that can't be laid or ends on an obstacle.
pub fn Route.extended(self, heading: Heading, obstacles: [Peg]) -> Route? {
  claim match result {
    some(next) => next.start == @start
      and next.moves == @moves + [heading]
      and (not @can_be_laid() or next.can_be_laid())
    none => every longer: Route {
      if @leads_to(longer) and longer.moves.get(@moves.size) == heading {
        not (longer.can_be_laid() and longer.avoids(obstacles))
      }
    }
  }

  (from, to) = (@end(), @end().moved(heading))
  if not to.is_on_bed() or obstacles.has(to) or @joins(from, to) { return none }
  Route { start: @start, moves: copy @moves + [heading] }
}
