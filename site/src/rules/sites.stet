// The ground at a call-out: a stake on one peg of the bed, and obstacles on others.
import ./route { Peg, Route, bed_depth, bed_width }

pub table Thing | mark: Str {
  tree          | "T"
  well          | "W"
  rock          | "R"
  haystack      | "H"
}

pub data Site { stake: Peg, obstacles: Map<Peg, Thing> } where stake.is_on_bed()

// Whether a test may follow this route. Only the plan counts, wherever the concrete then goes.
pub fn Site.admits(self, route: Route) -> Bool {
  claim result == (route.start == @stake and every peg in route.pegs() { not @obstacles.has(peg) })

  route.start == @stake and route.avoids(@obstacles.keys())
}

// A map has north at the top, and a mark for each peg: S for the stake, a dot for clear ground, or
// an obstacle's letter.
fn Site.new(map: Str) -> Site {
  rows = map.lines().map(line => line.split(' ').list())
  if rows.size != bed_depth + 1 or rows.any(row => row.size != bed_width + 1) {
    panic("a map has a mark for each peg")
  }

  var stakes = List<Peg>(), obstacles = Map<Peg, Thing>()
  for down, row in rows {
    for x, mark in row {
      peg = Peg { x, y: bed_depth - down }
      if mark == "S" {
        stakes.push(peg)
      } else if mark != "." {
        obstacles[peg] = Thing.all.first_where(it => it.mark == mark) else panic("no such mark")
      }
    }
  }

  [stake] = stakes else panic("a map has one stake")
  Site { stake, obstacles }
}

pub const orchard = Site("""
  . . T T . . . . . H . . .
  . . T T . . T . . . . . .
  . . . . . . . T . . T T .
  . T . . . . . . . T T T .
  . . T . . . . T . . T . .
  . T . . S . . . W . . . .
  . . . T . . . . . T . . .
  . T . . . . . . . . . . .
  . . . . . R R . . . . T .
  """)

pub const meadow = Site("""
  . . H H H . . . . H . . .
  . . . . . . . . . H . . .
  . . . . . . H . . H . . .
  . . H H . . H . . . . . .
  . . H H . . . . S . . . .
  . . . . H . T T . . H H .
  . . . H H . . . . . . H .
  . . . . . H . T T . . . .
  . H H . . H . . . T T . .
  """)

pub const green = Site("""
  . . . W . . . . . W . . .
  . . . W . . . . . . T . .
  T T . . . W . . . . T . .
  . . T T . . S . . . T . .
  . . T . . T T T T . . . .
  . . . . . . . . . . . . .
  . T . T . . . . . . . . .
  . T . T T . . . T T . W .
  . T . . T . . . . T . W .
  """)

pub const quarry = Site("""
  . . . . . . . . . . . R .
  . . . . . R R . . . . R .
  R . . R R . . . . . . . .
  R . . R . . . . R R . . .
  . . . S . . . . . R R . .
  . . R . R R . . . . . . .
  . . R . R . . . R R R . .
  R R . . . . . . . . . . R
  . . . . T . . . R R . . R
  """)

pub const farm = Site("""
  . . . . . . . . H . . . .
  H . . . . . . . H . . . .
  H H . . . . . . . . . . .
  . . . W . T T . H H H . .
  . . . . . T . R . . . . H
  . . T . . . . S . . . . H
  T T T . . . H . T T T . .
  T . . . . H H . . . . H .
  T . . . . H . . H H . H .
  """)

pub const copse = Site("""
  . . . . . T T T . . . . .
  . . . . . . . . . . . . .
  . . T T . T T T . R R . .
  . T . . . . . . . S . . .
  . T . . . T T T . . T T .
  . T . . . T . . . . . . .
  . T . . W . . R . . T . T
  . . . . . . . R . . T . T
  . T T T . . . . . T T . .
  """)

pub const stones = Site("""
  . . . . R R . . . . . R R
  . . . . . . R . R . R . .
  . R . R R . . . R . R . .
  . R . . . . . . . . R . .
  . . . . T . R . . . R . .
  . R R . . S . . . . . . R
  . R . R . R . . R R . . R
  . . . R . R R R . . R R .
  . . . R . . . . . . . . .
  """)

pub const vicarage = Site("""
  . . . . . T . . . . . T .
  . . . . . T T T . . . T .
  . . . W . . . . . . R . .
  H H . . S T T . . R R . .
  . . . H . . . . . . . . .
  . T . H . H H . W . . . W
  . T . . . . . T . . R . .
  . . T . . . . T . R R . .
  . . T T T . . T . . . . .
  """)

pub const folly = Site("""
  . . . . . . . . . . . . .
  . T . . . R R R R . H H .
  T T . T . . . . . . . . .
  . . . T . W . T T . R R .
  . . . T . . S . . . . R .
  . . T . . R . H . R . . .
  . . T T . . . H . R . . .
  . . . . . T . . . R . H H
  . . W . . T . . . . . . .
  """)
