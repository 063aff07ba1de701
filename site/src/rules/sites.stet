// The ground at a call-out: a stake on one peg of the bed, and obstacles on others. Each
// call-out's map is here, with its lead-ins and its expert's path.
import ./route { Peg, Route, bed_depth, bed_width }
import ./shapes { Shape }
import ./walls { Wall }

pub table Thing | mark: Str {
  tree          | "T"
  well          | "W"
  rock          | "R"
  haystack      | "H"
}

pub data Site { stake: Peg, obstacles: Map<Peg, Thing> } where stake.is_on_bed()

// Whether a test may follow this route. Only the plan counts, wherever the concrete then goes.
pub fn Site.admits(self, route: Route) -> Bool {
  claim result == (route.start == @stake and every peg in route.pegs() { not @obstacles.has(peg) })

  route.start == @stake and route.avoids(@obstacles.keys())
}

// A map has north at the top, and a mark for each peg: S for the stake, a dot for clear ground, or
// an obstacle's letter.
fn Site.new(map: Str) -> Site {
  rows = map.lines().map(line => line.split(' ').list())
  if rows.size != bed_depth + 1 or rows.any(row => row.size != bed_width + 1) {
    panic("a map has a mark for each peg")
  }

  var stakes = List<Peg>(), obstacles = Map<Peg, Thing>()
  for down, row in rows {
    for x, mark in row {
      peg = Peg { x, y: bed_depth - down }
      if mark == "S" {
        stakes.push(peg)
      } else if mark != "." {
        obstacles[peg] = Thing.all.first_where(it => it.mark == mark) else panic("no such mark")
      }
    }
  }

  [stake] = stakes else panic("a map has one stake")
  Site { stake, obstacles }
}

// The paths that come with a site. They're no part of a Site, since saved tests are checked against
// that: changing a map can make them count as damaged, and changing a path can't.
pub type Paths { lead_ins: LeadIns, expert: List<Wall> }

// The way from the stake to a place where each built-in shape fits, if it doesn't fit at the stake.
data LeadIns {
  hairpin: List<Wall> = [],
  arch: List<Wall> = [],
  set_square: List<Wall> = [],
  long_wall: List<Wall> = [],
  tall_wall: List<Wall> = [],
}

pub fn Paths.lead_in(self, shape: Shape) -> List<Wall> {
  match shape {
    :hairpin => @lead_ins.hairpin
    :arch => @lead_ins.arch
    :set_square => @lead_ins.set_square
    :long_wall => @lead_ins.long_wall
    :tall_wall => @lead_ins.tall_wall
  }
}

// A path for par. It would give the puzzle away, so app.stet claims that the page gets it only from
// `par.expert_path`.
pub fn Paths.expert_plan(self) -> List<Wall> { @expert }

pub const orchard = Site("""
  . . T T . . . . . H . . .
  . . T T . . T . . . . . .
  . . . . . . . T . . T T .
  . T . . . . . . . T T T .
  . . T . . . . T . . T . .
  . T . . S . . . W . . . .
  . . . T . . . . . T . . .
  . T . . . . . . . . . . .
  . . . . . R R . . . . T .
  """)

pub const orchard_paths = Paths {
  lead_ins: LeadIns {
    hairpin: [Wall(:south, 2)],
    set_square: [Wall(:west, 2), Wall(:south, 2)],
    long_wall: [Wall(:south, 2)],
  },
  expert: [Wall(:south, 2), Wall(:east, 5), Wall(:south, 1), Wall(:west, 1)],
}

pub const meadow = Site("""
  . . H H H . . . . H . . .
  . . . . . . . . . H . . .
  . . . . . . H . . H . . .
  . . H H . . H . . . . . .
  . . H H . . . . S . . . .
  . . . . H . T T . . H H .
  . . . H H . . . . . . H .
  . . . . . H . T T . . . .
  . H H . . H . . . T T . .
  """)

pub const meadow_paths = Paths {
  lead_ins: LeadIns { arch: [Wall(:west, 3)], tall_wall: [Wall(:south, 2), Wall(:west, 3)] },
  expert: [
    Wall(:east, 1), Wall(:south, 1), Wall(:west, 1), Wall(:north, 5), Wall(:west, 1),
    Wall(:south, 1),
  ],
}

pub const green = Site("""
  . . . W . . . . . W . . .
  . . . W . . . . . . T . .
  T T . . . W . . . . T . .
  . . T T . . S . . . T . .
  . . T . . T T T T . . . .
  . . . . . . . . . . . . .
  . T . T . . . . . . . . .
  . T . T T . . . T T . W .
  . T . . T . . . . T . W .
  """)

pub const green_paths = Paths {
  lead_ins: LeadIns { long_wall: [Wall(:west, 2), Wall(:south, 2)] },
  expert: [Wall(:west, 2), Wall(:north, 2), Wall(:east, 5), Wall(:south, 1), Wall(:west, 1)],
}

pub const quarry = Site("""
  . . . . . . . . . . . R .
  . . . . . R R . . . . R .
  R . . R R . . . . . . . .
  R . . R . . . . R R . . .
  . . . S . . . . . R R . .
  . . R . R R . . . . . . .
  . . R . R . . . R R R . .
  R R . . . . . . . . . . R
  . . . . T . . . R R . . R
  """)

pub const quarry_paths = Paths {
  lead_ins: LeadIns {
    long_wall: [Wall(:west, 1), Wall(:north, 4)],
    tall_wall: [Wall(:south, 3), Wall(:east, 4)],
  },
  expert: [Wall(:east, 5), Wall(:south, 1), Wall(:west, 1), Wall(:north, 5)],
}

pub const farm = Site("""
  . . . . . . . . H . . . .
  H . . . . . . . H . . . .
  H H . . . . . . . . . . .
  . . . W . T T . H H H . .
  . . . . . T . R . . . . H
  . . T . . . . S . . . . H
  T T T . . . H . T T T . .
  T . . . . H H . . . . H .
  T . . . . H . . H H . H .
  """)

pub const farm_paths = Paths {
  lead_ins: LeadIns {
    arch: [Wall(:west, 3), Wall(:north, 1), Wall(:west, 2)],
    long_wall: [Wall(:west, 3), Wall(:north, 3)],
  },
  expert: [Wall(:west, 2), Wall(:south, 1), Wall(:west, 1), Wall(:north, 4), Wall(:east, 5)],
}

pub const copse = Site("""
  . . . . . T T T . . . . .
  . . . . . . . . . . . . .
  . . T T . T T T . R R . .
  . T . . . . . . . S . . .
  . T . . . T T T . . T T .
  . T . . . T . . . . . . .
  . T . . W . . R . . T . T
  . . . . . . . R . . T . T
  . T T T . . . . . T T . .
  """)

pub const copse_paths = Paths {
  lead_ins: LeadIns {
    set_square: [Wall(:west, 1), Wall(:south, 2)],
    long_wall: [Wall(:west, 5), Wall(:north, 2)],
    tall_wall: [Wall(:south, 3), Wall(:west, 1)],
  },
  expert: [Wall(:west, 6), Wall(:south, 2), Wall(:east, 1), Wall(:north, 5)],
}

pub const stones = Site("""
  . . . . R R . . . . . R R
  . . . . . . R . R . R . .
  . R . R R . . . R . R . .
  . R . . . . . . . . R . .
  . . . . T . R . . . R . .
  . R R . . S . . . . . . R
  . R . R . R . . R R . . R
  . . . R . R R R . . R R .
  . . . R . . . . . . . . .
  """)

pub const stones_paths = Paths {
  lead_ins: LeadIns {
    long_wall: [Wall(:west, 1), Wall(:south, 3)],
    tall_wall: [Wall(:east, 1), Wall(:south, 1), Wall(:east, 1)],
  },
  expert: [
    Wall(:east, 5), Wall(:south, 1), Wall(:east, 1), Wall(:north, 5), Wall(:east, 1),
    Wall(:south, 1), Wall(:west, 1),
  ],
}

pub const vicarage = Site("""
  . . . . . T . . . . . T .
  . . . . . T T T . . . T .
  . . . W . . . . . . R . .
  H H . . S T T . . R R . .
  . . . H . . . . . . . . .
  . T . H . H H . W . . . W
  . T . . . . . T . . R . .
  . . T . . . . T . R R . .
  . . T T T . . T . . . . .
  """)

pub const vicarage_paths = Paths {
  lead_ins: LeadIns {
    hairpin: [Wall(:south, 1)],
    arch: [Wall(:west, 2)],
    set_square: [Wall(:south, 1)],
    long_wall: [Wall(:south, 1)],
    tall_wall: [Wall(:south, 3), Wall(:west, 2)],
  },
  expert: [Wall(:south, 1), Wall(:east, 8), Wall(:north, 1), Wall(:west, 1), Wall(:south, 5)],
}

pub const folly = Site("""
  . . . . . . . . . . . . .
  . T . . . R R R R . H H .
  T T . T . . . . . . . . .
  . . . T . W . T T . R R .
  . . . T . . S . . . . R .
  . . T . . R . H . R . . .
  . . T T . . . H . R . . .
  . . . . . T . . . R . H H
  . . W . . T . . . . . . .
  """)

pub const folly_paths = Paths {
  lead_ins: LeadIns {
    hairpin: [Wall(:north, 2)],
    arch: [Wall(:south, 3), Wall(:east, 2)],
    set_square: [Wall(:south, 4)],
    long_wall: [Wall(:west, 2), Wall(:north, 2)],
    tall_wall: [Wall(:south, 2), Wall(:west, 2)],
  },
  expert: [
    Wall(:south, 2), Wall(:west, 2), Wall(:north, 6), Wall(:east, 5), Wall(:south, 2),
    Wall(:west, 1),
  ],
}
