// The built-in test shapes. There's one to show up each fault.
import ./faults { Fault }
import ./walls { Wall }

pub table Shape | title: Str {
  hairpin       | "Hairpin"
  arch          | "Arch"
  set_square    | "Set square"
  long_wall     | "Long wall"
  tall_wall     | "Tall wall"
}

pub fn Shape.walls(self) -> List<Wall> {
  match self {
    :hairpin => [Wall(:east, 3), Wall(:north, 2), Wall(:west, 3)]
    :arch => [Wall(:north, 3), Wall(:east, 2), Wall(:south, 3)]
    :set_square => [Wall(:east, 4), Wall(:north, 4)]
    :long_wall => [Wall(:east, 8)]
    :tall_wall => [Wall(:north, 6)]
  }
}

pub table shape_for(fault: Fault) -> Shape {
  :slack_across     => :hairpin
  :slack_along      => :arch
  :skew or :gearing => :set_square
  :slip_across      => :long_wall
  :slip_along       => :tall_wall
}
