import ../rules/sites
import ../rules/walls { Wall }

// At this size a square is 50 wide, and the south-west peg is at (30, 430).
const frame = Frame.whole_bed(Dot(660.0, 460.0))

fn lines(picture: Sketch, wanted: Str) -> List<List<(Int, Int)>> {
  picture.marks.filter_map(mark => match mark {
    :line(dots, color, _, _) if color == wanted => dots.map(dot => dot.rounded())
    else => none
  })
}

test "the pointer finds the nearest peg, even from off the bed" {
  expect frame.nearest_peg(Dot(104.0, 304.0)) == Peg { x: 1, y: 3 }
  expect frame.nearest_peg(Dot(106.0, 306.0)) == Peg { x: 2, y: 2 }
  expect frame.nearest_peg(Dot(-500.0, -500.0)) == Peg { x: 0, y: 8 }
}

test "a draft is drawn with north up, and is red past the concrete that's left" {
  picture = draft(frame, Route.centered([Wall(:east, 2), Wall(:north, 2)]), none, 3)
  expect lines(picture, chalk) == [[(280, 280), (330, 280), (380, 280), (380, 230)]]
  expect lines(picture, warning) == [[(380, 230), (380, 180)]]
}

// The middle of each oval of this color.
fn ovals(picture: Sketch, wanted: Str) -> List<Dot> {
  picture.marks.filter_map(mark => match mark {
    :oval(center, _, color) if color == wanted => center
    else => none
  })
}

test "a site has its stake and each obstacle on their own pegs, with no hint over them" {
  picture = draft(frame, none, none, 36, site: sites.orchard)
  expect ovals(picture, things.flag_color) == [Dot(230.0, 280.0)]
  expect ovals(picture, "#2b7fc0").map(water => frame.nearest_peg(water)) == [Peg { x: 8, y: 3 }]
  shadows = ovals(picture, "#0c2640").map(shadow => frame.nearest_peg(shadow))
  expect shadows == sites.orchard.obstacles.keys()
  expect picture.marks.count(mark => mark is :tag(_, _, _, _, _)) == 1
}

test "the obstacle that has stopped a path has a red ring" {
  well = Peg { x: 8, y: 3 }
  picture = draft(frame, none, none, 36, site: sites.orchard, obstacle: well)
  [circle] = lines(picture, warning) else panic("there isn't one ring")
  expect circle.has((458, 280)) and circle.has((402, 280)) and circle.has((430, 252))
}
