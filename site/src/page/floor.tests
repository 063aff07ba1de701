// How the floor is laid out on phones and in small windows.
import random
import test_tabs { BrowserTab, css, open_tab, role, wait }
import ./helpers {
  barn_faults, draw, drawn, folly_faults, folly_path, is_on_screen, manor_faults, open_barn,
  open_job, open_phone, open_tested_folly, print_path, print_shape, save, saved_game,
  scroll_to_foot, scrolled, set_dials, severe_faults, swipe, visit_after,
}
import ../pictures/bed { Frame }
import ../pictures/sketch { Dot }
import ../pictures/specimen
import ../rules/evidence { Survey }
import ../rules/faults { Fault, Faults }
import ../rules/jobs { Job }
import ../rules/printer
import ../rules/route { Peg, Route }
import ../rules/walls { Wall }

with test_tabs

// The size of the sketch on a canvas, which has two pixels for each unit.
fn units(tab: BrowserTab, canvas: Str) -> Dot {
  width = tab.attribute(canvas, "width")?.to_float() else panic("it has no width")
  height = tab.attribute(canvas, "height")?.to_float() else panic("it has no height")
  Dot(width, height) / 2.0
}

// Where a peg is, in pixels from the corner of the bed.
fn peg_place(tab: BrowserTab, x: Int, y: Int) -> Dot {
  size = units(tab, css("#bed"))
  Frame.whole_bed(size).dot(Dot(F64(x), F64(y))) * (tab.bounding_box(css("#bed")).width / size.x)
}

fn drag_through(tab: BrowserTab, pegs: [(Int, Int)]) {
  for i, (x, y) in pegs {
    at = peg_place(tab, x, y)
    if i == 0 {
      tab.finger_down(css("#bed"), at.x, at.y)
    } else {
      tab.finger_move(css("#bed"), at.x, at.y)
    }
  }

  tab.finger_up()
}

// Swipes up from 30 pixels to the right of the bed, and says whether the page moved.
fn scrolls_beside_bed(tab: BrowserTab) -> Bool {
  (box, whole) = (tab.bounding_box(css("#bed")), tab.bounding_box(css("html")))
  before = scrolled(tab)
  swipe(tab, css("html"), box.x + box.width + 30.0, box.y + 150.0 - whole.y, 0.0, -100.0)
  scrolled(tab) > before + 50.0
}

test "on a sideways phone, Draw another shows the bed and its buttons, with room to scroll" {
  set_time_limit(120s)
  (width, height) = each((844, 390), (568, 320), (667, 375), (932, 430))
  tab = open_phone(:barn, barn_faults, width, height)
  for button in ["Long wall", "Print test for 8", "Draw another"] { tab.tap(button) }
  for target in [css("#bed"), css(".will-test"), "Undo", "Print test"] {
    expect is_on_screen(tab, target, width, height)
  }

  drag_through(tab, [(0, 0), (1, 0), (1, 1), (0, 1)])
  expect tab.texts(css(".will-test")) == ["Will test: East–west slack"]
  for target in [css("#bed"), css(".will-test"), "Print test for 3"] {
    expect is_on_screen(tab, target, width, height)
  }

  expect scrolls_beside_bed(tab) and drawn(tab) == "east 1, north 1, west 1"
}

fn resize(tab: BrowserTab, width: Int, height: Int) {
  tab.resize(width, height)
  wait(50ms)
}

// The folly has the longest "Will test" line, and a note about its site. A winding path is waiting
// on its bed.
fn crowded_bench() -> BrowserTab {
  tab = open_phone(:folly, folly_faults, 844, 390)
  draw(tab, "left enter")
  tab.tap("Draw another")
  draw(tab, folly_path)
  tab
}

test "however the bed is opened on any sideways phone, it can be seen, drawn on and scrolled past" {
  set_time_limit(120s)
  button = each("Draw another", "New test", "Tall wall")
  tab = crowded_bench()
  for width in [568, 599, 600, 740, 960, 961, 1100] {
    for height in [320, 412, 540] {
      resize(tab, width, height)
      tab.tap("Test 1")
      tab.tap(button)
      for target in [css("#bed"), css(".will-test"), "Undo", css(".bench .primary")] {
        expect is_on_screen(tab, target, width, height)
      }

      expect peg_place(tab, 1, 0).x - peg_place(tab, 0, 0).x >= 20.0
      path = drawn(tab)
      expect scrolls_beside_bed(tab) and drawn(tab) == path
      expect not tab.overflows_horizontally(css("html"))
    }
  }
}

test "in any narrow window, either way up, Draw another shows the whole bed" {
  set_time_limit(120s)
  tab = crowded_bench()
  for width in [320, 412, 559, 600, 960] {
    for height in [256, 320, 480, 600, 959, 1200] {
      resize(tab, width, height)
      tab.tap("Test 1")
      tab.scroll_by(css("html"), 0.0, 2000.0)
      tab.press_in("Draw another", "enter")
      expect is_on_screen(tab, css("#bed"), width, height)
    }
  }
}

const picker = "Test in the picture"

test "as the window is resized, the line and the picture move, and the path stays" {
  set_time_limit(120s)
  tab = open_barn()
  draw(tab, "right enter")
  tab.click("Draw another")
  draw(tab, "right up left")
  for (width, height, is_beside) in [
    (560, 320, true), (701, 700, true), (960, 800, true), (961, 560, true),
    (559, 320, false), (700, 700, false), (961, 561, false), (961, 800, false),
  ] {
    resize(tab, width, height)
    (bed, line) = (tab.bounding_box(css("#bed")), tab.bounding_box(css(".will-test")))
    expect (line.x >= bed.x + bed.width) == is_beside
    expect (line.y >= bed.y + bed.height) == not is_beside

    pictures = Int(width <= 960)
    expect tab.count(role(:img, "Test 1, as it was printed")) == pictures
    expect tab.count(picker) == pictures and drawn(tab) == "east 1, north 1, west 1"
  }

  tab.click(role(:tab, "Test 1"))
  for width in [960, 961] {
    resize(tab, width, 800)
    expect tab.is_visible(picker) == (width == 960)
  }
}

test "the bed and the printed test are each drawn small in just the windows that need it" {
  set_time_limit(120s)
  (small, large) = (Dot(400.0, 320.0), Dot(760.0, 460.0))
  tab = open_barn()
  draw(tab, "right enter")
  for (width, height, bed_size, specimen_size) in [
    (599, 800, small, small), (600, 800, large, large), (700, 700, large, large),
    (701, 700, small, small), (961, 560, small, large), (961, 561, large, large),
  ] {
    resize(tab, width, height)
    tab.click("New test")
    expect units(tab, css("#bed")) == bed_size
    tab.click(role(:tab, "Test 1"))
    expect units(tab, css(".specimen")) == specimen_size
  }
}

// The number of the test in the picture, which has to be what its name says.
fn pictured(tab: BrowserTab) -> Text {
  number = tab.value(picker)
  expect tab.is_visible(role(:img, "Test {number}, as it was printed"))
  number
}

fn manor_with_two_tests(width: Int, height: Int) -> BrowserTab {
  tab = open_phone(:manor, manor_faults, width, height)
  print_path(tab, [("right", 5), ("up", 5), ("left", 1), ("down", 1)])
  print_path(tab, [("right", 1)])
  tab
}

// Looks on the canvas where these walls' labels belong, and gives the words of each. One that's
// painted green has a tick, and one that's missing has a question mark.
fn labels_of(tab: BrowserTab, walls: List<Wall>) -> List<Text> {
  survey = Survey { walls, flaws: printer.print(manor_faults, walls) }
  marks = specimen.draw(Dot(400.0, 320.0), Peg { x: 3, y: 2 }, survey, none, 1.0).marks
  scale = tab.bounding_box(css(".specimen")).width / 400.0
  marks[marks.size - walls.size..].map(mark => {
    :tag(words, center, height, _, _) = mark else panic("a wall has no label")
    top = center.y - sketch.tag_size(words, height).y / 2.0 + 2.0
    color = tab.color_at(css(".specimen"), center.x * scale, top * scale)
    match (color.r, color.g, color.b) {
      (180, 236, 192) => "{words} ✓"
      (255, 227, 161) => words
      else => "?"
    }
  })
}

test "at the dials, the picture names its test and can be switched to the one that the advice names" {
  set_time_limit(120s)
  (width, height) = each((390, 800), (844, 390))
  tab = manor_with_two_tests(width, height)
  for dial in ["Skew", "Wrong gear"] { tab.type(dial, "-2") }
  scroll_to_foot(tab, "Wrong gear", height)
  dial = tab.bounding_box("Wrong gear")
  expect labels_of(tab, [Wall(:east, 1)]) == ["A: 2 short ✓"]
  expect tab.has_text(css(".advice"), "The dials don’t explain test 1 yet.")
  expect pictured(tab) == "2" and is_on_screen(tab, picker, width, height)

  tab.type(picker, "Test 1")
  spiral: List<Wall> = [Wall(:east, 5), Wall(:north, 5), Wall(:west, 1), Wall(:south, 1)]
  expect pictured(tab) == "1" and labels_of(tab, spiral)[0] == "A: 13 short"
  expect tab.bounding_box("Wrong gear") == dial

  set_dials(tab, manor_faults)
  expect pictured(tab) == "1" and labels_of(tab, spiral).count(it => it.ends_with("✓")) == 4
  expect tab.is_visible("27 of 40 left")
}

test "switching the picture at the dials leaves the path on the bed" {
  tab = manor_with_two_tests(390, 800)
  tab.tap("New test")
  draw(tab, "up up")
  scroll_to_foot(tab, "Wrong gear", 800)
  tab.type(picker, "Test 1")
  expect pictured(tab) == "1" and is_on_screen(tab, "Wrong gear", 390, 800)
  tab.tap("New test")
  expect drawn(tab) == "north 2" and tab.is_visible("27 of 40 left")
}

// The name of the chosen tab, if all of it can be seen in the row.
fn tab_in_sight(tab: BrowserTab) -> Text? {
  chosen = css("[role=tab][aria-selected=true]")
  (row, box) = (tab.bounding_box(css("[role=tablist]")), tab.bounding_box(chosen))
  if row.x <= box.x <= row.x + row.width - box.width { tab.texts(chosen)[0] } else { none }
}

test "after eight tests, the last one's tab can be seen, and after a reload too" {
  set_time_limit(120s)
  tab = open_phone(:manor, manor_faults, 390, 800)
  draw(tab, "right enter")
  for _ in 1..8 {
    tab.tap("Draw another")
    draw(tab, "right enter")
  }

  expect tab_in_sight(tab) == "Test 8"
  tab.reload()
  expect tab_in_sight(tab) == "Test 8"
}

type Step = open_test | open_bed | switch_picture | turn_dial | print | turn_phone | reload

test "whatever is done on a phone, the dials have the right test beside them, named, and its tab is in sight" {
  set_time_limit(120s)
  played = visit_after(:manor, manor_faults, List.filled(9, Route.centered([Wall(:north, 1)])))
  tab = open_phone(:manor, manor_faults, 390, 800)
  save(tab, saved_game([played]))
  tab.reload()

  var dice = random.new(each(1, 2, 3))
  var width = 390, height = 800, count = 9, number = 9, is_drawing = false
  for _ in 0..4 {
    var steps: List<Step> = Step.all
    dice.shuffle(edit steps)
    for step in steps {
      other = 1 + dice.below(count)
      match step {
        :open_test => {
          tab.tap(role(:tab, "Test {other}"))
          (number, is_drawing) = (other, false)
        }
        :open_bed => {
          tab.tap("New test")
          if not is_drawing { (number, is_drawing) = (count, true) }
        }
        :switch_picture => {
          dial = tab.bounding_box("Wrong gear")
          tab.type(picker, "Test {other}")
          expect tab.bounding_box("Wrong gear") == dial
          number = other
        }
        :turn_dial => tab.type("Skew", "{dice.below(5) - 2}")
        :print => {
          print_path(tab, [("right", 1)])
          (count, number, is_drawing) = (count + 1, count + 1, false)
        }
        :turn_phone => {
          (width, height) = (height, width)
          resize(tab, width, height)
        }
        :reload => {
          tab.reload()
          (number, is_drawing) = (count, false)
        }
      }

      expect tab_in_sight(tab) == if is_drawing { "New test" } else { "Test {number}" }
      scroll_to_foot(tab, "Wrong gear", height)
      expect pictured(tab) == "{number}" and is_on_screen(tab, picker, width, height)
      expect tab.is_visible("{40 - count} of 40 left")
    }
  }
}

test "every screen fits a phone, and the test stays in view while a dial is turned" {
  tab = open_tab("/")
  tab.resize(360, 740)
  expect not tab.overflows_horizontally(css("html"))

  // The folly has the longest gauge of concrete.
  tab.visit("/?job=folly")
  expect not tab.overflows_horizontally(css("html"))
  expect not tab.overflows_horizontally(css(".hopper"))

  tab.visit("/?job=manor")
  print_shape(tab, "Hairpin")
  wait(3s)
  tab.scroll_by(css("html"), 0.0, 600.0)
  expect tab.bounding_box(css(".specimen")).y == 0.0
  expect not tab.overflows_horizontally(css("html"))

  tab.click("Print the cottage")
  tab.click("Print anyway")
  tab.click("Skip to the end")
  expect not tab.overflows_horizontally(css("html"))
}

// The manor in a narrow window, where the test's picture stays at the top as the page scrolls.
fn narrow_manor(width: Int, height: Int) -> BrowserTab {
  tab = open_tab("/?job=manor")
  tab.resize(width, height)
  print_shape(tab, "Hairpin")
  wait(3s)
  tab
}

fn is_focus_in_view(tab: BrowserTab) -> Bool {
  (focused, picture) = (tab.bounding_box(css(":focus")), tab.bounding_box(css(".exhibit")))
  focused.y >= picture.y + picture.height
}

test "a dial that's reached by Shift+Tab isn't hidden behind the test's picture" {
  tab = narrow_manor(360, 740)
  tab.focus("Print the cottage")
  tab.scroll_by(css("html"), 0.0, 2000.0)
  for _ in 0..3 { tab.press("shift+tab") }
  expect tab.is_focused("East–west slip") and is_focus_in_view(tab)
}

test "no control that the keys reach is hidden behind the test's picture" {
  set_time_limit(120s)
  (width, height) = each((320, 600), (590, 600))
  tab = narrow_manor(width, height)
  tab.focus("Print the cottage")
  tab.scroll_by(css("html"), 0.0, 2000.0)

  // There are six dials and five shapes on the way back.
  for _ in 0..12 {
    tab.press("shift+tab")
    expect is_focus_in_view(tab)
  }

  expect tab.is_focused("Draw another")
}

// Scrolls the target to the foot of the window, and says whether it and the whole picture, with its
// name, are then on the screen and clear of each other.
fn shows_with_picture(tab: BrowserTab, target: Str, width: Int, height: Int) -> Bool {
  scroll_to_foot(tab, target, height)
  (box, picture) = (tab.bounding_box(target), tab.bounding_box(css(".exhibit")))
  [target, css(".specimen"), picker].all(it => is_on_screen(tab, it, width, height))
    and [box, picture].all(it => 0.0 <= it.y <= F64(height) - it.height)
    and not box.overlaps(picture)
}

test "on any phone, either way up, the printed test is in view at every dial" {
  set_time_limit(120s)
  (width, height) = each((390, 800), (320, 480), (800, 390), (568, 320))
  tab = open_job(:folly, severe_faults)
  tab.resize(width, height)
  draw(tab, folly_path)
  draw(tab, "enter")
  if each(false, true) { tab.click("Draw another") }

  for fault in Fault.all { expect shows_with_picture(tab, fault.title, width, height) }
  picture = tab.bounding_box(role(:img, "Test 1, as it was printed"))
  tab.type("Wrong gear", "2")
  expect tab.bounding_box(css(".specimen")) == picture

  for target in [css(".advice"), "Print the cottage", css(".tape td", text: "1F")] {
    expect shows_with_picture(tab, target, width, height)
  }

  expect not tab.overflows_horizontally(css("html"))
}

test "while a path is drawn, only a narrow window shows the latest test too, until a new printer" {
  tab = narrow_manor(390, 800)
  for button in ["Arch", "Print test for 8", "Draw another"] { tab.click(button) }
  latest = role(:img, "Test 2, as it was printed")
  for width in [1280, 390] {
    resize(tab, width, 800)
    expect tab.is_visible(latest) == (width == 390) and tab.is_visible(css("#bed"))
  }

  tab.click("New printer")
  tab.click("Start again")
  expect tab.count(css(".specimen")) == 0 and tab.is_visible(css("#bed"))
}

// Whether the picture is at least half as wide or half as tall as the window, and isn't squashed.
fn is_large_enough(tab: BrowserTab, width: Int, height: Int) -> Bool {
  (box, drawn) = (tab.bounding_box(css(".specimen")), units(tab, css(".specimen")))
  (box.width * 2.0 >= F64(width) or box.height * 2.0 >= F64(height))
    and (box.width * drawn.y / drawn.x - box.height).abs() < 1.0
}

test "in a small window, each dial is turned beside a picture that's large enough to read" {
  set_time_limit(120s)
  (width, height) = each((412, 400), (320, 256))
  tab = open_tested_folly(width, height)
  for fault in Fault.all {
    scroll_to_foot(tab, fault.title, height)
    tab.finger_down(fault.title, tab.bounding_box(fault.title).width - 3.0, 12.0)
    tab.finger_up()
    expect tab.value(fault.title) == "{fault.most}" and is_large_enough(tab, width, height)
    expect shows_with_picture(tab, fault.title, width, height)
  }

  for target in [css(".advice"), "Print the cottage", css(".tape td", text: "1F")] {
    expect shows_with_picture(tab, target, width, height)
  }
}

test "in any window from 320 by 256 to 960 wide, a large enough picture is in view with the dials" {
  set_time_limit(120s)

  // The barn has the fewest shapes, so its dials are the nearest to the top of the picture.
  (job, faults) = each((Job.folly, folly_faults), (Job.barn, barn_faults))

  tab = if job == :folly { open_phone(job, faults, 390, 800) } else { open_job(job, faults) }
  draw(tab, "left enter")
  if each(false, true) { tab.click("Draw another") }
  dials = job.suspect_list()
  for width in [320, 412, 559, 560, 671, 672, 800, 960] {
    for height in [256, 350, 419, width - 1, width, 1100] {
      resize(tab, width, height)
      expect is_large_enough(tab, width, height) and not tab.overflows_horizontally(css("html"))
      for dial in [dials[0], dials[dials.size - 1]] {
        expect shows_with_picture(tab, dial.title, width, height)
      }
    }
  }
}
