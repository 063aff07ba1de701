import test_tabs { BrowserTab, css, open_tab, role, wait }
import ./page/helpers { draw, folly_path, open_job, print_shape, save, saved_game, severe_faults }
import ./rules/faults { Fault, Faults }
import ./rules/jobs { Job }

with test_tabs

test "the lane starts with six crooked cottages, and points to the first" {
  tab = open_tab("/")
  expect tab.count(css("[aria-label='Crooked Lane'] [aria-label='A crooked cottage']")) == 6
  expect tab.count(css("[aria-label='Crooked Lane'] [aria-label='0 of 3 stars']")) == 6
  expect tab.is_visible("0 of 6 cottages stand straight")
  expect tab.is_visible("Go to The Potting Shed")
  expect tab.texts(css(".job small"))[..2] == ["1 fault among 2 suspects", "2 faults to measure"]
}

test "the call-outs have their own heading and count, and are open from the start" {
  tab = open_tab("/")
  expect tab.texts(css(".lane h2")) == ["Crooked Lane", "Call-outs"]
  save(tab, saved_game([], best: [(:shed, 1), (:barn, 1), (:orchard, 2)]))
  expect tab.texts(css(".lane header p"))
    == ["2 of 6 cottages stand straight", "1 of 9 cottages stand straight"]
  tab.click(css("h3", text: "1. Pippin Orchard"))
  expect tab.is_visible("36 of 36 left") and tab.is_visible("2 faults among 3 suspects")
}

test "a job opens from the lane, and both its link and Back return there" {
  tab = open_tab("/")
  tab.click("Go to The Potting Shed")
  expect tab.texts(css("h1")) == ["The Potting Shed"] and tab.is_visible("Nothing drawn")
  tab.click("The lane")
  tab.click(css("h3", text: "3. The Long Barn"))
  expect tab.texts(css("h1")) == ["The Long Barn"]
  tab.back()
  expect tab.is_visible("Crooked Lane")
}

test "an address with no such job shows the lane" {
  expect open_tab("/?job=castle").is_visible("Crooked Lane")
}

test "every screen fits a phone, and the test stays in view while a dial is turned" {
  tab = open_tab("/")
  tab.resize(360, 740)
  expect not tab.overflows_horizontally(css("html"))

  // The folly has the longest gauge of concrete.
  tab.visit("/?job=folly")
  expect not tab.overflows_horizontally(css("html"))
  expect not tab.overflows_horizontally(css(".hopper"))

  tab.visit("/?job=manor")
  print_shape(tab, "Hairpin")
  wait(3s)
  tab.scroll_by(css("html"), 0.0, 600.0)
  expect tab.bounding_box(css(".specimen")).y == 0.0
  expect not tab.overflows_horizontally(css("html"))

  tab.click("Print the cottage")
  tab.click("Print anyway")
  tab.click("Skip to the end")
  expect not tab.overflows_horizontally(css("html"))
}

test "once every job is done, the printer on the first screen runs true" {
  tab = open_tab("/")
  expect tab.is_visible(role(:img, "A giant nozzle prints a swaying cottage"))
  best: List<(Job, Int)> = [
    (:shed, 3), (:lodge, 1), (:barn, 2), (:corner, 2), (:mill, 2), (:manor, 1),
  ]
  save(tab, saved_game([], best: best))
  expect tab.is_visible("6 of 6 cottages stand straight")
  expect tab.is_visible(role(:img, "A giant nozzle prints a straight cottage"))
  expect tab.has_text(css(".pitch"), "Every job’s faults are drawn afresh each time.")
  expect tab.is_visible("Go to Pippin Orchard")
  expect tab.count(css(".job .earned")) == 11
}

test "with a star at every job, the first screen points to none" {
  tab = open_tab("/")
  save(tab, saved_game([], best: Job.all.map(job => (job, 1))))
  expect tab.texts(css(".lane header p"))
    == ["6 of 6 cottages stand straight", "9 of 9 cottages stand straight"]
  expect not tab.has_text(css("body"), "Go to")
}

// The manor in a narrow window, where the test's picture stays at the top as the page scrolls.
fn narrow_manor(width: Int, height: Int) -> BrowserTab {
  tab = open_tab("/?job=manor")
  tab.resize(width, height)
  print_shape(tab, "Hairpin")
  wait(3s)
  tab
}

fn is_focus_in_view(tab: BrowserTab) -> Bool {
  (focused, picture) = (tab.bounding_box(css(":focus")), tab.bounding_box(css(".exhibit")))
  focused.y >= picture.y + picture.height
}

test "a dial that's reached by Shift+Tab isn't hidden behind the test's picture" {
  tab = narrow_manor(360, 740)
  tab.focus("Print the cottage")
  tab.scroll_by(css("html"), 0.0, 2000.0)
  for _ in 0..3 { tab.press("shift+tab") }
  expect tab.is_focused("East–west slip") and is_focus_in_view(tab)
}

test "no control that the keys reach is hidden behind the test's picture" {
  set_time_limit(120s)
  (width, height) = each((320, 600), (590, 600))
  tab = narrow_manor(width, height)
  tab.focus("Print the cottage")
  tab.scroll_by(css("html"), 0.0, 2000.0)

  // There are six dials and five shapes on the way back.
  for _ in 0..12 {
    tab.press("shift+tab")
    expect is_focus_in_view(tab)
  }

  expect tab.is_focused("Draw another")
}

// Scrolls something to the foot of the window, and says whether both it and the whole of the test's
// picture can then be seen.
fn shows_with_picture(tab: BrowserTab, target: Str, height: F64) -> Bool {
  before = tab.bounding_box(target)
  tab.scroll_by(css("html"), 0.0, before.y + before.height + 10.0 - height)
  (box, picture) = (tab.bounding_box(target), tab.bounding_box(css(".exhibit")))
  not box.overlaps(picture) and [box, picture].all(it => 0.0 <= it.y <= height - it.height)
}

test "on any phone, either way up, the printed test is in view at every dial" {
  set_time_limit(120s)
  (width, height) = each((390, 800), (320, 480), (800, 390), (568, 320))
  tab = open_job(:folly, severe_faults)
  tab.resize(width, height)
  draw(tab, folly_path)
  draw(tab, "enter")
  if each(false, true) { tab.click("Draw another") }

  for fault in Fault.all { expect shows_with_picture(tab, fault.title, F64(height)) }
  picture = tab.bounding_box(role(:img, "Test 1, as it was printed"))
  tab.type("Wrong gear", "2")
  expect tab.bounding_box(css(".specimen")) == picture

  for target in [css(".advice"), "Print the cottage", css(".tape td", text: "1F")] {
    expect shows_with_picture(tab, target, F64(height))
  }

  expect not tab.overflows_horizontally(css("html"))
}

test "while a path is drawn, only a narrow window shows the latest test too, until a new printer" {
  tab = narrow_manor(390, 800)
  for button in ["Arch", "Print test for 8", "Draw another"] { tab.click(button) }
  latest = role(:img, "Test 2, as it was printed")
  for width in [1280, 390] {
    tab.resize(width, 800)
    wait(100ms)
    expect tab.is_visible(latest) == (width == 390) and tab.is_visible(css("#bed"))
  }

  tab.click("New printer")
  tab.click("Start again")
  expect tab.count(css(".specimen")) == 0 and tab.is_visible(css("#bed"))
}
