// Which of the bench's tabs is open, and which test is in the picture.

pub type Tab = test(Size) | draft

// Each method is told `count`, how many tests there are now, since a new printer can take away the
// ones that were chosen. `picked` is the test that's pictured while the draft is open, if the
// player has switched it from the latest.
pub type Selection { chosen: Tab, picked: Size? = none }

pub fn Selection.new(count: Size) -> Selection {
  Selection { chosen: if count == 0 { :draft } else { :test(count - 1) } }
}

pub fn Selection.tab(self, count: Size) -> Tab {
  if @chosen is :test(index) and index >= count { :draft } else { @chosen }
}

pub fn Selection.pictured(self, count: Size) -> Size? {
  // If there are any tests, one of them is pictured.
  claim if count == 0 { result is none } else { result is some(index) and index < count }

  if @tab(count) is :test(index) { return index }
  if count == 0 { return none }
  latest = count - 1
  min(@picked else latest, latest)
}

// Coming from a test's tab to the draft, the picture starts at the latest test.
pub fn Selection.open(edit self, tab: Tab, count: Size) {
  if tab == :draft and @tab(count) != :draft { @picked = none }
  @chosen = tab
}

// If a test's tab is open, that changes with the picture. The draft stays open.
pub fn Selection.switch_picture(edit self, index: Size, count: Size) {
  claim if index < count { @pictured(count) == index }
  claim if old @tab(count) == :draft { @tab(count) == :draft }

  if @tab(count) == :draft { @picked = index } else { @chosen = :test(index) }
}

test "the picture follows a test's tab, and starts at the latest when the draft is opened" {
  var selection = Selection(3)
  selection.switch_picture(0, 3)
  expect selection.tab(3) == :test(0) and selection.pictured(3) == 0
  selection.open(:draft, 3)
  expect selection.pictured(3) == 2
  selection.switch_picture(1, 3)
  selection.open(:draft, 3)
  expect selection.tab(3) == :draft and selection.pictured(3) == 1
}

expect Selection(3).tab(0) == :draft and Selection(3).pictured(0) is none
