import test_tabs { css, open_tab, role }

with test_tabs

test "the lane starts with six crooked cottages, and points to the first" {
  tab = open_tab("/")
  expect tab.count(role(:img, "A crooked cottage")) == 6
  expect tab.count(role(:img, "0 of 3 stars")) == 6
  expect tab.is_visible("0 of 6 cottages stand straight")
  expect tab.is_visible("Go to The Potting Shed")
  expect tab.texts(css(".job small"))[..2] == ["1 fault among 2 suspects", "2 faults to measure"]
}
