import test_tabs { open_tab, role }

test "the first screen shows a crooked cottage" with test_tabs {
  expect open_tab("/").is_visible(role(:img, "A crooked cottage"))
}
