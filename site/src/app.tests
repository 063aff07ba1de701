import test_tabs { css, open_tab, role }
import ./page/helpers { save, saved_game }
import ./rules/jobs { Job }

with test_tabs

test "the lane starts with six crooked cottages, and points to the first" {
  tab = open_tab("/")
  expect tab.count(css("[aria-label='Crooked Lane'] [aria-label='A crooked cottage']")) == 6
  expect tab.count(css("[aria-label='Crooked Lane'] [aria-label='0 of 3 stars']")) == 6
  expect tab.is_visible("0 of 6 cottages stand straight")
  expect tab.is_visible("Go to The Potting Shed")
  expect tab.texts(css(".job small"))[..2] == ["1 fault among 2 suspects", "2 faults to measure"]
}

test "the call-outs have their own heading and count, and are open from the start" {
  tab = open_tab("/")
  expect tab.texts(css(".lane h2")) == ["Crooked Lane", "Call-outs"]
  save(tab, saved_game([], best: [(:shed, 1), (:barn, 1), (:orchard, 2)]))
  expect tab.texts(css(".lane header p"))
    == ["2 of 6 cottages stand straight", "1 of 9 cottages stand straight"]
  tab.click(css("h3", text: "1. Pippin Orchard"))
  expect tab.is_visible("36 of 36 left") and tab.is_visible("2 faults among 3 suspects")
}

test "a job opens from the lane, and both its link and Back return there" {
  tab = open_tab("/")
  tab.click("Go to The Potting Shed")
  expect tab.texts(css("h1")) == ["The Potting Shed"] and tab.is_visible("Nothing drawn")
  tab.click("The lane")
  tab.click(css("h3", text: "3. The Long Barn"))
  expect tab.texts(css("h1")) == ["The Long Barn"]
  tab.back()
  expect tab.is_visible("Crooked Lane")
}

test "an address with no such job shows the lane" {
  expect open_tab("/?job=castle").is_visible("Crooked Lane")
}

test "once every job is done, the printer on the first screen runs true" {
  tab = open_tab("/")
  expect tab.is_visible(role(:img, "A giant nozzle prints a swaying cottage"))
  best: List<(Job, Int)> = [
    (:shed, 3), (:lodge, 1), (:barn, 2), (:corner, 2), (:mill, 2), (:manor, 1),
  ]
  save(tab, saved_game([], best: best))
  expect tab.is_visible("6 of 6 cottages stand straight")
  expect tab.is_visible(role(:img, "A giant nozzle prints a straight cottage"))
  expect tab.has_text(css(".pitch"), "Every job’s faults are drawn afresh each time.")
  expect tab.is_visible("Go to Pippin Orchard")
  expect tab.count(css(".job .earned")) == 11
}

test "with a star at every job, the first screen points to none" {
  tab = open_tab("/")
  save(tab, saved_game([], best: Job.all.map(job => (job, 1))))
  expect tab.texts(css(".lane header p"))
    == ["6 of 6 cottages stand straight", "9 of 9 cottages stand straight"]
  expect not tab.has_text(css("body"), "Go to")
}
