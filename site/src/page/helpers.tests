import json
import test_tabs { BrowserTab, css, open_blank_tab }
import ../rules/faults { Faults }
import ../rules/jobs { Job }
import ../rules/visit { Visit }

// Opens a job whose printer has these faults, in a browser that skips animations.
pub fn open_job(job: Job, faults: Faults) -> BrowserTab {
  tab = open_blank_tab()
  tab.set_reduced_motion(true)
  saved = json.fill(`{"visits": [[?, ?]]}`, job, Visit(job, faults))
  tab.store(:local, "crooked-house", saved)
  tab.visit("/?job={job.name}")
  tab
}

// Draws on the bed with the arrow keys, which are given as in "right right up".
pub fn draw(tab: BrowserTab, keys: Str) {
  for key in keys.split(' ') { tab.press_in(css("#bed"), key) }
}

// Draws walls with the arrow keys, and prints them.
pub fn print_path(tab: BrowserTab, walls: [(Text, Int)]) {
  tab.click("New test")
  for (key, squares) in walls {
    for _ in 0..squares { draw(tab, key) }
  }

  draw(tab, "enter")
}

// What the tape measure found on each wall, with the newest test first.
pub fn readings(tab: BrowserTab) -> List<Text> { tab.texts(css(".tape tbody td:nth-child(3)")) }
