import json
import test_tabs { BrowserTab, css, open_blank_tab }
import ../rules/faults { Faults }
import ../rules/jobs { Job }
import ../rules/visit { Visit }

// Opens a job whose printer has these faults, in a browser that skips animations.
pub fn open_job(job: Job, faults: Faults) -> BrowserTab {
  tab = open_blank_tab()
  tab.set_reduced_motion(true)
  saved = json.fill(`{"visits": [[?, ?]]}`, job, Visit(job, faults))
  tab.store(:local, "crooked-house", saved)
  tab.visit("/?job={job.name}")
  tab
}

// Draws on the bed with the arrow keys, which are given as in "right right up".
pub fn draw(tab: BrowserTab, keys: Str) {
  for key in keys.split(' ') { tab.press_in(css("#bed"), key) }
}
