// A held key never pays for anything. It goes on repeating when the focus moves, and the browser
// would let it work whichever control it landed on. The rule has two halves: `ignore_stray_repeats`
// for the browser's own controls, and `may_pay` for the bed, whose keys are handled in
// drawing.stet.
import browser

var pressed_on: Element? = none

// For as long as the caller lasts, a repeat works a button or a dial only if the key was pressed
// there. It listens on the window, so that it covers dialogs too.
pub fn ignore_stray_repeats() { window.on_keydown(event => hear(event), capture: true) }

fn hear(event: KeyboardEvent) {
  target = event.target_element else return
  if not event.repeat { @pressed_on = target }

  // A held Tab, or an arrow among the tabs, is meant to go on moving the focus.
  if @pressed_on == target or event.key == "Tab" { return }
  if target.matches("input, button:not([role=tab])") { event.prevent_default() }
}

// A handler of ours hears every repeat, even one that's ignored above. So it asks this before it
// spends anything.
pub fn may_pay(event: KeyEvent) -> Bool { not event.repeat }
