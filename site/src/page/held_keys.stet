// A key that's held goes on repeating when the focus moves, and the browser would let it work
// whichever control it landed on.
import browser

var pressed_on: Element? = none

// For as long as the caller lasts, a repeat works a button or a dial only if the key was pressed
// there. It listens on the window, so that it covers dialogs too.
pub fn ignore_stray_repeats() { window.on_keydown(event => hear(event), capture: true) }

fn hear(event: KeyboardEvent) {
  target = event.target_element else return
  if not event.repeat { @pressed_on = target }

  // A held Tab, or an arrow among the tabs, is meant to go on moving the focus.
  if @pressed_on == target or event.key == "Tab" { return }
  if target.matches("input, button:not([role=tab])") { event.prevent_default() }
}
