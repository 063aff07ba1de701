// A slider that a scrolling finger can pass over. The browser's own moves as soon as it's touched,
// before anyone can tell whether that's a tap, a drag or the start of a swipe.
import browser

// A finger is `braking` if it has landed to stop the page, which was still gliding from a swipe.
type Stage = resting | braking | dragging | scrolling

// Where a finger landed, the size that it found there, and the size that it's now on.
data Finger { stage: Stage, x: F64 = 0.0, y: F64 = 0.0, found: Int, asked: Int? = none }

// A finger that has gone this many pixels sideways is dragging. A scroll would have begun by then.
const drag_distance = 16.0

pub view Slider(size: Int, on.turn: Int, ...input) {
  var finger: Finger? = none

  fn ask(asked: Int) {
    if edit @finger is some(finger) { finger.asked = asked }
    if @finger is none or @finger?.stage == :dragging { on.turn(asked) }
  }

  fn press(event: PointerEvent) {
    is_finger = event.touch or event.pen
    @finger = if is_finger {
      Finger { stage: :resting, x: event.x, y: event.y, found: size }
    } else {
      none
    }
  }

  // A touch can't be canceled while the page glides, and has no press while another one scrolls.
  fn land(is_gliding: Bool) {
    if @finger is none { return give_way() }
    if edit @finger is some(finger) and is_gliding { finger.stage = :braking }
  }

  fn follow(event: PointerEvent) {
    held = @finger else return
    is_sideways = (event.x - held.x).abs() > max(drag_distance, (event.y - held.y).abs())
    if is_sideways and held.stage is :resting | :braking {
      @finger = Finger { ..held, stage: :dragging }
      if held.asked is some(asked) { on.turn(asked) }
    }
  }

  fn lift() {
    held = @finger.take() else return
    if held.stage == :resting and held.asked is some(asked) { on.turn(asked) }
  }

  // The browser has taken the finger, to scroll or zoom. It may still move the knob until it lifts.
  fn give_way() {
    if @finger is some(finger) and finger.stage == :dragging { on.turn(finger.found) }
    @finger = Finger { stage: :scrolling, found: size }
  }

  <input
    type="range"
    value={size}
    on.input={ask(value)}
    on.pointerdown={press(event)}
    on.pointermove={follow(event)}
    on.pointerup={lift()}
    on.pointercancel={give_way()}
    on.touchstart={land(browser.event_of(event.handle)?.cancelable == false)}
    on.touchend={@finger = none}
    on.touchcancel={@finger = none}
    ...
  />
}
