// The bed on which a test is drawn, by pointer or by keys.
import icons { Icon }
import extra/undo
import widgets/shortcuts { Command }
import ./held_keys
import ./picture { Picture }
import ./words
import ../pictures/bed { Frame }
import ../pictures/sketch { Dot }
import ../rules/route { Peg, Route }
import ../rules/sites { Site }
import ../rules/walls { Heading }

pub type Key = draw(Heading) | undo | clear | print

pub const commands: List<Command<Key>> = [
  Command { id: Key.draw(:east), label: "Draw east", keys: "right" },
  Command { id: Key.draw(:north), label: "Draw north", keys: "up" },
  Command { id: Key.draw(:west), label: "Draw west", keys: "left" },
  Command { id: Key.draw(:south), label: "Draw south", keys: "down" },
  Command { id: Key.undo, label: "Undo", keys: "backspace" },
  Command { id: Key.clear, label: "Clear", keys: "delete" },
  Command { id: Key.print, label: "Print the test", keys: "enter" },
]

// Where a route starts if it's drawn with the keys, unless there's a stake.
const home = Peg { x: 3, y: 2 }

// A drag that's under way, and the draft as it was when that began.
data Stroke { pointer: Int, before: Route? }

// A route that has been led toward `target`, and the obstacle that stopped it, if one did.
data Move { route: Route, target: Peg, obstacle: Peg? }

// `children` are more buttons for the toolbar.
pub view Drawing(
  edit draft: Route?,
  edit history: undo.History<Route?>,
  size: Dot,
  site: Site?,
  concrete: Int,
  on.print,
  children: view(),
) {
  var stroke: Stroke? = none
  var hovered: Peg? = none
  var latest: Move? = none
  var listener = shortcuts.Listener()

  live frame = Frame.whole_bed(size)
  live preview = if @stroke is none {
    @hovered.map(peg => pressed(site, @draft, peg).route)
  } else {
    none
  }

  // A built-in shape may have replaced the route that was stopped.
  live obstacle = if @latest?.route == @draft { @latest?.obstacle } else { none }

  fn peg_under(event: PointerEvent) -> Peg {
    @frame.nearest_peg(Dot(event.x, event.y) * (size.x / event.width))
  }

  fn lead_to(peg: Peg) {
    move = pressed(site, @draft, peg)
    (@draft, @latest) = (move.route, move)
  }

  fn begin_stroke(event: PointerEvent) {
    if event.button != 0 or @stroke is not none { return }
    @stroke = Stroke { pointer: event.id, before: @draft }
    lead_to(peg_under(event))
  }

  fn follow(event: PointerEvent) {
    peg = peg_under(event)
    if @stroke is none and not event.touch { @hovered = peg }
    if @stroke?.pointer != event.id { return }

    // A second try at the same peg might go round the obstacle, just because a finger shook.
    if @obstacle is none or @latest?.target != peg { lead_to(peg) }
  }

  fn end_stroke(event: PointerEvent, is_kept: Bool) {
    if @stroke?.pointer != event.id { return }
    before = (@stroke.take() else return).before
    @hovered = none
    if not is_kept { @draft = before } else if before != @draft { @history.record(before) }
  }

  fn press(event: KeyEvent) {
    key = @listener.press(event, commands) else return
    if key != :print or held_keys.may_pay(event) { run(key) }
  }

  fn run(key: Key) {
    if @stroke is not none { return }
    (@hovered, @latest) = (none, none)
    var route = @draft
    match key {
      :draw(heading) => {
        move = stepped(site, route, heading)
        @history.change(edit route, it => it = move.route)
        @latest = move
      }
      :undo => @history.undo(edit route)
      :clear => @history.change(edit route, it => it = none)
      :print => return on.print()
    }

    @draft = route
  }

  <Picture
    id="bed"
    class="bed drawable"
    sketch={bed.draft(@frame, @draft, @preview, concrete, site: site, obstacle: @obstacle)}
    role="application"
    tabindex="0"
    aria-label="Test bed. Draw with the pointer or the arrow keys."
    on.pointerdown={begin_stroke(event)}
    on.pointermove={follow(event)}
    on.pointerup={end_stroke(event, true)}
    on.pointercancel={end_stroke(event, false)}
    on.pointerleave={@hovered = none}
    on.keydown={press(event)}
  />
  if site is some(ground) {
    thing = @obstacle.map(peg => ground.obstacles[peg])
    <p class="site-note">
      <strong role="status">
        if thing is some(it) { "Something is in the way: a {it.name}." }
      </strong>
      if thing is none {
        <span class="muted">"Every test starts at the flagged stake."</span>
      }
    </p>
  }
  <div class="toolbar">
    <button class="ghost" disabled={not @history.can_undo()} on.click={run(:undo)}>
      <Icon name={icons.undo_2}/>"Undo"
    </button>
    <button class="ghost" disabled={@draft is none} on.click={run(:clear)}>
      <Icon name={icons.eraser}/>"Clear"
    </button>
    <p class="route muted" role="status">{describe(@draft)}</p>
    children()
  </div>
}

// A press on a peg leads the route there. If there isn't one yet, it starts at the stake, or on an
// empty bed at that peg.
fn pressed(site: Site?, take draft: Route?, target: Peg) -> Move {
  var route = draft else Route(site?.stake else target)
  obstacle = route.reach(target, site?.obstacles.keys() else [])
  Move { route, target, obstacle }
}

fn stepped(site: Site?, take draft: Route?, heading: Heading) -> Move {
  route = draft else Route(site?.stake else home)
  target = route.end().moved(heading)
  pressed(site, route, target)
}

fn describe(draft: Route?) -> Text {
  route = draft else return "Nothing drawn"
  if route.length() == 0 { "Now pick the next peg" } else { words.path(route) }
}
