// The layouts of a job's screen, and the windows that get each.
import ../pictures/sketch { Dot }

pub type DialsPlace = beside_bench | below_picture | beside_picture

// Where the "Will test" line, Undo and "Print test" are.
pub type ButtonsPlace = below_bed | beside_bed

pub table Layout | dials: DialsPlace | buttons: ButtonsPlace | has_small_specimen: Bool {
  wide           | :beside_bench     | :below_bed            | false
  wide_and_short | :beside_bench     | :beside_bed           | false
  upright        | :below_picture    | :below_bed            | false
  cramped        | :below_picture    | :below_bed            | true
  squarish       | :below_picture    | :beside_bed           | true
  sideways       | :beside_picture   | :beside_bed           | true
}

// A rem is 16 pixels, unless the player has chosen another size of text.
fn Layout.of_window() -> Layout {
  if not Window.matches_media("(max-width: 60rem)") {
    return if Window.matches_media("(max-height: 35rem)") { :wide_and_short } else { :wide }
  }

  if Window.matches_media("(orientation: portrait)") { return :upright }

  // There's no room for the bed and its buttons side by side.
  if not Window.matches_media("(min-width: 35rem)") { return :cramped }

  // Beside the dials, the picture has to have room to be half as wide as the window, or half as
  // tall.
  has_room = Window.matches_media("(min-width: 42rem), (min-aspect-ratio: 8/5)")
  if has_room { :sideways } else { :squarish }
}

pub var current = Layout.of_window()

// Under 600 pixels wide, any layout has small pictures.
var is_phone = Window.size().0 < 600

task follow_window {
  loop {
    await Window.wait_for(["resize"])
    (@current, @is_phone) = (Layout.of_window(), Window.size().0 < 600)
  }
}

// The dials can't be beside the bench, so the printed test goes with them.
pub live is_narrow = @current.dials != :beside_bench

// A picture is stretched to fit its place, so one that's drawn small has larger labels.
const small = Dot(400.0, 320.0)
const large = Dot(760.0, 460.0)

pub live bed_size = if @is_phone or @current.buttons == :beside_bed { small } else { large }
pub live specimen_size = if @is_phone or @current.has_small_specimen { small } else { large }
