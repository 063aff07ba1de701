// What the window's layout asks of the views. site/layout.css lists the layouts, decides which one
// applies, and says what each of these flags means.
import browser
import ../pictures/sketch { Dot }

const small = Dot(400.0, 320.0)
const large = Dot(760.0, 460.0)

pub data Layout { is_narrow: Bool, has_buttons_beside_bed: Bool, bed: Dot, specimen: Dot }

fn Layout.of_window() -> Layout {
  has_buttons_beside_bed = is_flagged("--buttons-beside-bed")
  Layout {
    is_narrow: is_flagged("--narrow"),
    has_buttons_beside_bed,
    bed: if has_buttons_beside_bed or is_flagged("--small-bed") { small } else { large },
    specimen: if is_flagged("--small-specimen") { small } else { large },
  }
}

fn is_flagged(name: Str) -> Bool {
  window.get_computed_style(document.document_element).get_property_value(name) == "yes"
}

pub var current = Layout.of_window()

task follow_window {
  loop {
    await Window.wait_for(["resize"])

    // Measuring makes a phone finish laying out its new size before the views change. Without it,
    // turning the phone leaves the page scrolled to another place.
    _ = Window.size()
    @current = Layout.of_window()
  }
}
