import ./page/picture { Picture }
import ./pictures/site
import ./pictures/sketch { Dot }
import ./rules/cottage
import ./rules/faults { Faults }

view Page() {
  live built =
    cottage.build(cottage.design_for(:manor), Faults { slack_across: 3, slip_across: 2 }, Faults {})

  <main class="flow">
    <h1>"The Crooked House Printer"</h1>
    <Picture
      sketch={site.draw(:manor, @built, Dot(760.0, 520.0))}
      role="img"
      aria-label="A crooked cottage"
      style.width="100%"
    />
  </main>
}
