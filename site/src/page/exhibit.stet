// A printed test's picture.
import ./layout
import ./picture { Picture }
import ../pictures/specimen
import ../rules/evidence { Survey }
import ../rules/visit { Visit }

// `poured` is how much of the newest test is down, from 0 to 1.
pub view Exhibit(visit: Visit, surveys: List<Survey>, index: Size, poured: F64, on.pick: Size) {
  live done = if index == surveys.size - 1 { poured } else { 1.0 }

  <div class="exhibit">
    <Picture
      class="bed specimen"
      sketch={specimen.draw(
        layout.current.specimen,
        visit.tests[index].start,
        surveys[index],
        visit.dials,
        @done,
        site: visit.job.site(),
      )}
      role="img"
      aria-label="Test {index + 1}, as it was printed"
    />
    // In a narrow window the picture leaves the tabs behind, so it has a name of its own, which can
    // be switched to another test's.
    if layout.current.is_narrow {
      <select aria-label="Test in the picture" value={index + 1} on.change={on.pick(value - 1)}>
        for number in 1..=surveys.size { <option value={number}>"Test {number}"</option> }
      </select>
    }
  </div>
}
