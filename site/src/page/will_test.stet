// The line under or beside the bed, which says what the path on it will test.
import ./words
import ../rules/evidence { Survey }
import ../rules/jobs { Job }
import ../rules/outlook
import ../rules/route { Route }

// It's given no Visit, so it can't go by the real faults, the dials or the concrete that's left.
pub view WillTest(job: Job, surveys: List<Survey>, route: Route?) {
  live printers = evidence.fitting_printers(job, surveys)
  live walls = route?.walls() else []

  <p class="will-test" role="status" data-longest={words.will_test(job.suspect_list())}>
    <span>
      if not @walls.is_empty() { {words.will_test(outlook.will_test(@printers, @walls))} }
    </span>
  </p>
}
