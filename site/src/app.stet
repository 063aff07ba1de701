import calls { CallError }
import ./page/lane { Lane }
import ./page/workshop { Workshop }
import ./rules/jobs { Job }

// The job is in the query string, so that Back works and any static host can serve the page.
view Home(job: Job? = none) at "/" {
  if job is some(chosen) { <Workshop job={chosen} key={chosen}/> } else { <Lane/> }
}

view Lost(_: CallError) at else { <Lane/> }
