// What the page says about the jobs and the faults.
import ../rules/jobs { Job }

pub table story(job: Job) -> Str {
  :shed   => "The walls have come out ribbed, like a knitted jumper. A belt must be loose."
  :lodge  => "No corner is square, and the furniture keeps sliding to one end."
  :barn   => "The longer the wall, the worse it gets. The cows refuse to go in."
  :corner => "The owner blames the wind for the sway. There hasn’t been any wind."
  :mill   => "The miller serviced the printer himself, and had some parts left over."
  :manor  => "Guests have to lie down after looking at it. Nearly everything is broken."
}

// Such as "1 fault among 2 suspects".
pub fn line_up(job: Job) -> Text {
  (faults, suspects) = (job.fault_count.with_noun("fault", "faults"), job.suspect_list().size)
  if job.fault_count == suspects {
    "{faults} to measure"
  } else {
    "{faults} among {suspects} suspects"
  }
}
