// The saved game. Every change is saved at once, so a reload can't take back a charge.
import storage
import ../rules/jobs { Job }
import ../rules/progress { Progress }

live saved = storage.slot("crooked-house", Progress())

pub live so_far = @saved.value

pub fn start_over(job: Job) {
  seed = Random.below(1_000_000_000)
  @saved.change(it => it.start(job, seed))
}
