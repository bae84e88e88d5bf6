// Searches until it knows, without freezing the page.
import worker
import ./rules/solver { Effort, GaveUp }

// About a twentieth of a second on a desktop, which is enough for most questions.
pub const moment: Effort = :at_most(500_000)

// The worker's script couldn't be fetched, so the question is still open.
pub data NoWorker {}

// An easy question is answered at once. A hard one goes to a worker, which ends if its caller is
// stopped. So a caller that's seen to be running is thinking.
pub fn think<R: Owned + Copy>(question: pure fn(Effort) -> R fails GaveUp uses nothing) -> R {
  question(moment) catch _ {
    answer = await worker.run(() => question(:until_it_knows) catch _ { panic("it gave up") })
    answer else fail NoWorker {}
  }
}
