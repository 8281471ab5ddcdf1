// Long work that's done off the page's thread, so that the page still answers meanwhile.
import worker

// If the worker's script can't be loaded, as when the connection has dropped since the page opened,
// the work is done here instead. That holds up the page, but still gives the answer.
pub fn run<R: Owned + Copy>(work: pure fn() -> R uses nothing) -> R {
  found = await worker.run(work)
  found else work()
}
