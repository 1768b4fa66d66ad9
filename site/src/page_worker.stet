// Does work in a worker, but doesn't wait long for the worker's script to download.
import worker

const longest_wait = 5s

// How the latest download went. A stall lasts until the page is reloaded.
type Download = fine | failed | stalled

var download = Download.fine
var is_busy = false

// Returns none if there's no worker, and then the caller has to do without.
pub fn run<R: Owned + Copy>(work: pure fn() -> R uses nothing) -> R? {
  // Callers take turns, since a second worker would need a download of its own.
  while @is_busy { await until not @is_busy }
  @is_busy = true
  on_exit(() => @is_busy = false)

  // Dropping work halfway ends its worker, so any call may need a download. After a failure that's
  // still tried, in case the network is back, but it isn't waited for.
  if @download != :stalled { wake_worker() }
  await until not wake_worker.running or @download != :fine
  if @download != :fine { return none }
  await worker.run(() => work())
}

// The worker is given nothing to do, so that the limit is on its download and not on a long search.
// This is an action so that the time keeps running if the work that it's for is dropped.
action wake_worker() {
  skip if running

  @download = await race(
    () => if await worker.run(() => true) is none { Download.failed } else { Download.fine },
    () => {
      await sleep(longest_wait)
      Download.stalled
    },
  )
}
