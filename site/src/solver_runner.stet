// Runs the solver without freezing the page.
import ./page_worker
import ./solver { Paused, Solver }

// This many take about as long as a frame.
const questions_per_slice = 100

// The work is done in a worker. If that can't be loaded in time, as when the network has gone, it's
// done here instead, a slice at a time.
pub fn run_solver<R: Owned + Copy>(work: pure fn(edit Solver) -> R fails Paused uses nothing) -> R {
  answer = await page_worker.run(() => {
    var solver = Solver()
    work(edit solver) catch Paused {} { panic("a new solver has no limit") }
  })

  if answer is some(found) { return found }
  var solver = Solver()
  loop {
    solver.allow(questions_per_slice)
    return work(edit solver) catch Paused {} {
      await sleep(1ms)
      continue
    }
  }
}
