// Measures memory for the tests.

import sim
import ./call { Call }

// Returns how many bytes some work allocates, whether or not it frees them. Keep each `expect`
// out of the work, since the test runner allocates for that.
pub fn bytes_allocated<E>(work: fn() fails E) -> Int fails E {
  warm_up()
  sim.bytes_allocated(work)
}

// The test runner allocates when it first makes a choice, such as which processor's code to run.
// This call has a wide window, two bands and a limit, so it meets all of those choices.
fn warm_up() {
  call = Call { scan: [u8(0); 100], width: 1, height: 100, radius: 11, limit: 0 }
  _ = call.retouch() catch problem { panic("a flat scan was refused: {problem}") }
}
