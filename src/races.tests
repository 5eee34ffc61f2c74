// What the tests of calls that arrive together share.
import tasks
import server/scenarios { Call }

// Sends the calls at once, and returns their statuses. The test is run again for each order that's
// tried.
pub fn race(calls: [Call]) -> List<Int> {
  simulate(only: [], () => tasks.map_index(calls.size, i => calls[i].send().status()))
}
