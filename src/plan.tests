import random
import ./loops

// A step that failed its check would only make its loop slow, which no other test would notice.
test "every step that's planned passes its check" (seed: u64) {
  var rng = random.new(seed)
  sample = loops.any_loop(edit rng)
  route.each_loop(sample.code, sample.registers, routes => {
    for route in routes {
      trace = Trace.of(route) else continue
      totals = total.totals_of(trace) else continue
      expect (Plan.of(route) is none) == (Layout.of(trace, totals) is none)
    }
  })
}
