// Estimates the host's time, to say whether a loop is worth running in batches or planning again.
// A wrong estimate only costs time. They were all measured on one machine, an AMD EPYC.
import ./instruction { Operation }
import ./progression { Stream }
import ./route { Route }
import ./rows { group_size }

// An amount of the host's time. The unit is that of one simple instruction, run singly.
internal type Work = Int where it >= 0

// A short stretch takes about this long in batches.
const stretch_work = 48

// Before a stretch is batched, each of its loads and stores is set up, and each hazard is checked.
const transfer_work = 6
const hazard_work = 2

// The work of running one pass singly.
internal fn work_of_pass(route: Route) -> Size {
  route.hops.sum(hop => Int(work_of(hop.instruction.operation)))
}

// With fewer passes than this, getting a stretch ready would take longer than running it singly.
internal fn fewest_passes(pass_work: Size, transfer_count: Size, hazard_count: Size) -> Int {
  setup_work = transfer_work * transfer_count + hazard_work * hazard_count
  max(setup_work.ceil_div(max(pass_work, 1)), group_size).round_up(group_size)
}

// A batch's stores compete for a few lines of the host's cache if their stride is a multiple of a
// large power of two. This is the work that a batch loses to that, in each pass.
internal inline fn crowding_work(stream: Stream) -> u8 {
  stride = stream.addresses.stride
  if not stream.is_store or stride == 0 or stride % 1024 != 0 { return 0 }
  if stride % 4096 == 0 { 6 } else if stride % 2048 == 0 { 2 } else { 1 }
}

// The most that a batch can lose that way, and still gain. A loop with no hazards keeps its stores
// together, so they crowd each other less, and it can be shared among threads.
internal fn most_crowding(pass_work: Size, hazard_count: Size) -> Int {
  if hazard_count == 0 { 2 * pass_work } else { pass_work }
}

// The work that's saved by running a stretch of that many instructions in batches.
internal inline fn work_saved_by(instructions: Int) -> Work {
  max(instructions, stretch_work) - stretch_work
}

// About how much work it takes to plan a loop, as measured by bench/. It grows with the square of a
// pass's steps. Its jumps and counters need none.
internal fn planning_work(routes: [Route]) -> Size {
  claim if routes.first() is some(best) { result >= 70 * best.hops.size }

  best = routes.first() else return 0
  steps = best.hops.count(
    hop => hop.instruction.operation is not :jump(_, _) | :compare_words | :add_constant(_)
  )

  1500 + 70 * best.hops.size + 4 * steps * steps
}

table work_of(operation: Operation) -> u8 {
  :multiply(_) or :multiply_saturating(_) or :dot_product(_, _) or :dot_product_saturating(_, _) => 5
  :multiply_scaled(_, _) or :multiply_scaled_saturating(_, _) => 7
  :narrow_saturating(_) or :narrow_rounding(_, _) or :narrow_rounding_saturating(_, _) => 5
  :shift_left_saturating(_, _) or :sum_differences(_, _) or :multiply_widening(_, _) or :shuffle(_) => 3
  :add_saturating(_) or :subtract_saturating(_) or :minimum(_) or :maximum(_) or :compare_less(_) => 2
  :shift_right(_, _) or :shift_right_rounding(_, _) or :sum_lanes(_) => 2
  :widen(_, _) or :narrow(_) or :interleave(_, _) => 2
  else => 1
}
