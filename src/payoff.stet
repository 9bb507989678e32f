// Estimates whether a stretch of a loop is worth running in batches. A wrong estimate only costs
// time. The unit of work is the host's time for one simple instruction, run singly.
import ./instruction { Operation }
import ./route { Route }
import ./rows { group_size }

// Before a stretch is batched, each of its loads and stores is set up, and each hazard is checked.
const transfer_work = 6
const hazard_work = 2

// The work of running one pass singly.
internal fn pass_work(route: Route) -> Size {
  route.hops.sum(hop => Int(work_of(hop.instruction.operation)))
}

// With fewer passes than this, getting a stretch ready would take longer than running it singly.
internal fn fewest_passes(route: Route, transfer_count: Size, hazard_count: Size) -> Int {
  setup_work = transfer_work * transfer_count + hazard_work * hazard_count
  max(setup_work.ceil_div(max(pass_work(route), 1)), group_size).round_up(group_size)
}

table work_of(operation: Operation) -> u8 {
  :multiply(_) or :multiply_saturating(_) or :dot_product(_, _) or :dot_product_saturating(_, _) => 5
  :multiply_scaled(_, _) or :multiply_scaled_saturating(_, _) => 7
  :narrow_saturating(_) or :narrow_rounding(_, _) or :narrow_rounding_saturating(_, _) => 5
  :shift_left_saturating(_, _) or :sum_differences(_, _) or :multiply_widening(_, _) or :shuffle(_) => 3
  :add_saturating(_) or :subtract_saturating(_) or :minimum(_) or :maximum(_) or :compare_less(_) => 2
  :shift_right(_, _) or :shift_right_rounding(_, _) or :sum_lanes(_) => 2
  :widen(_, _) or :narrow(_) or :interleave(_, _) => 2
  else => 1
}
