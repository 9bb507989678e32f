// Plans a loop again during a run, from the real registers. The builder had to guess them, and they
// may say how often an inner loop goes round. Only a loop that the run keeps going round is looked
// at, so none of this depends on the rest of the program.
import ./instruction { Instruction }
import ./payoff { Work, planning_work }
import ./plan { Plan }
import ./program { Program }
import ./progression { Passes, max_passes }
import ./route { Route }
import ./rows { group_size }
import ./stretch

// What one run has learned of its loops. The plans are listed by where they start, and the watches
// by the jump that closes their loop.
internal type Replanner {
  plans: Map<Size, Plan> = Map(),
  watches: Map<Size, Watch> = Map(),
  internal readonly work_spent: Work = 0,
}
  claim every start, plan in @plans { plan.start == start }

// A loop is next looked at when it has no samples left to wait for, and the run can pay the price
// of planning it. Each look doubles the wait. The choices are those of the last route that was
// tried.
data Watch { choices: List<Bool>, wait: Passes = 4, samples_left: Passes = 4, price: Size = 0 }

internal inline fn Replanner.new() -> Replanner { Replanner {} }

// Noting every pass that's run singly would take too long, so about one in 128 is sampled. The gaps
// vary, or else every sample could land on the same one of several loops that take turns.
internal inline fn passes_to_next_sample(instructions_run: Int) -> Size {
  64 + Int((u64.wrap(instructions_run) *% 0x9e37_79b9_7f4a_7c15) >> 57)
}

// The plan to try at an instruction. A built one that fits is never hidden by a newer one.
internal inline fn Replanner.plan_at(
  self,
  program: Program,
  position: Size,
  first: Instruction,
  registers: [u64; 16],
) -> read Plan? {
  if not @plans.is_empty() and @plans.get(position) is some(newer) {
    built = program.plan_at(first) else return newer
    if not fits(built, registers) { return newer }
  }

  program.plan_at(first)
}

fn fits(plan: Plan, registers: [u64; 16]) -> Bool {
  stretch.forecast(plan, registers) is some(forecast) and forecast.whole >= group_size
}

// Notes that the jump at a loop's bottom has just been taken, and plans that loop if it's time to.
internal fn Replanner.sample(
  edit self,
  program: Program,
  bottom: Size,
  registers: [u64; 16],
  work_done: Work,
) {
  require @work_spent <= work_done
  claim old @work_spent <= @work_spent <= work_done
  claim every Replanner.plan(then, _) returned _ { then.work_spent <= work_done }
  claim before Replanner.plan(_, routes) {
    every route in routes { route.is_loop_of(program.instructions) }
  }

  edit watch =
    @watches.get_or_insert_by(bottom, () => Watch { choices: program.choices.get(bottom) else [] })
  if watch.samples_left > 0 { watch.samples_left -= 1 }
  credit = work_done - @work_spent
  if watch.samples_left > 0 or watch.price > credit { return }

  // Planning a route that has been tried would only give the same result.
  routes = route.routes_at(program.instructions, bottom, registers)
  choices = route.choices_of(routes)
  watch.price = if choices == watch.choices { 0 } else { planning_work(routes) }
  if watch.price > credit { return }

  (watch.samples_left, watch.wait) = (watch.wait, min(2 * watch.wait, max_passes))
  if watch.price == 0 { return }

  watch.choices = choices
  @plan(routes)
}

fn Replanner.plan(edit self, routes: [Route]) {
  require planning_work(routes) <= Int.max_value() - @work_spent
  claim @work_spent == old @work_spent + planning_work(routes)

  @work_spent += planning_work(routes)
  if Plan.best_of(routes) is some(plan) { @plans[plan.start] = plan }
}
