// Plans a loop again during a run, from the real registers. The builder had to guess them, and they
// may say how often an inner loop goes round. Only a loop that the run keeps going round is looked
// at, so none of this depends on the rest of the program.
import ./payoff { Work, planning_work }
import ./plan { Plan }
import ./program { Program }
import ./progression { Passes, max_passes }
import ./route { Route }
import ./rows { group_size }
import ./stretch

// What one run has learned of its loops. The plans are listed by where they start, and the watches
// by the jump that closes their loop. Planning is paid for out of the run's own work, which is its
// count of instructions, less the work that batches have saved.
internal type Replanner {
  plans: Map<Size, Plan> = Map(),
  watches: Map<Size, Watch> = Map(),
  passes_to_sample: Size = passes_to_next_sample(0),
  work_saved: Work = 0,
  internal readonly work_spent: Work = 0,
}
  claim every start, plan in @plans { plan.start == start }

// A loop is next looked at when it has no samples left to wait for, and the run can pay the price
// of planning it. The first wait is about 500 passes, and each look doubles it. The choices are
// those of the last route that was tried.
data Watch { choices: List<Bool>, wait: Passes = 4, samples_left: Passes = 4, price: Size = 0 }

internal inline fn Replanner.new() -> Replanner { Replanner {} }

internal spec fn Replanner.is_paid_for_by(self, instructions_run: Int) -> Bool {
  @work_spent <= instructions_run - @work_saved
}

// Notes that a stretch of that many instructions has been run in batches.
internal inline fn Replanner.note_stretch(edit self, instructions: Int) {
  proved require 0 <= instructions <= Int.max_value() - @work_saved

  @work_saved += payoff.work_saved_by(instructions)
}

// Notes that a pass has been run singly, and has just taken the jump at its loop's bottom.
internal inline fn Replanner.note_single_pass(
  edit self,
  program: Program,
  bottom: Size,
  registers: [u64; 16],
  instructions_run: Int,
) {
  proved require @is_paid_for_by(instructions_run)
  claim @is_paid_for_by(instructions_run)
  claim every Replanner.plan(then, _) returned _ { then.work_spent <= instructions_run }

  if @passes_to_sample > 1 {
    @passes_to_sample -= 1
  } else {
    @passes_to_sample = passes_to_next_sample(instructions_run)
    @sample(program, bottom, registers, instructions_run - @work_saved)
  }
}

// Looking at every pass that's run singly would take too long, so about one in 128 is sampled. The
// gaps vary, or else every sample could land on the same one of several loops that take turns.
inline fn passes_to_next_sample(instructions_run: Int) -> Size {
  64 + Int((u64.wrap(instructions_run) *% 0x9e37_79b9_7f4a_7c15) >> 57)
}

// The plan to try at an instruction. A built one that fits is never hidden by a newer one.
internal inline fn Replanner.plan_at(
  self,
  program: Program,
  position: Size,
  registers: [u64; 16],
) -> read Plan? {
  proved require position < program.instructions.size

  first = program.instructions[position]
  if not @plans.is_empty() and @plans.get(position) is some(newer) {
    built = program.plan_at(first) else return newer
    if not fits(built, registers) { return newer }
  }

  program.plan_at(first)
}

fn fits(plan: Plan, registers: [u64; 16]) -> Bool {
  stretch.forecast(plan, registers) is some(forecast) and forecast.whole >= group_size
}

// Counts a sample of the loop that ends at the bottom, and plans that loop if it's time to.
fn Replanner.sample(
  edit self,
  program: Program,
  bottom: Size,
  registers: [u64; 16],
  work_done: Work,
) {
  require @work_spent <= work_done
  claim old @work_spent <= @work_spent <= work_done and @work_saved == old @work_saved
  claim every Replanner.plan(then, _) returned _ { then.work_spent <= work_done }
  claim before Replanner.plan(_, routes) {
    every route in routes { route.is_loop_of(program.instructions) }
  }

  edit watch =
    @watches.get_or_insert_by(bottom, () => Watch { choices: program.choices.get(bottom) else [] })
  if watch.samples_left > 0 { watch.samples_left -= 1 }
  credit = work_done - @work_spent
  if watch.samples_left > 0 or watch.price > credit { return }

  // Planning a route that has been tried would only give the same result.
  routes = route.routes_at(program.instructions, bottom, registers)
  choices = route.choices_of(routes)
  watch.price = if choices == watch.choices { 0 } else { planning_work(routes) }
  if watch.price > credit { return }

  (watch.samples_left, watch.wait) = (watch.wait, min(2 * watch.wait, max_passes))
  if watch.price == 0 { return }

  watch.choices = choices
  @plan(routes)
}

fn Replanner.plan(edit self, routes: [Route]) {
  require planning_work(routes) <= Int.max_value() - @work_spent
  claim @work_spent == old @work_spent + planning_work(routes)

  @work_spent += planning_work(routes)
  if Plan.best_of(routes) is some(plan) { @plans[plan.start] = plan }
}
