// A finished program, with a plan for each loop whose passes can be run side by side.
import ./instruction { Instruction }
import ./plan { Plan }
import ./route

// A finished program, which can be run any number of times, on any core.
pub type Program {
  internal instructions: List<Instruction>,
  internal plans: List<Plan> = [],
  // The choices of the route that was guessed for each loop, listed by the jump that closes it.
  internal choices: Map<Size, List<Bool>> = Map(),
}

// The registers are a guess at the program's inputs, which only affects its speed.
internal fn Program.planned(instructions: [Instruction], registers: [u64; 16]) -> Program {
  claim result.instructions.size == instructions.size
  claim every i, given in instructions { result.instructions[i].does_the_same_as(given) }
  claim every plan in result.plans { plan.route.is_loop_of(instructions) }
  claim every position, first in result.instructions {
    if first.plan is some(number) { result.plans.get(number)?.start == position }
  }

  var marked = instructions.map(instruction => Instruction { ..instruction, plan: none })
  for position, instruction in instructions {
    // A route starts at the top of its loop, or else just after a jump that could leave it.
    :jump(condition, destination) = instruction.operation else continue
    if destination <= position { marked[destination].may_start_plan = true }
    if condition != :always and edit marked.get(position + 1) is some(next) {
      next.may_start_plan = true
    }
  }

  var plans = List<Plan>(), choices = Map<Size, List<Bool>>()
  route.each_loop(instructions, registers, (bottom, routes) => {
    if Plan.best_of(routes) is some(plan) and edit marked.get(plan.start) is some(first) {
      // If another loop has its place, this one is left for a run to plan.
      if first.plan is not none { return }

      first.plan = u32.of(plans.size)
      plans.push(plan)
    }

    choices[bottom] = route.choices_of(routes)
  })

  Program { instructions: marked, plans, choices }
}

internal inline fn Program.plan_at(self, first: Instruction) -> read Plan? {
  @plans.get(try first.plan)
}
