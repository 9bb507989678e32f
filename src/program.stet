// A finished program, with a plan for each loop whose passes can be run side by side.
import ./instruction { Instruction }
import ./plan { Plan }
import ./route { HopCount }

// A finished program, which can be run any number of times, on any core.
pub type Program {
  internal instructions: List<Instruction>,
  internal plans: List<Plan> = [],
  // A measure of the work that it would take to plan it again.
  internal most_hops: HopCount = 0,
}

// The registers are a guess at the program's inputs, which only affects its speed.
internal fn Program.planned(instructions: [Instruction], registers: [u64; 16]) -> Program {
  claim result.instructions.size == instructions.size
  claim every i, given in instructions { result.instructions[i].does_the_same_as(given) }
  claim every plan in result.plans { plan.route.is_loop_of(instructions) }
  claim every position, first in result.instructions {
    if first.plan is some(number) { result.plans.get(number)?.start == position }
  }

  var marked = instructions.map(instruction => Instruction { ..instruction, plan: none })
  var plans = List<Plan>()
  route.each_loop(instructions, registers, routes => {
    for route in routes {
      plan = Plan.of(route) else continue
      if edit marked.get(plan.start) is some(first) and first.plan is none {
        first.plan = u32.of(plans.size)
        plans.push(plan)
      }

      break
    }
  })

  Program { instructions: marked, plans, most_hops: route.most_hops(instructions) }
}
