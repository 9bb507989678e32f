// Ways for the tests to run a program, and to compare all that it leaves with a slower run's.
import ./builder { Builder }
import ./core { Core }
import ./instruction { Instruction, Register }
import ./loops { Sample }
import ./model { Ending, Line, Model, program_of }
import ./plan { PartSize }
import ./program { Program }

// Runs the lines on the core and on a model of it, and compares all that they leave. If there's a
// part size, a loop is split into parts that short.
pub fn expect_same_as_model(
  edit core: Core,
  lines: [Line],
  max_cycles: Size,
  part_size: PartSize? = none,
) -> Ending {
  var model = Model.of(core), program = program_of(lines)
  if part_size is some(size) { program = with_parts_of(size, program) }
  ending = ending_of(edit core, program, max_cycles)
  expect ending == model.run(lines, max_cycles)
  expect core.flags == model.flags and core.memory == model.memory
  for register, word in model.registers { expect core.get(register) == word }
  ending
}

// Runs the program on the core, and without its plans on a copy, and compares all that they leave.
pub fn expect_same_as_unplanned(edit core: Core, program: Program, max_cycles: Size?) -> Ending {
  var slow = copy core
  ending = ending_of(edit core, program, max_cycles)
  expect ending == ending_of(edit slow, without_plans(program), max_cycles)
  expect core.flags == slow.flags and core.memory == slow.memory
  for register in Register.all { expect core.get(register) == slow.get(register) }
  ending
}

pub fn ending_of(edit core: Core, program: Program, max_cycles: Size?) -> Ending {
  (Ending.finished(core.run(program, max_cycles))) catch fault { :faulted(fault) }
}

// It's run an instruction at a time, as there's nowhere that a plan may start.
fn without_plans(program: Program) -> Program {
  Program {
    instructions: program.instructions.map(given => Instruction { ..given, may_start_plan: false }),
  }
}

// Even a short loop can then be split into parts, as if for threads.
pub fn with_parts_of(size: PartSize, take program: Program) -> Program {
  for edit plan in program.plans { plan.shortest_part = size }
  program
}

pub fn core_of(sample: Sample) -> Core {
  var core = Core.new(sample.memory)
  for register in Register.all { core.set(register, sample.registers[Int(register)]) }
  core
}

// Runs a loop that loads each word into r2, with its passes split into parts of some size.
pub fn run_over(words: [u64], part_size: PartSize, write_body: fn(edit Builder)) -> Core {
  var code = Builder.new(), core = Core.new()
  for word in words { core.memory.put_le64(word) }
  code.set(:r1, u64(core.memory.size))
  loops.for_each_word(edit code, write_body)
  _ = core.run(with_parts_of(part_size, code.build()))
  core
}
