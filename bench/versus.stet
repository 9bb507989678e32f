// Times loops that sum across lanes or round, each against the same job written by hand with the
// other instructions. The hand-written ones are as short as they can be, so they may overflow. To
// time just some of them, pass words from their names, as in `dot_product i16x4`.
import eightlanes { Builder, Core, Format, Half, Narrowing, Overflow, Program, Register }
import random
import ../demo/routines { cursor, end }
import ./timing

// It's small enough to stay in the cache, and on one thread.
const input_size = 32_768
const count = 5

const total = Register.r2
const loaded = Register.r3
const other = Register.r4
const fixed = Register.r5
const halves = Register.r6
const low = Register.r7
const high = Register.r8

type Job =
  | dot_product
  | sum_differences
  | sum_lanes
  | shift_right_rounding
  | multiply_scaled
  | narrow_rounding

// Where a and b come from. A fixed word has the same number in every lane.
table Operands | a: Register | b: Register {
  both_loaded  | loaded      | other
  fixed_second | loaded      | fixed
  fixed_first  | fixed       | loaded
}

data Case { job: Job, format: Format, overflow: Overflow, operands: Operands }

fn main() {
  Console.print("Each time is a share of the hand-written loop's: in batches, and with no plan.")
  for case in cases() {
    name = "{case.job.name} {case.format.name} {case.overflow.name} {case.operands.name}"
    if not Env.args().all(word => name.words().any(part => word == part)) { continue }

    shares = [true, false].map(can_plan => {
      new = loop_of(can_plan, (edit code) => write_new(edit code, case))
      by_hand = loop_of(can_plan, (edit code) => write_by_hand(edit code, case))
      var core = core_for(case.format)
      timing.time_share(by_hand, new, edit core, runs: 20).to_fixed(2)
    })

    Console.print("{name.pad_end(46)}{shares.join("  ")}")
  }
}

fn cases() -> List<Case> {
  var all = List<Case>()
  for job in Job.all {
    is_product = job is :dot_product | :multiply_scaled
    overflows = Overflow.all.filter(it => it == :wrap or is_product or job == :narrow_rounding)
    for overflow in overflows {
      for operands in Operands.all.filter(it => it == :both_loaded or is_product) {
        for format in Format.all { all.push(Case { job, format, overflow, operands }) }
      }
    }
  }

  all
}

// A loop that clears the saturation flag has no plan.
fn loop_of(can_plan: Bool, write_body: fn(edit Builder)) -> Program {
  var code = Builder.new()
  code.label("again")
  if not can_plan { code.clear_saturation() }
  code.load(loaded, cursor)
  code.load(other, cursor, input_size)
  write_body(edit code)
  code.add_constant(cursor, cursor, 8)
  code.compare_words(cursor, end)
  code.jump_if(:less, "again")
  code.build()
}

fn write_new(edit code: Builder, case: Case) {
  Case { job, format, overflow, operands } = case
  (a, b) = (operands.a, operands.b)
  match job {
    :dot_product => code.dot_product(format, total, total, a, b, overflow)
    :sum_differences => code.sum_differences(format, total, total, a, b)
    :sum_lanes => code.sum_lanes(format, low, a)
    :shift_right_rounding => code.shift_right_rounding(format, low, a, count)
    :multiply_scaled => code.multiply_scaled(format, low, a, b, count, overflow)
    :narrow_rounding => code.narrow_rounding(back_to(format), low, a, b, count, overflow)
  }
}

fn write_by_hand(edit code: Builder, case: Case) {
  Case { job, format, overflow, operands } = case
  (a, b) = (operands.a, operands.b)
  match job {
    :dot_product => for half in Half.all {
      code.multiply_widening(format, low, a, b, half)
      add_wide(edit code, format, total, total, low, overflow)
    }
    :sum_differences => {
      code.maximum(format, low, a, b)
      code.minimum(format, high, a, b)
      code.subtract(format, low, low, high)
      sum_lanes(edit code, Format.all.first_where(it => it.bits == format.bits) else format, low)
      code.add_words(total, total, low)
    }
    :sum_lanes => sum_lanes(edit code, format, a)
    :shift_right_rounding => {
      code.add(format, low, a, halves)
      code.shift_right(format, low, low, count)
    }
    :multiply_scaled => {
      code.multiply_widening(format, low, a, b, :low)
      code.multiply_widening(format, high, a, b, :high)
      narrow_rounding(edit code, format, low, high, overflow)
    }
    :narrow_rounding => narrow_rounding(edit code, format, a, b, overflow)
  }
}

fn sum_lanes(edit code: Builder, format: Format, a: Register) {
  for lanes in Format.all.filter(
    it => it.is_signed == format.is_signed and it.bits >= format.bits
  ) {
    source = if lanes == format { a } else { low }
    code.widen(lanes, high, source, :high)
    code.widen(lanes, low, source, :low)
    add_wide(edit code, lanes, low, low, high, :wrap)
  }
}

fn narrow_rounding(
  edit code: Builder,
  format: Format,
  a: Register,
  b: Register,
  overflow: Overflow,
) {
  for (target, source) in [(low, a), (high, b)] {
    add_wide(edit code, format, target, source, halves, :wrap)
    match doubled(format) {
      some(wide) => code.shift_right(wide, target, target, count)
      none if format.is_signed => code.shift_word_right_signed(target, target, count)
      none => code.shift_word_right(target, target, count)
    }
  }

  code.narrow(back_to(format), low, low, high, overflow)
}

// No other instruction saturates a 64-bit sum. Clearing the flag stands for the test that it needs.
fn add_wide(
  edit code: Builder,
  format: Format,
  target: Register,
  a: Register,
  b: Register,
  overflow: Overflow,
) {
  if doubled(format) is some(wide) { return code.add(wide, target, a, b, overflow) }

  code.add_words(target, a, b)
  if overflow == :saturate { code.clear_saturation() }
}

table doubled(format: Format) -> Format? {
  :u8x8            => :u16x4
  :i8x8            => :i16x4
  :u16x4           => :u32x2
  :i16x4           => :i32x2
  :u32x2 or :i32x2 => none
}

table back_to(format: Format) -> Narrowing {
  :u8x8  => :u16_to_u8
  :i8x8  => :i16_to_i8
  :u16x4 => :u32_to_u16
  :i16x4 => :i32_to_i16
  :u32x2 => :u64_to_u32
  :i32x2 => :i64_to_i32
}

fn core_for(format: Format) -> Core {
  var rng = random.new(1)
  var core = routines.core_for(rng.bytes(2 * input_size), input_size)
  core.set(fixed, format.pack(List.filled(format.count, 77)))
  core
}
