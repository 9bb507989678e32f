import random
import ./builder { Builder }
import ./loops { Sample }
import ./program { Program }

// A step that failed its check would only make its loop slow, which no other test would notice.
test "every step that's planned passes its check" (seed: u64) {
  var rng = random.new(seed)
  sample = loops.any_loop(edit rng)
  route.each_loop(sample.code, sample.registers, (_, routes) => {
    for route in routes {
      trace = Trace.of(route) else continue
      totals = total.totals_of(trace) else continue
      expect (Plan.of(route) is none) == (RowLayout.of(trace, totals) is none)
    }
  })
}

// So it takes no longer, and is shared among threads as soon.
test "a loop with pairs has the plan that it would with single loads and stores" {
  var rng = random.new(1), plans_with_pairs = 0
  for _ in 0..1000 {
    sample = loops.any_loop(edit rng)
    singles = sample.without_pairs() else continue
    (plans, expected) = (plans_of(sample), plans_of(singles))
    expect plans.size == expected.size
    for i, plan in plans {
      expect plan.transfers == expected[i].transfers and plan.hazards == expected[i].hazards
      expect plan.setup == expected[i].setup and plan.steps == expected[i].steps
      expect plan.width == expected[i].width and plan.shortest_part == expected[i].shortest_part
      plans_with_pairs += Int(plan.cost.instructions < expected[i].cost.instructions)
    }
  }

  expect plans_with_pairs > 50
}

test "a pair counts as two toward the most instructions and transfers that a plan can have" {
  (pair_count, length, is_planned) =
    each((60, max_hops, true), (60, max_hops + 1, false), (64, 200, true), (65, 200, false))
  var code = Builder.new()
  code.label("top")
  for i in 0..pair_count { code.load_pair(:r2, :r3, :r0, i) }
  for _ in 0..length - 2 * pair_count - 3 { code.add(:u8x8, :r2, :r2, :r3) }
  code.add_constant(:r0, :r0, 8)
  code.compare_words(:r0, :r1)
  code.jump_if(:less, "top")

  sample = Sample { code: code.build().instructions, memory: [] }
  singles = sample.without_pairs() else panic("no pair writes its base")
  expect plans_of(sample).size == Int(is_planned) and plans_of(singles).size == Int(is_planned)
}

fn plans_of(sample: Sample) -> List<Plan> { Program.planned(sample.code, sample.registers).plans }
