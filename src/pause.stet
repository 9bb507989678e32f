// Trying a plan takes time, so after a try that was of no use, a run leaves that plan alone for
// some passes. A pause that's too long or too short only costs time.
import ./plan { Plan }
import ./progression { Passes }
import ./route { Route }

// A pause is only needed while its loop runs, so the loops of one level can share one. A loop's
// level is its number of inner loops, so those that nest seldom have the same one.
const level_count = 8

internal type Level = u8 where it < level_count

internal fn level_of(route: Route) -> Level {
  bottoms = route.hops.filter_map(hop => {
    if hop.instruction.operation is :jump(_, top) and top <= hop.position {
      hop.position
    } else {
      none
    }
  })

  u8(max(Set.of(bottoms).size - 1, 0) % level_count)
}

// The plan that starts at this position isn't tried again until only so many cycles are left.
data Pause { start: Size, until: Int }

// One run's pauses.
internal type Pauses { by_level: [Pause?; level_count] = [none; level_count] }

internal inline fn Pauses.new() -> Pauses { Pauses {} }

internal inline fn Pauses.hold_back(self, plan: Plan, cycles_left: Int) -> Bool {
  @by_level[plan.level] is some(pause) and pause.start == plan.start and cycles_left > pause.until
}

internal inline fn Pauses.begin(edit self, plan: Plan, passes: Passes, cycles_left: Int) {
  require cycles_left >= 0

  @by_level[plan.level] = Pause {
    start: plan.start,
    until: cycles_left - passes * plan.cost.cycles,
  }
}

// A pause lasts for this many passes if there's no telling how long its loop will go on.
internal const usual_length = 64

// The length of a pause if the loop has that many passes to go, but they're too few for a stretch,
// or its checks allowed none of them.
internal inline fn length_for(plan: Plan, passes_to_go: Passes) -> Passes {
  // The checks may have taken as long as the shortest stretch would singly.
  min(passes_to_go, max(usual_length, 4 * plan.shortest_stretch))
}
