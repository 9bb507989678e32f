// Turns the trace of a loop's pass into steps on rows.
//
// A pass is one time round a loop. Its route is the way that it's expected to go at each jump, and
// its trace is what it would compute on that route. Each step of a plan does one operation for all
// the passes of a batch. A stretch is as many passes as can be run in batches at one go, and a long
// one is split into parts for threads.
//
// The claims on batches are about a plan's own steps, addresses and tests. That those are the
// loop's is left to stretch.tests, and so is that each batch does every step in order, what each
// thread starts from, and what's left in the registers and the comparison flags.
part proofs/plan

import ./batch { Action, Step }
import ./formula { Formula }
import ./instruction { Operation, Register, is_pair, total_cycles }
import ./pause { Level }
import ./payoff
import ./progression { Passes, Stream, never_clash, none_clash }
import ./route { Route, max_hops }
import ./rows { Operands, Place, Row, RowStart, Width, group_size }
import ./total { Merge, Total }
import ./trace { Series, Test, Trace, Transfer, TransferNumber, max_transfers }

// A word that's the same in every pass, and is worked out from the registers.
internal data Given { place: Place, formula: Formula }

// These say what a pass leaves in a register.
internal data Counter { register: Register, series: Series }
internal data Output { register: Register, row: Row }
internal data TotalRow { register: Register, merge: Merge, place: RowStart }

// Two transfers that may touch the same bytes, depending on the registers.
internal data Hazard { earlier: TransferNumber, later: TransferNumber }

internal data PassCost { instructions: Int, cycles: Int }
  where 1 <= instructions <= cycles <= 255 * max_hops

spec fn PassCost.is_that_of(self, operations: [Operation]) -> Bool {
  @instructions == operations.size and @cycles == total_cycles(operations)
}

// It's only worth giving a thread a part of a loop that has about this many instructions. A pair
// counts as two, since it takes a batch as long.
const part_instructions = 1 << 17

internal type PartSize = Passes where it >= group_size

// The setup steps work out the fixed values, once. The others are run for each batch of up to width
// passes. A pass that fails the last test is still a whole one, and leaves by the exit.
internal type Plan {
  internal readonly start: Size,
  internal readonly exit: Size,
  internal readonly route: ProofOnly<Route>,
  internal readonly cost: PassCost,
  internal level: Level,
  internal tests: List<Test>,
  internal last_test: Test,
  internal readonly transfers: List<Transfer>,
  internal readonly hazards: List<Hazard>,
  internal readonly width: Width,
  internal most_crowding: Int,
  internal shortest_stretch: PartSize,
  internal shortest_part: PartSize,
  internal givens: List<Given> = [],
  internal readonly setup: List<Step> = [],
  internal readonly steps: List<Step> = [],
  internal counters: List<Counter> = [],
  internal outputs: List<Output> = [],
  internal totals: List<TotalRow> = [],
} where width >= 2 * group_size and transfers.size <= max_transfers
  claim @cost.is_that_of(@route.operations())
  claim @route.hops.first()?.position == @start and @route.exit == @exit
  claim @width % group_size == 0
  claim has_every_hazard(@hazards, @transfers, @width, @transfers.size)
  claim every step in @setup { step.suits(group_size) and step.is_among(@transfers) }
  claim every step in @steps { step.suits(@width) and step.is_among(@transfers) }

// Plans the first of a loop's routes that can be planned.
internal fn Plan.best_of(routes: [Route]) -> Plan? {
  claim if result is some(plan) {
    any route in routes { plan.route == route }
  }

  for route in routes {
    if Plan.of(route) is some(plan) { return plan }
  }

  none
}

// Returns none if the passes can't be run side by side.
internal fn Plan.of(route: Route) -> Plan? {
  claim if result is some(plan) { plan.route == route }

  trace = try Trace.of(route)
  totals = try total.totals_of(trace)
  layout = try RowLayout.of(trace, totals)
  var tests = trace.tests
  last_test = try tests.pop()
  cost = try cost_of(route)
  pair_count = route.hops.count(hop => is_pair(hop.instruction.operation))
  hazards = try hazards_of(trace.transfers, layout.width)
  pass_work = payoff.work_of_pass(route)
  fewest = payoff.fewest_passes(pass_work, trace.transfers.size, hazards.size)
  var plan = Plan {
    start: try route.hops.first()?.position,
    exit: route.exit,
    route: proof_only(route),
    cost,
    level: pause.level_of(route),
    tests,
    last_test,
    transfers: trace.transfers,
    hazards,
    width: layout.width,
    most_crowding: payoff.most_crowding(pass_work, hazards.size),
    shortest_stretch: try PartSize.of(fewest),
    shortest_part: max(part_instructions / (cost.instructions + pair_count), group_size),
  }

  for position, node in trace.nodes {
    on = try layout.operands(position, node.inputs)
    action: Action = match node.kind {
      :compute(operation) => :compute(operation)
      :load(number) => :load(number)
      :store(number) => :store(number)
      :store_gapless(number) => :store_gapless(number)
      :ramp => :ramp
      :given(formula) => {
        plan.givens.push(Given { place: on.target, formula })
        continue
      }
      :carried(_) | :nothing => continue
    }

    // The steps aren't proved, so they're checked. A loop that failed would just be run slowly.
    step = Step { action, on }
    if not step.suits(if node.is_fixed { group_size } else { plan.width }) { return none }
    if not step.is_among(plan.transfers) { return none }
    if node.is_fixed { plan.setup.push(step) } else { plan.steps.push(step) }
  }

  for register in Register.all {
    match trace.values[Int(register)] {
      :series(series) => {
        change = series.start.minus(Formula.of_register(register))
        if change.is_zero() { continue }

        // A register that steps by itself is updated last, as the others are worked out from it.
        at = if change == series.stride { plan.counters.size } else { 0 }
        plan.counters.insert(at, Counter { register, series })
      }
      :node(position) => {
        row = try layout.rows.get(position)
        if totals.first_where(kept => kept.register == register) is some(kept) {
          plan.totals.push(TotalRow {
            register,
            merge: kept.merge,
            place: try RowStart.of(row.place),
          })
        } else {
          plan.outputs.push(Output { register, row })
        }
      }
    }
  }

  plan
}

// Whether the registers give the plan's loads and stores these streams.
internal spec fn Plan.gives(self, streams: [Stream], registers: [u64; 16]) -> Bool {
  streams.size == @transfers.size
    and every number, transfer in @transfers { transfer.stream(registers) == streams[number] }
}

// Whether a byte has only changed if one of the plan's stores reaches it, in that many passes from
// those registers.
internal spec fn Plan.spares_the_rest(
  self,
  registers: [u64; 16],
  passes: Int,
  was: [u8],
  now: [u8],
) -> Bool {
  now.size == was.size and every at in 0..now.size {
    is_missed = every transfer in @transfers {
      transfer.stream(registers) is some(stream)
        and (not stream.is_store or stream.misses(0, passes, at))
    }

    if is_missed { now[at] == was[at] }
  }
}

internal spec fn Plan.can_use(self, streams: [Stream]) -> Bool {
  (every step in @setup { step.has_streams(streams) })
    and every step in @steps { step.has_streams(streams) }
}

fn cost_of(route: Route) -> PassCost? {
  claim if result is some(cost) { cost.is_that_of(route.operations()) }

  var cycles = 0
  for hop in route.hops { cycles = try cycles.checked_add(hop.instruction.cycles) }
  instructions = route.hops.size
  if 1 <= instructions <= cycles <= 255 * max_hops {
    PassCost { instructions, cycles }
  } else {
    none
  }
}

fn hazards_of(transfers: [Transfer], width: Width) -> List<Hazard>? {
  claim if result is some(found) { has_every_hazard(found, transfers, width, transfers.size) }

  var hazards = List<Hazard>()
  for j, later in transfers {
    for i, earlier in transfers[..j] {
      invariant has_every_hazard(hazards, transfers, width, j)
      invariant every k in 0..i {
        is_listed(hazards, k, j) or can_always_overtake(transfers[k], later, width)
      }

      if can_always_overtake(earlier, later, width) { continue }
      hazards.push(Hazard { earlier: try TransferNumber.of(i), later: try TransferNumber.of(j) })
    }
  }

  hazards
}

// If two transfers keep a constant stride and distance, any registers give the same answer.
fn can_always_overtake(earlier: Transfer, later: Transfer, width: Width) -> Bool {
  if not earlier.is_store and not later.is_store { return true }

  (a, b) = (earlier.address, later.address)
  a.stride.as_word() is some(stride)
    and b.stride.as_word() == stride
    and a.start.minus(b.start).as_word() is not none
    and earlier.stream([0; 16]) is some(first)
    and later.stream([0; 16]) is some(second)
    and progression.can_overtake(first, second, width, width)
}

// Whether every two of the first count transfers are either listed, or safe for any registers.
spec fn has_every_hazard(
  hazards: [Hazard],
  transfers: [Transfer],
  width: Width,
  count: Int,
) -> Bool {
  every j in 0..min(count, transfers.size) {
    every i in 0..j {
      is_listed(hazards, i, j) or can_always_overtake(transfers[i], transfers[j], width)
    }
  }
}

spec fn is_listed(hazards: [Hazard], earlier: Int, later: Int) -> Bool {
  any hazard in hazards { hazard.earlier == earlier and hazard.later == later }
}

// There's a row for each node.
data RowLayout { rows: List<Row>, width: Width }
  where width >= 2 * group_size and width % group_size == 0

// The fixed values come first. The space that's left is cut into slots, as wide as they can be.
fn RowLayout.of(trace: Trace, totals: [Total]) -> RowLayout? {
  fixed_size = group_size * trace.nodes.count(node => node.is_fixed)
  (slots, slot_count) = slots_of(trace, totals)
  fitting = (rows.capacity - fixed_size) / max(slot_count, 1) / group_size * group_size
  width = min(fitting, rows.max_width)
  if width < 2 * group_size { return none }

  var placed = List<Row>(), next_fixed: Place = 0
  for slot in slots {
    if slot is some(number) {
      placed.push(Row.varying(try Place.of(fixed_size + width * Int(try Place.of(number)))))
    } else {
      placed.push(Row { place: next_fixed })
      next_fixed = try Place.of(Int(next_fixed) + group_size)
    }
  }

  RowLayout { rows: placed, width }
}

fn RowLayout.operands(self, position: Size, inputs: [Size]) -> Operands? {
  var sources = [Row {}; 3]
  for i, edit row in sources {
    if inputs.get(i) is some(input) { row = try @rows.get(input) }
  }

  Operands { target: try @rows.get(position)?.place, a: sources[0], b: sources[1], c: sources[2] }
}

// Gives a slot to each node that isn't fixed. Each total keeps one to itself. Any other slot is
// used again once its value has been read for the last time.
fn slots_of(trace: Trace, totals: [Total]) -> (List<Size?>, Size) {
  var slots = List<Size?>(), busy_until = List<Size>.filled(totals.size, trace.nodes.size)
  for position, node in trace.nodes {
    if node.is_fixed {
      slots.push(none)
    } else if totals.find_where(kept => kept.nodes.has(position)) is some(own) {
      slots.push(own)
    } else if busy_until.find_where(end => end <= position) is some(free) {
      slots.push(free)
      busy_until[free] = trace.last_use(position)
    } else {
      slots.push(busy_until.size)
      busy_until.push(trace.last_use(position))
    }
  }

  (slots, busy_until.size)
}
