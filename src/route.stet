// Finds a program's loops, and guesses which way a pass of each will go at every jump. The guesses
// are tested whenever they're used, so a wrong one only costs time.
import ./formula { Formula }
import ./instruction { Condition, Instruction, Operation, is_pair }
import ./progression { Orders }

// A route goes round its inner loops as often as a pass would. If that makes it longer than this,
// those loops are long enough to be taken on their own. A pair counts as two, so that a loop is
// planned just when it would be with single loads and stores.
internal const max_hops = 512

internal data Hop { position: Size, instruction: Instruction, jumps: Bool }

// One pass of a loop. Its last hop is a jump, which leads to the first hop or else to the exit.
internal data Route { hops: List<Hop>, exit: Size } where hops.size <= max_hops

internal spec fn Route.operations(self) -> [Operation] {
  @hops.map(hop => hop.instruction.operation)
}

// Whether each hop is the program's instruction, and leads to the next. The last leads back to the
// first, and would go to the exit if it went the other way.
internal spec fn Route.is_loop_of(self, instructions: [Instruction]) -> Bool {
  is_path(@hops, instructions, @hops.first()?.position else 0)
    and @hops.last() is some(last)
    and Hop { ..last, jumps: not last.jumps }.next() == @exit
}

spec fn is_path(hops: [Hop], instructions: [Instruction], end: Int) -> Bool {
  every i, hop in hops {
    instructions.get(hop.position) == hop.instruction
      and hop.next() == (hops.get(i + 1)?.position else end)
      and (hop.jumps or hop.instruction.operation is not :jump(:always, _))
  }
}

spec fn Hop.next(self) -> Int {
  if @jumps and @instruction.operation is :jump(_, destination) {
    destination
  } else {
    @position + 1
  }
}

// The orders of the latest compare_words in which a jump is taken, if that's all it depends on.
internal table orders_of(condition: Condition) -> Orders? {
  :always                      => Orders { less: true, equal: true, greater: true }
  :equal                       => Orders { less: false, equal: true, greater: false }
  :not_equal                   => Orders { less: true, equal: false, greater: true }
  :less                        => Orders { less: true, equal: false, greater: false }
  :at_most                     => Orders { less: true, equal: true, greater: false }
  :greater                     => Orders { less: false, equal: false, greater: true }
  :at_least                    => Orders { less: false, equal: true, greater: true }
  :saturated or :not_saturated => none
}

// Visits the bottom and the routes of each loop that a run could reach. The registers are a guess
// at the program's inputs.
internal inline fn each_loop(
  instructions: [Instruction],
  registers: [u64; 16],
  visit: fn(Size, [Route]),
) {
  found = loops_of(instructions, registers)
  last_bottoms = Map.of(found, it => (it.top, it.bottom))
  for Loop { top, bottom, guess } in found {
    routes = routes_at(instructions, bottom, guess, yields_top: last_bottoms.get(top) != bottom)
    if not routes.is_empty() { visit(bottom, routes) }
  }
}

// The guess is of the registers at the bottom.
data Loop { top: Size, bottom: Size, guess: [u64; 16] }

// Lists the loops by their bottoms. A guess follows the shortest way from the start, so that the
// routines which a run can jump over don't mislead it.
fn loops_of(instructions: [Instruction], registers: [u64; 16]) -> List<Loop> {
  var found = List<Loop>(), is_seen = List.filled(instructions.size, false)
  var ways = Deque<(Size, Guess)>()
  ways.push_back((0, Guess { registers }))
  while ways.pop_front() is some((position, before)) {
    decreases ways.size + 2 * is_seen.count(seen => not seen)

    instruction = instructions.get(position) else continue
    if replace(edit is_seen[position], true) { continue }

    var guess = before
    guess.follow(instruction)
    if instruction.operation is :jump(condition, destination) {
      if destination <= position {
        found.push(Loop { top: destination, bottom: position, guess: guess.registers })
      }

      ways.push_back((destination, guess))
      if condition == :always { continue }
    }

    ways.push_back((position + 1, guess))
  }

  found.sorted_by(it => it.bottom)
}

// The routes for the loop that ends at the bottom, best first, if it goes round from those
// registers. A first pass may be unlike the rest, so they're for the second.
internal fn routes_at(
  instructions: [Instruction],
  bottom: Size,
  registers: [u64; 16],
  yields_top: Bool = false,
) -> List<Route> {
  claim every route in result { route.is_loop_of(instructions) }

  some(:jump(_, top)) = instructions.get(bottom)?.operation else return []
  if top > bottom { return [] }

  var guess = Guess { registers }
  first = walk(instructions, top, bottom, edit guess) else return []
  routes_of(walk(instructions, top, bottom, edit guess) else first, top, bottom + 1, yields_top)
}

// Which way the best of a loop's routes goes at each hop, by which to recognize it later.
internal fn choices_of(routes: [Route]) -> List<Bool> {
  routes.first()?.hops.map(hop => hop.jumps) else []
}

// A loop that tests at its top is best cut after that test, since its last pass is then a whole
// one. So is a loop that should leave its top to a later one, which a run may take instead.
fn routes_of(hops: [Hop], top: Size, end: Size, yields_top: Bool) -> List<Route> {
  require hops.size <= max_hops
  claim every instructions: List<Instruction> {
    if Route { hops, exit: end }.is_loop_of(instructions) and keeps_to(hops, top, end) {
      every route in result { route.is_loop_of(instructions) }
    }
  }

  whole = Route { hops, exit: end }
  for i in reverse 0..hops.size {
    hop = hops[i]
    :jump(condition, destination) = hop.instruction.operation else continue
    if condition == :always { continue }
    if hop.position == end - 1 and not yields_top { break }
    if not top <= destination < end {
      var cut = Route { hops, exit: destination }
      cut.hops.rotate_left(i + 1)
      return [cut, whole]
    }
  }

  [whole]
}

// Goes from the top of a loop to the jump at its bottom, without leaving it.
fn walk(instructions: [Instruction], top: Size, bottom: Size, edit guess: Guess) -> List<Hop>? {
  proved require top <= bottom,
    instructions.get(bottom)?.operation is some(:jump(_, to)) and to == top
  claim if result is some(hops) {
    hops.size <= max_hops
      and Route { hops, exit: bottom + 1 }.is_loop_of(instructions)
      and keeps_to(hops, top, bottom + 1)
  }

  var hops = List<Hop>(), position = top, length = 0
  for _ in 0..max_hops {
    invariant top <= position <= bottom and (hops.first()?.position else position) == top
    invariant is_path(hops, instructions, position) and keeps_to(hops, top, bottom + 1)

    instruction = try instructions.get(position)
    length += if is_pair(instruction.operation) { 2 } else { 1 }
    if length > max_hops { return none }

    guess.follow(instruction)
    var next = position + 1, jumps = false
    if instruction.operation is :jump(condition, destination) {
      is_likely = (try orders_of(condition)).has(guess.compared.0, guess.compared.1)
      jumps = position == bottom or (is_likely and top < destination <= bottom)
      if jumps { next = destination } else if condition == :always { return none }
    }

    hops.push(Hop { position, instruction, jumps })
    if position == bottom { return hops }
    position = next
  }

  none
}

// Whether no jump that's taken leaves the loop.
spec fn keeps_to(hops: [Hop], top: Int, end: Int) -> Bool {
  every hop in hops { not hop.jumps or top <= hop.next() < end }
}

// Follows the counters and addresses. Every other instruction is taken to change nothing.
data Guess { registers: [u64; 16], compared: (Int, Int) = (0, 0) }

fn Guess.follow(edit self, instruction: Instruction) {
  (a, b) = (@registers[Int(instruction.a)], @registers[Int(instruction.b)])
  if instruction.operation is :compare_words { @compared = (Int.wrap(a), Int.wrap(b)) }
  sum = Formula.of_operation(instruction.operation, Formula.of_word(a), Formula.of_word(b))
  if sum?.as_word() is some(word) { @registers[Int(instruction.target)] = word }
}
