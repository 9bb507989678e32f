// Follows one pass of a loop without knowing the registers, and records what it would compute.
import ./formula { Formula }
import ./instruction { Condition, Operation, Register }
import ./memory { Access }
import ./progression { Orders, Passes, Progression, Stream }
import ./route { Hop, Route }

// A word that changes by the same stride in each pass. Its formulas are in terms of the registers
// before the first.
internal data Series { start: Formula, stride: Formula }

internal inline fn Series.progression(self, registers: [u64; 16]) -> Progression? {
  Progression.of(@start.value(registers), @stride.value(registers))
}

internal inline fn Series.at(self, registers: [u64; 16], pass: Size) -> u64 {
  @start.value(registers) +% @stride.value(registers) *% u64(pass)
}

// A pass keeps to its route only if the two words are in an allowed order.
internal data Test { left: Series, right: Series, allowed: Orders }

// Whether they are in each of the first count passes.
internal spec fn Test.is_passed(self, registers: [u64; 16], count: Passes) -> Bool {
  @left.progression(registers) is some(left)
    and @right.progression(registers) is some(right)
    and every pass in 0..count { @allowed.has(left.at(pass), right.at(pass)) }
}

// A load or a store.
internal data Transfer { address: Series, access: Access, is_store: Bool }

internal inline fn Transfer.stream(self, registers: [u64; 16]) -> Stream? {
  Stream { addresses: try @address.progression(registers), access: @access, is_store: @is_store }
}

internal const max_transfers = 128

internal type TransferNumber = u8 where it < max_transfers

internal type NodeKind =
  | compute(Operation)
  | load(TransferNumber)
  | store(TransferNumber)
  | store_gapless(TransferNumber)  // That store and the next, done together. See are_gapless.
  | nothing
  | ramp  // Its first input, plus the pass's number times its second.
  | given(Formula)
  | carried(Register)  // What the pass before left in the register.

// Its inputs are the positions of earlier nodes. A fixed node has the same word in every pass.
internal data Node { kind: NodeKind, inputs: List<Size> = [], is_fixed: Bool = false }

internal type Value = series(Series) | node(Size)

// There's a value for each register, and the last test is that of the route's last jump.
internal data Trace {
  nodes: List<Node> = [],
  transfers: List<Transfer> = [],
  tests: List<Test> = [],
  values: [Value; 16] = [:node(0); 16],
  compared: (Value, Value)? = none,
} where transfers.size <= max_transfers

// Returns none if an address or a jump depends on data, or the pass clears the saturation flag.
internal fn Trace.of(route: Route) -> Trace? {
  // The first look only serves to find the strides, so it can take them all to be zero.
  first_look = try follow(route, [Formula.of_word(0); 16])
  follow(route, strides_of(first_look))
}

// Returns the position of the last node that reads this one, or its own if none does. A word that's
// left in a register is needed after them all.
internal fn Trace.last_use(self, position: Size) -> Size {
  if @values.has(:node(position)) { return @nodes.size }
  @nodes.find_last_where(node => node.inputs.has(position)) else position
}

internal fn Trace.is_needed(self, position: Size) -> Bool { @last_use(position) > position }

// A register has a stride if a pass adds to it only what no pass changes.
fn strides_of(trace: Trace) -> [Formula?; 16] {
  var changes: [Formula?; 16] = [none; 16], unchanged: [Formula?; 16] = [none; 16]
  for register in Register.all {
    :series(last) = trace.values[Int(register)] else continue
    change = last.start.minus(Formula.of_register(register))
    if change.is_zero() { unchanged[Int(register)] = change }
    changes[Int(register)] = change
  }

  for edit change in changes {
    if change?.stride(unchanged) is none { change = none }
  }

  changes
}

fn follow(route: Route, strides: [Formula?; 16]) -> Trace? {
  var trace = Trace {}
  for register in Register.all {
    value: Value = if strides[Int(register)] is some(stride) {
      :series(Series { start: Formula.of_register(register), stride })
    } else {
      :node(trace.add(Node { kind: :carried(register) }))
    }

    trace.values[Int(register)] = value
  }

  for i, hop in route.hops {
    trace.follow(hop, strides, is_last: i == route.hops.size - 1) catch _ { return none }
  }

  trace
}

type Untraceable {}

fn Trace.follow(edit self, hop: Hop, strides: [Formula?; 16], is_last: Bool) {
  operation = hop.instruction.operation
  (a, b) = (copy @values[Int(hop.instruction.a)], copy @values[Int(hop.instruction.b)])
  value: Value = match operation {
    :clear_saturation => fail Untraceable {}
    :compare_words => {
      @compared = (a, b)
      return
    }
    :jump(condition, _) => {
      if condition != :always or is_last {
        @tests.push(@test_of(condition, hop.jumps) else fail Untraceable {})
      }

      return
    }
    :load(access, offset) => @load(offset_by(a, offset), access)
    :store(access, offset) => {
      @store(Transfer { address: offset_by(a, offset), access, is_store: true }, b)
      return
    }

    // A pair is planned as two transfers. A batch can't fault, so it can't stop between them.
    :load_pair(second, offset) => {
      @values[Int(hop.instruction.target)] = @load(offset_by(a, offset), :bytes8)
      @values[Int(second)] = @load(offset_by(a, offset +% 8), :bytes8)
      return
    }
    :store_pair(second, offset) => {
      for (at, source) in [(offset, b), (offset +% 8, @values[Int(second)])] {
        @store(Transfer { address: offset_by(a, at), access: :bytes8, is_store: true }, source)
      }

      return
    }
    :set(word) => constant(word)
    :xor_bits | :subtract_words | :subtract(_) if a == b => constant(0)
    :and_bits | :or_bits if a == b => a
    else => {
      var inputs: List<Value> = if instruction.reads_b(operation) { [a, b] } else { [a] }
      if instruction.c_of(operation) is some(c) { inputs.push(@values[Int(c)]) }
      series_of(operation, inputs, strides) else @compute(operation, inputs)
    }
  }

  @values[Int(hop.instruction.target)] = value
}

fn constant(word: u64) -> Value {
  :series(Series { start: Formula.of_word(word), stride: Formula.of_word(0) })
}

fn offset_by(base: Value, offset: Int) -> Series {
  :series(series) = base else fail Untraceable {}
  Series { ..series, start: series.start.plus(Formula.of_word(u64.wrap(offset))) }
}

fn series_of(operation: Operation, inputs: [Value], strides: [Formula?; 16]) -> Value? {
  :series(a) = (try inputs.first()) else return none
  :series(b) = (try inputs.last()) else return none
  start = try Formula.of_operation(operation, a.start, b.start)
  :series(Series { stride: try start.stride(strides), start })
}

fn Trace.test_of(self, condition: Condition, jumps: Bool) -> Test? {
  (:series(left), :series(right)) = (try @compared) else return none
  orders = try route.orders_of(condition)
  Test { left, right, allowed: if jumps { orders } else { orders.others() } }
}

fn Trace.load(edit self, address: Series, access: Access) -> Value {
  number = @add_transfer(Transfer { address, access, is_store: false })
  :node(@add(Node { kind: :load(number), is_fixed: address.stride.is_zero() }))
}

fn Trace.store(edit self, transfer: Transfer, value: Value) {
  source = @node_of(value)
  fills_gaps = @transfers.last() is some(previous) and are_gapless(previous, transfer)
  number = @add_transfer(transfer)
  var node = Node { kind: :store(number), inputs: [source] }
  if fills_gaps
      and number > 0
      and edit @nodes.first_where(other => other.kind == :store(number - 1)) is some(first) {
    node = Node { kind: :store_gapless(number - 1), inputs: first.inputs + [source] }
    first = Node { kind: :nothing }
  }

  @nodes.push(node)
}

// Whether two stores write words by turns, with no gaps from pass to pass. They needn't come from a
// store_pair, and those of a store_pair only do so if its address goes up by 16.
internal fn are_gapless(first: Transfer, second: Transfer) -> Bool {
  [first, second].all(
    transfer => transfer.access == :bytes8 and transfer.address.stride == Formula.of_word(16)
  ) and second.address.start == first.address.start.plus(Formula.of_word(8))
}

fn Trace.add_transfer(edit self, take transfer: Transfer) -> TransferNumber {
  number = TransferNumber.of(@transfers.size) else fail Untraceable {}
  @transfers.push(transfer)
  number
}

fn Trace.compute(edit self, operation: Operation, values: [Value]) -> Value {
  var inputs = List<Size>()
  for value in values { inputs.push(@node_of(value)) }

  // A fixed factor is cheaper if it comes second.
  if is_product(operation) and inputs is [a, _, ..] and @is_fixed(a) { inputs.swap(0, 1) }
  is_fixed = inputs.all(input => @is_fixed(input))
  :node(@add(Node { kind: :compute(operation), inputs, is_fixed }))
}

fn is_product(operation: Operation) -> Bool {
  match operation {
    :multiply(_) | :multiply_widening(_, _) => true
    :multiply_scaled(_, _) | :multiply_scaled_saturating(_, _) => true
    :dot_product(_, _) | :dot_product_saturating(_, _) => true
    else => false
  }
}

fn Trace.is_fixed(self, position: Size) -> Bool { @nodes.get(position)?.is_fixed == true }

fn Trace.node_of(edit self, value: Value) -> Size {
  match value {
    :node(position) => position
    :series(series) => {
      start = @add(Node { kind: :given(series.start), is_fixed: true })
      if series.stride.is_zero() { return start }

      stride = @add(Node { kind: :given(series.stride), is_fixed: true })
      @add(Node { kind: :ramp, inputs: [start, stride] })
    }
  }
}

// Returns the node's position. One that the pass already has isn't added again.
fn Trace.add(edit self, take node: Node) -> Size {
  if @nodes.find(node) is some(position) { return position }

  @nodes.push(node)
  @nodes.size - 1
}
