// Finds the registers in which a loop keeps a running total, such as a sum or a maximum. A total's
// terms can be taken in any order, so each word of a row can keep its own, to be merged at the end.
import ./instruction { Operation, Register }
import ./trace { Trace }

// The nodes hold the total at each point in a pass. The merge combines two parts of it.
internal data Total { register: Register, merge: Operation, nodes: List<Size> }

// A word that adds nothing to a total that started as the first one.
internal inline fn neutral_word(merge: Operation, first: u64) -> u64 {
  if merge is :minimum(_) | :maximum(_) | :and_bits { first } else { 0 }
}

// Returns none if a pass needs anything from the one before it, other than a counter or a total.
internal fn totals_of(trace: Trace) -> List<Total>? {
  var totals = List<Total>()
  for position, node in trace.nodes {
    if node.work is :carried(register) and trace.is_needed(position) {
      totals.push(try follow(trace, register, position))
    }
  }

  totals
}

// Nothing but the total's next step may see it, since a part of it isn't what the program would
// see.
fn follow(trace: Trace, register: Register, start: Size) -> Total? {
  var nodes: List<Size> = [start], latest = start, merge: Operation? = none
  for position, node in trace.nodes {
    if not node.inputs.any(input => nodes.has(input)) { continue }
    if node.inputs.filter(input => nodes.has(input)) != [latest] { return none }

    :compute(operation) = node.work else return none
    needed = try merge_of(operation, total_is_a: node.inputs.first() == latest)
    if (merge else needed) != needed { return none }

    (latest, merge) = (position, needed)
    nodes.push(position)
  }

  holders = trace.values.count(value => value is :node(position) and nodes.has(position))
  if holders != 1 or trace.values[Int(register)] != :node(latest) { return none }
  Total { register, merge: try merge, nodes }
}

// A signed sum that saturates depends on its order. An unsigned one clamps, in any order, exactly
// when the whole sum is too large.
fn merge_of(operation: Operation, total_is_a: Bool) -> Operation? {
  match operation {
    :add(_) | :add_words | :minimum(_) | :maximum(_) | :and_bits | :or_bits | :xor_bits => operation
    :add_saturating(format) if not format.is_signed => operation
    :subtract(format) if total_is_a => :add(format)
    :subtract_words if total_is_a => :add_words
    else => none
  }
}
