// Finds the registers in which a loop keeps a running total, such as a sum or a maximum. A total's
// terms can be taken in any order, so each word of a row can keep its own, to be merged at the end.
part proofs/total

import ./dot
import ./instruction { Operation, Register }
import ./meaning { has_to_clamp, result_of }
import ./products { Products }
import ./trace { Trace }
import ./wide

// An operation that combines two parts of a total.
internal type Merge = Operation where merge_of(it, true) == it

// The nodes hold the total at each point in a pass.
internal data Total { register: Register, merge: Merge, nodes: List<Size> }

// A word that adds nothing to a total that started as the first one.
internal inline fn neutral_word(merge: Merge, first: u64) -> u64 {
  if merge is :minimum(_) | :maximum(_) | :and_bits { first } else { 0 }
}

// Returns none if a pass needs anything from the one before it, other than a counter or a total.
internal fn totals_of(trace: Trace) -> List<Total>? {
  var totals = List<Total>()
  for position, node in trace.nodes {
    if node.kind is :carried(register) and trace.is_needed(position) {
      totals.push(try follow(trace, register, position))
    }
  }

  totals
}

// Nothing but the total's next step may see it, since a part of it isn't what the program would
// see.
fn follow(trace: Trace, register: Register, start: Size) -> Total? {
  var nodes: List<Size> = [start], latest = start, merge: Merge? = none
  for position, node in trace.nodes {
    if not node.inputs.any(input => nodes.has(input)) { continue }
    if node.inputs.filter(input => nodes.has(input)) != [latest] { return none }

    :compute(operation) = node.kind else return none
    needed = try Merge.of(
      if node.inputs.get(2) == latest {
        try merge_of_c(operation)
      } else {
        try merge_of(operation, total_is_a: node.inputs.first() == latest)
      }
    )
    if (merge else needed) != needed { return none }

    (latest, merge) = (position, needed)
    nodes.push(position)
  }

  holders = trace.values.count(value => value is :node(position) and nodes.has(position))
  if holders != 1 or trace.values[Int(register)] != :node(latest) { return none }
  Total { register, merge: try merge, nodes }
}

// A signed sum that saturates depends on its order. An unsigned one clamps, in any order, exactly
// when the whole sum is too large. Signs make no difference to a sum that wraps, so it may mix
// them.
fn merge_of(operation: Operation, total_is_a: Bool) -> Operation? {
  match operation {
    :add(format) => :add(format.unsigned())
    :add_words | :minimum(_) | :maximum(_) | :and_bits | :or_bits | :xor_bits => operation
    :add_saturating(format) if not format.is_signed => operation
    :subtract(format) if total_is_a => :add(format.unsigned())
    :subtract_words if total_is_a => :add_words
    else => none
  }
}

// The same, for a total that's in the operation's third register. No operation could merge the
// parts of a 64-bit sum that saturates.
fn merge_of_c(operation: Operation) -> Operation? {
  match operation {
    :sum_differences(_, _) => :add_words
    :dot_product(format, _) => if wide.doubled(format) is some(lanes) {
      :add(lanes.unsigned())
    } else {
      :add_words
    }
    :dot_product_saturating(format, _) if not format.is_signed =>
      :add_saturating(try wide.doubled(format))
    else => none
  }
}

// The laws below say that a total may be kept in parts. Each is about both the word, and whether a
// lane was clamped on the way to it.
internal spec data Running { word: u64, was_clamped: Bool = false }

spec fn joined(operation: Operation, a: Running, b: Running) -> Running {
  Running {
    word: result_of(operation, a.word, b.word, 0),
    was_clamped: a.was_clamped or b.was_clamped or has_to_clamp(operation, a.word, b.word, 0),
  }
}

// Parts can be merged in any order.
pub proof fn merges_commute(merge: Merge, a: Running, b: Running) {
  claim joined(merge, a, b) == joined(merge, b, a)
}

pub proof fn merges_associate(merge: Merge, a: Running, b: Running, c: Running) {
  claim joined(merge, joined(merge, a, b), c) == joined(merge, a, joined(merge, b, c))

  if merge is :add(format) | :add_saturating(format) | :minimum(format) | :maximum(format) {
    format.lanes_decide(
      joined(merge, joined(merge, a, b), c).word,
      joined(merge, a, joined(merge, b, c)).word,
    )
  }
}

// A part that has had no terms yet adds nothing.
pub proof fn neutral_adds_nothing(merge: Merge, first: u64) {
  spec (start, neutral) = (Running { word: first }, Running { word: neutral_word(merge, first) })
  claim joined(merge, start, neutral) == start
  claim joined(merge, neutral, neutral) == neutral
}

// Giving a term to one part is as good as giving it to the whole.
pub proof fn any_part_can_take_a_term(
  operation: Operation,
  total_is_a: Bool,
  merge: Merge,
  part: Running,
  rest: Running,
  term: Running,
) {
  require merge_of(operation, total_is_a) == merge

  spec whole = joined(merge, rest, part)
  claim if total_is_a {
    joined(operation, whole, term) == joined(merge, rest, joined(operation, part, term))
  } else {
    joined(operation, term, whole) == joined(merge, rest, joined(operation, term, part))
  }

  if operation == merge {
    merges_associate(merge, rest, part, term)
    merges_commute(merge, term, whole)
    merges_commute(merge, term, part)
  } else if operation is :subtract(format) {
    format.lanes_decide(
      joined(operation, whole, term).word,
      joined(merge, rest, joined(operation, part, term)).word,
    )
  }
}

// So is giving it a term that an instruction works out from two other words.
pub proof fn any_part_can_take_a_sum(
  operation: Operation,
  merge: Merge,
  part: Running,
  rest: Running,
  a: u64,
  b: u64,
) {
  require merge_of_c(operation) == merge
  claim joined(merge, rest, part).after(operation, a, b)
    == joined(merge, rest, part.after(operation, a, b))

  // Each of these operations merges its total with a term.
  term = Running { word: 0 }.after(operation, a, b)
  term_is_merged(operation, merge, joined(merge, rest, part), a, b)

  // The part gets the same term as the whole did.
  term_is_merged(operation, merge, part, a, b)
  merges_associate(merge, rest, part, term)
}

// What the operation makes of a total that's in its third register.
spec fn Running.after(self, operation: Operation, a: u64, b: u64) -> Running {
  Running {
    word: result_of(operation, a, b, @word),
    was_clamped: @was_clamped or has_to_clamp(operation, a, b, @word),
  }
}

// What merging count words gives, from the first to the last.
internal spec fn in_order(merge: Merge, words: [u64], start: Int, count: Int) -> Running {
  last = Running { word: words.get(start + count - 1) else 0 }
  if count <= 1 {
    last
  } else {
    joined(merge, in_order(merge, words, start, count - 1), last)
  }
}

internal spec fn Running.flagged(self, was_clamped: Bool) -> Running {
  Running { word: @word, was_clamped: @was_clamped or was_clamped }
}
