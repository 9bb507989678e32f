// Finds the registers in which a loop keeps a running total, such as a sum or a maximum. A total's
// terms can be taken in any order, so each word of a row can keep its own, to be merged at the end.
import ./instruction { Operation, Register }
import ./meaning { has_to_clamp, result_of }
import ./trace { Trace }

// An operation that combines two parts of a total.
internal type Merge = Operation where merge_of(it, true) == it

// The nodes hold the total at each point in a pass.
internal data Total { register: Register, merge: Merge, nodes: List<Size> }

// A word that adds nothing to a total that started as the first one.
internal inline fn neutral_word(merge: Merge, first: u64) -> u64 {
  if merge is :minimum(_) | :maximum(_) | :and_bits { first } else { 0 }
}

// Returns none if a pass needs anything from the one before it, other than a counter or a total.
internal fn totals_of(trace: Trace) -> List<Total>? {
  var totals = List<Total>()
  for position, node in trace.nodes {
    if node.work is :carried(register) and trace.is_needed(position) {
      totals.push(try follow(trace, register, position))
    }
  }

  totals
}

// Nothing but the total's next step may see it, since a part of it isn't what the program would
// see.
fn follow(trace: Trace, register: Register, start: Size) -> Total? {
  var nodes: List<Size> = [start], latest = start, merge: Merge? = none
  for position, node in trace.nodes {
    if not node.inputs.any(input => nodes.has(input)) { continue }
    if node.inputs.filter(input => nodes.has(input)) != [latest] { return none }

    :compute(operation) = node.work else return none
    needed = try Merge.of(try merge_of(operation, total_is_a: node.inputs.first() == latest))
    if (merge else needed) != needed { return none }

    (latest, merge) = (position, needed)
    nodes.push(position)
  }

  holders = trace.values.count(value => value is :node(position) and nodes.has(position))
  if holders != 1 or trace.values[Int(register)] != :node(latest) { return none }
  Total { register, merge: try merge, nodes }
}

// A signed sum that saturates depends on its order. An unsigned one clamps, in any order, exactly
// when the whole sum is too large.
fn merge_of(operation: Operation, total_is_a: Bool) -> Operation? {
  match operation {
    :add(_) | :add_words | :minimum(_) | :maximum(_) | :and_bits | :or_bits | :xor_bits => operation
    :add_saturating(format) if not format.is_signed => operation
    :subtract(format) if total_is_a => :add(format)
    :subtract_words if total_is_a => :add_words
    else => none
  }
}

// The laws below say that a total may be kept in parts. Each is about both the word, and whether a
// lane was clamped on the way to it.
internal spec data Running { word: u64, was_clamped: Bool = false }

spec fn joined(operation: Operation, a: Running, b: Running) -> Running {
  Running {
    word: result_of(operation, a.word, b.word, 0),
    was_clamped: a.was_clamped or b.was_clamped or has_to_clamp(operation, a.word, b.word),
  }
}

// Parts can be merged in any order.
pub proof fn merges_commute(merge: Merge, a: Running, b: Running) {
  claim joined(merge, a, b) == joined(merge, b, a)
}

pub proof fn merges_associate(merge: Merge, a: Running, b: Running, c: Running) {
  claim joined(merge, joined(merge, a, b), c) == joined(merge, a, joined(merge, b, c))

  if merge is :add(format) | :add_saturating(format) | :minimum(format) | :maximum(format) {
    format.lanes_decide(
      joined(merge, joined(merge, a, b), c).word,
      joined(merge, a, joined(merge, b, c)).word,
    )
  }
}

// A part that has had no terms yet adds nothing.
pub proof fn neutral_adds_nothing(merge: Merge, first: u64) {
  spec (start, neutral) = (Running { word: first }, Running { word: neutral_word(merge, first) })
  claim joined(merge, start, neutral) == start
  claim joined(merge, neutral, neutral) == neutral
}

// Giving a term to one part is as good as giving it to the whole.
pub proof fn any_part_can_take_a_term(
  operation: Operation,
  total_is_a: Bool,
  merge: Merge,
  part: Running,
  rest: Running,
  term: Running,
) {
  require merge_of(operation, total_is_a) == merge

  spec whole = joined(merge, rest, part)
  claim if total_is_a {
    joined(operation, whole, term) == joined(merge, rest, joined(operation, part, term))
  } else {
    joined(operation, term, whole) == joined(merge, rest, joined(operation, term, part))
  }

  if operation == merge {
    merges_associate(merge, rest, part, term)
    merges_commute(merge, term, whole)
    merges_commute(merge, term, part)
  } else if operation is :subtract(format) {
    format.lanes_decide(
      joined(operation, whole, term).word,
      joined(merge, rest, joined(operation, part, term)).word,
    )
  }
}

// What merging count words gives, from the first to the last.
internal spec fn in_order(merge: Merge, words: [u64], start: Int, count: Int) -> Running {
  last = Running { word: words.get(start + count - 1) else 0 }
  if count <= 1 {
    last
  } else {
    joined(merge, in_order(merge, words, start, count - 1), last)
  }
}

internal spec fn Running.flagged(self, was_clamped: Bool) -> Running {
  Running { word: @word, was_clamped: @was_clamped or was_clamped }
}

// Whether each of count words at start has been merged with the one that's distance after it.
spec fn are_merged(
  merge: Merge,
  was: [u64],
  now: [u64],
  start: Int,
  distance: Int,
  count: Int,
) -> Bool {
  0 <= start
    and 0 <= count <= distance
    and start + distance + count <= was.size
    and now.size == was.size
    and every at in start..start + count {
      now[at] == result_of(merge, was[at], was[at + distance], 0)
    }
}

internal spec fn any_clamps(
  merge: Merge,
  words: [u64],
  start: Int,
  distance: Int,
  count: Int,
) -> Bool {
  any at in start..start + count {
    has_to_clamp(merge, words.get(at) else 0, words.get(at + distance) else 0)
  }
}

// Merging the last words into the first leaves the total as it was.
internal proof fn folding_keeps_total(
  merge: Merge,
  was: [u64],
  now: [u64],
  start: Int,
  left: Int,
  moved: Int,
) {
  require moved > 0, are_merged(merge, was, now, start, left, moved)
  require every at in start + moved..start + left { now[at] == was[at] }
  claim in_order(merge, now, start, left).flagged(any_clamps(merge, was, start, left, moved))
    == in_order(merge, was, start, left + moved)

  runs_join(merge, was, start, left, moved)
  pairs_merge(merge, was, now, start, left, moved)
  if left > moved {
    runs_join(merge, was, start, moved, left - moved)
    runs_join(merge, now, start, moved, left - moved)
    same_words_same_total(merge, was, now, start + moved, left - moved)
    last_two_swap(
      merge,
      in_order(merge, was, start, moved),
      in_order(merge, was, start + moved, left - moved),
      in_order(merge, was, start + left, moved),
    )
  }
}

proof fn last_two_swap(merge: Merge, a: Running, b: Running, c: Running) {
  claim joined(merge, joined(merge, a, b), c) == joined(merge, joined(merge, a, c), b)

  merges_associate(merge, a, b, c)
  merges_associate(merge, a, c, b)
  merges_commute(merge, b, c)
}

internal proof fn same_words_same_total(
  merge: Merge,
  was: [u64],
  now: [u64],
  start: Int,
  count: Int,
) {
  require count > 0, every at in start..start + count { now.get(at) == was.get(at) }
  claim in_order(merge, now, start, count) == in_order(merge, was, start, count)

  if count > 1 { same_words_same_total(merge, was, now, start, count - 1) }
}

proof fn runs_join(merge: Merge, words: [u64], start: Int, first: Int, second: Int) {
  require first > 0, second > 0

  spec head = in_order(merge, words, start, first)
  claim in_order(merge, words, start, first + second)
    == joined(merge, head, in_order(merge, words, start + first, second))

  if second > 1 {
    runs_join(merge, words, start, first, second - 1)
    last = Running { word: words.get(start + first + second - 1) else 0 }
    merges_associate(merge, head, in_order(merge, words, start + first, second - 1), last)
  }
}

proof fn pairs_merge(merge: Merge, was: [u64], now: [u64], start: Int, distance: Int, count: Int) {
  require count > 0, are_merged(merge, was, now, start, distance, count)
  claim in_order(merge, now, start, count).flagged(any_clamps(merge, was, start, distance, count))
    == joined(
      merge,
      in_order(merge, was, start, count),
      in_order(merge, was, start + distance, count),
    )

  if count > 1 {
    pairs_merge(merge, was, now, start, distance, count - 1)
    a = in_order(merge, was, start, count - 1)
    b = in_order(merge, was, start + distance, count - 1)
    x = Running { word: was[start + count - 1] }
    y = Running { word: was[start + distance + count - 1] }
    prove any_clamps(merge, was, start, distance, count)
      == (any_clamps(merge, was, start, distance, count - 1) or has_to_clamp(merge, x.word, y.word))
    merges_associate(merge, joined(merge, a, b), x, y)
    last_two_swap(merge, a, b, x)
    merges_associate(merge, joined(merge, a, x), b, y)
  }
}

// These say nothing new, but spare other proofs a look inside each operation.
internal proof fn merges_read_two_words(merge: Merge, first: u64) {
  claim every a: u64 {
    every b: u64 {
      every mask: u64 { result_of(merge, a, b, mask) == result_of(merge, a, b, 0) }
    }
  }

  claim every word: u64 { not has_to_clamp(merge, word, neutral_word(merge, first)) }
}
