// Lemmas for the proof that merging a row by halves is as good as merging it in order.
part of total

// Whether each of count words at start has been merged with the one that's distance after it.
spec fn are_merged(
  merge: Merge,
  was: [u64],
  now: [u64],
  start: Int,
  distance: Int,
  count: Int,
) -> Bool {
  0 <= start
    and 0 <= count <= distance
    and start + distance + count <= was.size
    and now.size == was.size
    and every at in start..start + count {
      now[at] == result_of(merge, was[at], was[at + distance], 0)
    }
}

internal spec fn any_clamps(
  merge: Merge,
  words: [u64],
  start: Int,
  distance: Int,
  count: Int,
) -> Bool {
  any at in start..start + count {
    has_to_clamp(merge, words.get(at) else 0, words.get(at + distance) else 0, 0)
  }
}

// Merging the last words into the first leaves the total as it was.
internal proof fn folding_keeps_total(
  merge: Merge,
  was: [u64],
  now: [u64],
  start: Int,
  left: Int,
  moved: Int,
) {
  require moved > 0, are_merged(merge, was, now, start, left, moved)
  require every at in start + moved..start + left { now[at] == was[at] }
  claim in_order(merge, now, start, left).flagged(any_clamps(merge, was, start, left, moved))
    == in_order(merge, was, start, left + moved)

  runs_join(merge, was, start, left, moved)
  runs_merge_word_by_word(merge, was, now, start, left, moved)
  if left > moved {
    runs_join(merge, was, start, moved, left - moved)
    runs_join(merge, now, start, moved, left - moved)
    same_words_same_total(merge, was, now, start + moved, left - moved)
    last_two_swap(
      merge,
      in_order(merge, was, start, moved),
      in_order(merge, was, start + moved, left - moved),
      in_order(merge, was, start + left, moved),
    )
  }
}

proof fn last_two_swap(merge: Merge, a: Running, b: Running, c: Running) {
  claim joined(merge, joined(merge, a, b), c) == joined(merge, joined(merge, a, c), b)

  merges_associate(merge, a, b, c)
  merges_commute(merge, b, c)
}

internal proof fn same_words_same_total(
  merge: Merge,
  was: [u64],
  now: [u64],
  start: Int,
  count: Int,
) {
  require count > 0, every at in start..start + count { now.get(at) == was.get(at) }
  claim in_order(merge, now, start, count) == in_order(merge, was, start, count)

  if count > 1 { same_words_same_total(merge, was, now, start, count - 1) }
}

proof fn runs_join(merge: Merge, words: [u64], start: Int, first: Int, second: Int) {
  require first > 0, second > 0

  spec head = in_order(merge, words, start, first)
  claim in_order(merge, words, start, first + second)
    == joined(merge, head, in_order(merge, words, start + first, second))

  if second > 1 {
    runs_join(merge, words, start, first, second - 1)
    last = Running { word: words.get(start + first + second - 1) else 0 }
    merges_associate(merge, head, in_order(merge, words, start + first, second - 1), last)
  }
}

proof fn runs_merge_word_by_word(
  merge: Merge,
  was: [u64],
  now: [u64],
  start: Int,
  distance: Int,
  count: Int,
) {
  require count > 0, are_merged(merge, was, now, start, distance, count)
  claim in_order(merge, now, start, count).flagged(any_clamps(merge, was, start, distance, count))
    == joined(
      merge,
      in_order(merge, was, start, count),
      in_order(merge, was, start + distance, count),
    )

  if count > 1 {
    runs_merge_word_by_word(merge, was, now, start, distance, count - 1)
    a = in_order(merge, was, start, count - 1)
    b = in_order(merge, was, start + distance, count - 1)
    x = Running { word: was[start + count - 1] }
    y = Running { word: was[start + distance + count - 1] }
    merges_associate(merge, joined(merge, a, b), x, y)
    last_two_swap(merge, a, b, x)
    merges_associate(merge, joined(merge, a, x), b, y)
  }
}

// These say nothing new, but spare other proofs a look inside each operation.
internal proof fn merges_read_two_words(merge: Merge, first: u64) {
  claim every a: u64 {
    every b: u64 {
      every c: u64 {
        result_of(merge, a, b, c) == result_of(merge, a, b, 0)
          and has_to_clamp(merge, a, b, c) == has_to_clamp(merge, a, b, 0)
      }
    }
  }

  claim every word: u64 { not has_to_clamp(merge, word, neutral_word(merge, first), 0) }
}

proof fn term_is_merged(operation: Operation, merge: Merge, total: Running, a: u64, b: u64) {
  require merge_of_c(operation) == merge

  spec term = Running { word: 0 }.after(operation, a, b)
  spec (direct, merged) = (total.after(operation, a, b), joined(merge, total, term))
  claim direct == merged

  if operation is :dot_product(format, _) {
    dot.wraps_in_two_steps(format, total.word, Products.of(format, a, b))
  }

  if operation is :dot_product_saturating(format, _) and wide.doubled(format) is some(lanes) {
    dot.clamps_in_two_steps(format, lanes, total.word, Products.of(format, a, b))
  }
}
