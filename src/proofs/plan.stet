// Lemmas that carry what's known of a plan's transfers over to the streams of a run.
part of plan

internal proof fn Plan.can_use_its_own(self, streams: [Stream], registers: [u64; 16]) {
  require @gives(streams, registers)
  claim @can_use(streams)

  prove every step in @setup { step.has_streams(streams) }
}

// If no listed hazard clashes, nor do any two streams.
internal proof fn Plan.hazards_suffice(self, streams: [Stream], registers: [u64; 16], count: Int) {
  require @gives(streams, registers)
  require every j in 0..streams.size {
    every i in 0..j {
      not is_listed(@hazards, i, j) or never_clash(streams[i], streams[j], count, @width)
    }
  }

  claim none_clash(streams, count, @width)

  prove every j in 0..streams.size {
    every i in 0..j { never_clash(streams[i], streams[j], count, @width) }
  } by {
    if not is_listed(@hazards, i, j) {
      any_registers_will_do(
        @transfers[i],
        @transfers[j],
        streams[i],
        streams[j],
        registers,
        count,
        @width,
      )
    }
  }
}

proof fn any_registers_will_do(
  earlier: Transfer,
  later: Transfer,
  a: Stream,
  b: Stream,
  registers: [u64; 16],
  count: Int,
  width: Width,
) {
  require width > 0, can_always_overtake(earlier, later, width)
  require earlier.stream(registers) == a, later.stream(registers) == b
  claim never_clash(a, b, count, width)

  if (a.is_store or b.is_store)
      and earlier.stream([0; 16]) is some(first)
      and later.stream([0; 16]) is some(second) {
    gap = earlier.address.start.minus(later.address.start)
    prove gap.value(registers) == gap.value([0; 16])
    prove gap.value(registers)
      == earlier.address.start.value(registers) -% later.address.start.value(registers)
    prove gap.value([0; 16])
      == earlier.address.start.value([0; 16]) -% later.address.start.value([0; 16])
    progression.only_distance_matters(first, second, a, b, count, width)
  }
}
