// Lemmas about the bytes that streams touch.
part of progression

// If two streams with one stride don't clash in a batch, nor do any two that are placed like them.
internal proof fn only_distance_matters(
  first: Stream,
  second: Stream,
  a: Stream,
  b: Stream,
  count: Int,
  width: Int,
) {
  require width > 0, never_clash(first, second, width, width), first.is_store or second.is_store
  require a.access == first.access, b.access == second.access
  require every stream in [second, a, b] { stream.addresses.stride == first.addresses.stride }
  require a.addresses.start - b.addresses.start == first.addresses.start - second.addresses.start
  claim never_clash(a, b, count, width)
}

// A byte that two gapless streams both miss is outside the run of bytes that they fill.
internal proof fn gapless_streams_fill_their_bytes(
  stream: Stream,
  next: Stream,
  first: Int,
  end: Int,
  address: Int,
) {
  require stream.is_gapless_with(next)
  claim if stream.misses(first, end, address) and next.misses(first, end, address) {
    not stream.address(first) <= address < stream.address(end)
  }

  pass = first + (address - stream.address(first)) / 16
  prove if stream.address(first) <= address < stream.address(end) {
    first <= pass < end
      and not (stream.avoids(pass, address, address + 1)
        and next.avoids(pass, address, address + 1))
  }
}
