import ./progression { Progression }

test "a batch loads, computes and stores, at any stride" {
  stride = each(8, 9, -8)
  amount = each(u8(1), 200)
  var words = rows.empty()
  addresses = Progression { start: if stride < 0 { 184 } else { 0 }, stride }
  streams = [Stream { addresses, access: :bytes8, is_store: true }]
  rows.set_group(edit words, 0, 0, [u64(amount) * 0x0101_0101_0101_0101; group_size])
  on = Operands { target: 8, a: Row.varying(8), b: Row { place: 0 } }
  steps = [
    Step { action: :load(0), on },
    Step { action: :compute(:add_saturating(:u8x8)), on },
    Step { action: :store(0), on },
  ]

  var bytes = List.filled_by(24 * stride.abs(), i => u8(i))
  expect run(steps, streams, edit words, edit bytes, Surroundings {}, 0, 24, 16) == (amount == 200)
  for i, byte in bytes {
    expect byte == if i % stride.abs() == 8 { i } else { min(i + amount, 255) }
  }
}

test "merging a total clamps only if its whole sum doesn't fit" {
  (width, extra) = (each(8, 16, 24, 40, 128), each(u64(0), 1))
  for largest in 0..width {
    // What follows the row is left over from some other batch.
    var words = rows.empty()
    rows.fill(edit words, 8, rows.max_width, 65_535)
    rows.fill(edit words, 8, width, 1)
    words[8 + largest] = 65_536 - u64(width) + extra
    expect merge(:add_saturating(:u16x4), edit words, 8, width) == (extra == 1)
    expect words[8] == 65_535
  }
}
