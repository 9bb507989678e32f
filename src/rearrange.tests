import ./plain
import ./samples

test "interleaving two channels makes stereo frames" {
  (left, right) = (Format.i16x4.pack([1, 2, 3, 4]), Format.i16x4.pack([-1, -2, -3, -4]))
  expect Format.i16x4.unpack(interleave(:i16x4, :low, left, right)) == [1, -1, 2, -2]
  expect Format.i16x4.unpack(interleave(:i16x4, :high, left, right)) == [3, -3, 4, -4]
}

test "any lane can be shuffled to any other" {
  format = each(Format.all)
  word = format.pack(List.filled_by(format.count, i => 100 + i))
  for from in 0..format.count {
    for to in 0..format.count {
      indexes = List.filled_by(format.count, i => if i == to { from } else { i })
      expect format.unpack(shuffle(format, word, format.pack(indexes))) == indexes.map(i => 100 + i)
    }
  }
}

test "rearranging agrees with the plain version" {
  samples.each_input((format, a, b) => {
    expect shuffle(format, a, b) == plain.shuffle(format, a, b)
    expect broadcast(format, a) == plain.shuffle(format, a, 0)
    for half in Half.all {
      expect interleave(format, half, a, b) == plain.interleave(format, half, a, b)
    }
  })
}
