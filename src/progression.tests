type Near = Int where -40 <= it <= 40
type Slow = Int where -9 <= it <= 9
type Few = Int where 1 <= it <= 12

data Sample { start: Near, stride: Slow, access: Access }

fn Sample.stores(self) -> Stream {
  Stream {
    addresses: Progression { start: @start, stride: @stride },
    access: @access,
    is_store: true,
  }
}

fn Sample.bytes(self, pass: Int) -> List<Int> {
  List.filled_by(@access.size, i => @start + @stride * pass + i)
}

test "passes are counted up to the first that compares the wrong way" {
  allowed = Orders { less: each(false, true), equal: each(false, true), greater: each(false, true) }
  right = Progression { start: 3, stride: 1 }
  for start in -9..=15 {
    for stride in -3..=5 {
      verdicts = List.filled_by(20, pass => {
        (a, b) = (start + stride * pass, 3 + pass)
        (a < b and allowed.less) or (a == b and allowed.equal) or (a > b and allowed.greater)
      })

      expected = verdicts.find(false) else max_passes
      expect passes_while(Progression { start, stride }, right, allowed) == expected
    }
  }
}

test "passes are counted up to the first that leaves memory" (
  sample: Sample,
  size: u8,
  count: Few,
) {
  inside = List.filled_by(count, pass => sample.bytes(pass).all(at => 0 <= at < size))
  expect sample.stores().passes_inside(size, count) == (inside.find(false) else count)
}

test "no access overtakes a store to its bytes" (
  earlier: Sample,
  later: Sample,
  count: Few,
  width: Few,
) {
  if not can_overtake(earlier.stores(), later.stores(), count, width) { return }

  for pass in 0..count {
    for overtaken in pass.round_down(width)..pass {
      expect not earlier.bytes(pass).any(at => later.bytes(overtaken).has(at))
    }
  }
}

test "work in place can look ahead, but not back" {
  store = Sample { start: 8, stride: 8, access: :bytes8 }
  expect can_overtake(store.stores(), store.stores(), 1000, 64)
  expect can_overtake(Sample { ..store, start: 12 }.stores(), store.stores(), 1000, 64)
  expect not can_overtake(Sample { ..store, start: 7 }.stores(), store.stores(), 1000, 64)
}
