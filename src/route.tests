import ./builder { Builder }

// The positions on each route, and then its exit.
fn positions_of(code: Builder) -> List<List<Size>> {
  var found = List<List<Size>>()
  each_loop(code.build().instructions, [0; 16], (_, routes) => {
    for route in routes {
      found.push(route.hops.map(hop => hop.position) + [route.exit])
    }
  })

  found
}

test "a loop that tests at its top is cut after the test, or else at its bottom" {
  var code = Builder.new()
  code.label("top")
  code.compare_words(:r0, :r1)
  code.jump_if(:at_least, "done")
  code.add_constant(:r0, :r0, 8)
  code.jump("top")
  code.clear_saturation()
  code.label("done")
  expect positions_of(code) == [[2, 3, 0, 1, 5], [0, 1, 2, 3, 4]]
}

test "a route goes round a short inner loop, but not a long one" {
  count = each(2, 1000)
  var code = Builder.new()
  code.label("outer")
  code.set(:r2, u64(count))
  code.label("inner")
  code.add_constant(:r2, :r2, -1)
  code.compare_words(:r2, :r3)
  code.jump_if(:greater, "inner")
  code.compare_words(:r0, :r1)
  code.jump_if(:less, "outer")
  routes = positions_of(code)
  expect routes[0] == [1, 2, 3, 4]
  expect if count == 2 { routes[1] == [0, 1, 2, 3, 1, 2, 3, 4, 5, 6] } else { routes.size == 1 }
}

test "code that a run can jump over doesn't change the guess for a later loop" {
  var code = Builder.new()
  code.set(:r4, 2)
  code.jump_if(each(Condition.always, :less, :equal), "outer")
  code.set(:r4, 9)
  code.label("outer")
  code.move(:r2, :r4)
  code.label("inner")
  code.add_constant(:r2, :r2, -1)
  code.compare_words(:r2, :r3)
  code.jump_if(:greater, "inner")
  code.jump("outer")
  expect positions_of(code)[1] == [3, 4, 5, 6, 4, 5, 6, 7, 8]
}

test "a route leaves out what only the first pass does" {
  var code = Builder.new()
  code.label("top")
  code.compare_words(:r2, :r3)
  code.jump_if(:not_equal, "started")
  code.set(:r2, 1)
  code.label("started")
  code.compare_words(:r0, :r1)
  code.jump_if(:less, "top")
  expect positions_of(code) == [[0, 1, 3, 4, 5]]
}

test "a loop that can be jumped over leaves its top to the later one that shares it" {
  var code = Builder.new()
  code.label("top")
  code.jump_if(:equal, "other")
  code.jump_if(:less, "top")
  code.label("other")
  code.jump_if(:less, "top")
  expect positions_of(code) == [[1, 0, 2], [0, 1, 2], [0, 2, 3]]
}

test "a loop that no run can reach has no route" {
  var code = Builder.new()
  code.jump("end")
  code.label("top")
  code.compare_words(:r0, :r1)
  code.jump_if(:less, "top")
  code.label("end")
  expect positions_of(code).is_empty()
}
