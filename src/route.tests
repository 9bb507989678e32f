import ./builder { Builder }

// The positions on each route, and then its exit.
fn positions_of(code: Builder) -> List<List<Size>> {
  var found = List<List<Size>>()
  each_loop(code.build().instructions, [0; 16], routes => {
    for route in routes {
      found.push(route.hops.map(hop => hop.position) + [route.exit])
    }
  })

  found
}

test "a loop that tests at its top is cut after the test, or else at its bottom" {
  var code = Builder.new()
  code.label("top")
  code.compare_words(:r0, :r1)
  code.jump_if(:at_least, "done")
  code.add_constant(:r0, :r0, 8)
  code.jump("top")
  code.clear_saturation()
  code.label("done")
  expect positions_of(code) == [[2, 3, 0, 1, 5], [0, 1, 2, 3, 4]]
}

test "a route goes round a short inner loop, but not a long one" {
  count = each(2, 1000)
  var code = Builder.new()
  code.label("outer")
  code.set(:r2, u64(count))
  code.label("inner")
  code.add_constant(:r2, :r2, -1)
  code.compare_words(:r2, :r3)
  code.jump_if(:greater, "inner")
  code.compare_words(:r0, :r1)
  code.jump_if(:less, "outer")
  routes = positions_of(code)
  expect routes[0] == [1, 2, 3, 4]
  expect if count == 2 { routes[1] == [0, 1, 2, 3, 1, 2, 3, 4, 5, 6] } else { routes.size == 1 }
}
