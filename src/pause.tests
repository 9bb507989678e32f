import ./builder { Builder }
import ./core { Core, has_run_a_batch }

test "a pause in one loop's plan doesn't hold back another's, however many lie between them" {
  var code = Builder.new(), core = Core.new()
  code.label("outer")
  code.set(:r2, 64)
  for number in 0..each(1..10) {
    code.label("loop {number}")
    code.add_constant(:r2, :r2, -1)
    code.compare_words(:r2, :r3)
    code.jump_if(:greater, "loop {number}")
    if number == 0 { code.jump_if(:equal, "next") }
  }

  code.label("next")
  code.add_constant(:r0, :r0, 1)
  code.compare_words(:r0, :r1)
  code.jump_if(:less, "outer")
  core.set(:r1, 7)  // That's too few passes for a batch.
  _ = core.run(code.build())
  expect has_run_a_batch(core)
}
