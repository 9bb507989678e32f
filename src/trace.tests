import ./builder { Builder }
import ./loops

// Traces a loop in which r0 goes up by 8 until it reaches r1.
fn trace_of(write_body: fn(edit Builder)) -> Trace? {
  var code = Builder.new(), traced: Trace? = none
  loops.counted_loop(edit code, write_body)
  route.each_loop(code.build().instructions, [0; 16], (_, routes) => {
    traced = Trace.of(routes[0])
  })

  traced
}

test "an address can be made from a base and a scaled counter" {
  traced = trace_of((edit code) => {
    code.shift_word_left(:r3, :r0, 1)
    code.add_words(:r3, :r3, :r2)
    code.load(:r3, :r3, 5)
  }) else panic("the loop can be traced")

  var registers = [u64(0); 16]
  (registers[0], registers[2]) = (10, 1000)
  expect traced.transfers[0].address.progression(registers)
    == Progression { start: 1025, stride: 16 }
}

test "what no pass changes is fixed" {
  traced = trace_of((edit code) => {
    code.load(:r3, :r2)
    code.broadcast(:u8x8, :r3, :r3)
    code.add(:u8x8, :r4, :r3, :r0)
  }) else panic("the loop can be traced")

  expect traced.nodes.filter(node => node.kind is :compute(_)).map(node => node.is_fixed)
    == [true, false]
}

test "a loop isn't traced if data picks its addresses or its route" {
  expect trace_of((edit code) => code.load(:r2, :r2)) is none
  expect trace_of((edit code) => {
    code.load(:r2, :r0)
    code.compare_words(:r2, :r3)
    code.jump_if(:less, "skip")
    code.label("skip")
  }) is none
}
