# Eight Lanes in a Register
`eightlanes` is a Stet package for authors of pixel and sound routines who want to try an invented processor. Each of the processor's sixteen 64-bit registers can hold eight, four or two small numbers, called lanes, and one instruction works on all of them. You build a program by calling a `Builder`, run it on a `Core`, and get back memory, flags and a count of cycles. The core emulates the lanes with masked arithmetic on whole words, so no instruction loops over them.

## A first program
Make a project, and add the package to it:

    stet new brighten tool empty
    cd brighten
    stet add PATH/TO/THIS/FOLDER local/eightlanes

Put this in src/main.stet. It brightens eight pixels with one addition.

```stet
import local/eightlanes { Builder, Core }

fn main() {
  var code = Builder.new()
  code.set(:r1, 100)
  code.broadcast(:u8x8, :r1, :r1)  // Each of r1's eight lanes is now 100.
  code.load(:r2, :r0)  // Registers start at 0, so r0 is the first address.
  code.add(:u8x8, :r2, :r2, :r1, :saturate)
  code.store(:r2, :r0)

  var core = Core.new([0, 50, 100, 150, 155, 156, 200, 255])
  report = core.run(code.build(), max_cycles: 1000)
  Console.print("{core.memory.map(pixel => Int(pixel))}")
  Console.print("{report.cycles} cycles, saturated: {report.flags.saturated}")
}
```

Then `stet run` prints the pixels, of which the last three were clamped to 255:

```text
[100, 150, 200, 250, 255, 255, 255, 255]
7 cycles, saturated: true
```

## Building and running
Each call of a builder adds one instruction. `label` names a place for a jump to go to. `build` returns a `Program`, or fails with a `BuildError` if a label is missing or repeated. You can run a program any number of times, on any core.

`core.run(program)` starts at the first instruction, and ends after the last. Its `Report` has that run's cycles, its count of instructions and the flags. Use `core.memory`, `core.get` and `core.set` to pass data in and out. Memory, registers and flags carry over to the next run.

A run fails with a `Fault` if it reaches outside memory, or would pass `max_cycles`. The fault gives the instruction's position, and a report on the instructions that ran before it. `max_cycles` has to be from 0 to 2^56, and any other number panics in the caller. Without it, an endless loop isn't stopped.

## Routines to copy
demo/routines.stet has whole routines, with loops:
- `brighten` adds an amount to each 8-bit pixel, and `amplify` multiplies each 16-bit sample by a gain.
- `crossfade` blends each pixel with the one at some distance from it, as that was before the run. The distance may be negative, as for the row above. That takes 6 more cycles, and as long on your machine.
- `compare_blocks` adds up the differences between two 16x16 blocks of 8-bit pixels, in 245 cycles. Each image has its own row length, which may be any number.
- `filter` is a 16-tap filter over 16-bit samples, rounded and clamped. Its taps are in 32768ths, from -32768 to 32767, and it's exact for any of those, whatever they add up to. An output takes 29 cycles if the taps' absolute values add up to less than 65536, and otherwise 40.

To see the first three work, run this in the package's folder:

    stet build demo/main.stet -o tmp/demo && tmp/demo

## Instructions
Each instruction is a method of `Builder`, and src/builder.stet has their signatures. The format comes first, then the register that's written, and then those that are read.

A format says how this one instruction splits its registers, and whether the lanes are signed: `:u8x8`, `:i8x8`, `:u16x4`, `:i16x4`, `:u32x2` or `:i32x2`. Lane 0 is in the lowest bits, and comes first in memory. `Format.i16x4.pack([1, -2, 3, -4])` makes a word, and `unpack` takes one apart.

Results wrap around within their lanes. If you pass `:saturate` to an instruction that's marked †, they're clamped instead. Either way, the exact result is worked out first, so no product, partial sum or rounding overflows on the way. The `saturated` flag is set when some lane's exact result didn't fit and was clamped, so a result that wraps, or lands exactly on a limit, doesn't set it. It stays set until `clear_saturation`.

An instruction that rounds goes to the nearest whole number, and a half goes up: 2.5 gives 3, and -2.5 gives -2. One that adds to a total reads it from any register, which comes before the other two, as in `code.dot_product(:i16x4, target, total, a, b)`.

A count, for a shift or for an instruction that rounds, has to be from 0 to 63. That's checked where you call the builder, at run time if the compiler can't prove it, and any other count panics there.

| Packed | What it does | Cycles |
|-|-|-|
| `add`†, `subtract`†, `minimum`, `maximum` | Combines each lane with the same lane of another register | 1 |
| `average` | The same, with halves rounded up | 1 |
| `compare_equal`, `compare_less` | Fills a lane with ones if it's true, and zeros if not | 1 |
| `shift_left`†, `shift_right` | Multiplies or divides by a power of two, rounding down | 1 |
| `shift_right_rounding` | Divides by a power of two, and rounds to the nearest whole number | 1 |
| `multiply`† | Gives products as wide as the lanes | 3 |
| `multiply_scaled`† | The same, after dividing each exact product by a power of two and rounding it | 3 |
| `multiply_widening` | Gives exact products, twice as wide, of the `:low` or `:high` half of the lanes | 3 |
| `dot_product`† | Adds the products of lanes 2k and 2k + 1 to lane k of a total, whose lanes are twice as wide | 3 |
| `sum_lanes` | Adds up a register's lanes, as one 64-bit number | 2 |
| `sum_differences` | Adds to a 64-bit total the absolute differences between the lanes of two registers | 2 |
| `widen` | Doubles the width of the `:low` or `:high` half of the lanes | 1 |
| `narrow`† | Packs two registers into one. Its format is a pair, such as `:i32_to_i16`, `:u16_to_u8` or `:i16_to_u8` | 1 |
| `narrow_rounding`† | The same, after dividing each lane by a power of two and rounding it | 1 |
| `interleave` | Alternates the `:low` or `:high` lanes of two registers | 1 |
| `shuffle` | Picks lanes by the indexes in another register | 2 |
| `broadcast` | Copies lane 0 to every lane | 1 |

| Others | What it does | Cycles |
|-|-|-|
| `set`, `move` | Puts a constant or another register in a register | 1 |
| `and_bits`, `or_bits`, `xor_bits`, `select_bits` | Combines masks, and chooses by one | 1 |
| `add_constant`, `add_words`, `subtract_words` | Works on all 64 bits, and wraps around | 1 |
| `multiply_words` | The same | 3 |
| `shift_word_left`, `shift_word_right`, `shift_word_right_signed` | Shifts all 64 bits | 1 |
| `load`, `store` | Moves 1, 2, 4 or 8 little-endian bytes, at a register plus an offset, with any alignment | 2 |
| `load_pair`, `store_pair` | Moves two registers, at such an address and in the eight bytes that follow | 3 |
| `compare_words` | Sets the `equal` and `less` flags from two signed words | 1 |
| `jump`, `jump_if` | Goes to a `label`, on a condition such as `:less`, `:not_equal` or `:saturated` | 1 |
| `clear_saturation` | Clears the `saturated` flag, which any clamped lane sets | 1 |

A pair is a `load_pair` or a `store_pair`. It names its first register, its second and then its base, as in `code.load_pair(:r2, :r3, :r0, offset)`. Any of them may be the same. The address is worked out before a register is written, and a register that's loaded twice ends up with the second word. If any of the sixteen bytes is outside memory, the pair faults and changes nothing.

## Speed
Cycles are the invented processor's time. This section is about your own machine's.

One time round a loop is a *pass*. If a loop's passes don't depend on each other, the core does each instruction for up to 128 passes at once, which is a *batch*, and it shares a long loop among threads. `build` works out how to do that for each loop, and the result is the loop's *plan*. Batches change only the time that a run takes. Set `STET_CORES=1` to keep to one thread.

These times were measured together by bench/main.stet, on four cores of a shared AMD EPYC with AVX-512. To get your own, run `stet build bench/main.stet -o tmp/bench && tmp/bench`.

| Work | Routine | Time |
|-|-|-|
| A 4K RGBA frame | Brighten, swap channels, color key | 0.4 to 0.6 ms |
| | Double the width, sum differences, blur, crossfade | 0.9 to 1.5 ms |
| Each block of a gray 4K frame | `compare_blocks`, in a run for each | 6 ms |
| Three minutes of stereo | Mix, find the peak, amplify | 0.5 to 0.8 ms |
| | A 16-tap filter | 8 ms |
| | Amplify, in a run for each 64 samples | 20 ms |
| | Amplify, in a run for each 4 samples, which is too few for a batch | 200 ms |
| Three minutes of mono | `filter` | 4 ms, or 5 with large taps |
| Building a loop | 25, 100 or 485 instructions | 0.007, 0.06 or 1.1 ms |

### What makes a loop fast
Build a program once, and keep it. A loop may go up or down through memory, and is usually run in batches if all of these are true:
- It has at least 8 passes, and a pass has at most 512 instructions and 128 loads and stores. A pair counts as two of each.
- Its addresses and counters move by a steady step, and its jumps depend only on those. It may have a short loop inside it, each round of which counts toward those limits.
- All else that a pass hands to the next is a running total: a wrapping sum, an unsigned saturating sum, a minimum, a maximum or a bit operation. `sum_differences` and a wrapping `dot_product` can keep one, and so can a saturating `dot_product` of `:u8x8` or `:u16x4`.
- A pass doesn't load or store the bytes that one of the last few stored, as it would if it kept a scratch value at a fixed address.
- It doesn't test or clear the saturation flag.
- It has enough passes at a time to pay for checking its addresses against each other. For most loops 8 will do. With nothing but stores through 11 registers, 16 pairs need about 48, and 64 pairs about 200.
- It doesn't mostly store with a step that's a multiple of 1,024 bytes, which would crowd your machine's cache.

### Known limits
- A loop with many loads and stores, and only just enough passes for a batch, can take up to about twice as long as it would with no batch. The worst that's known is about three times as long, for stores through ten or more registers whose steps and distances are all multiples of 1,024.
- `build` has to guess what's in the registers, which matters if one says how often an inner loop goes round. After a wrong guess, a run goes an instruction at a time for about 500 passes, and for at least about as long as planning takes. It then plans that loop again, for that run alone.
- Code that a run never reaches can slow it in one known way. If the inputs choose between two ways to a loop, `build` guesses along the shorter one, which may be the wrong one.
- The instructions that sum or round usually save time over the same job written with the others (bench/versus.stet). A few take about as long, or up to a tenth longer: a saturating `narrow_rounding` of signed 16-bit or 32-bit lanes, a saturating `multiply_scaled` of `:i32x2` by a fixed factor, and a dot product with fixed weights in a loop of only 16 passes. Pairs save time only outside batches (bench/pairs.stet).
- A core takes about 20 KB for its first batch, and keeps that for later runs.

## What's proved
These hold for every format, and for any values in the registers and memory. But most long loops run in batches, and it's only tested that a batch does just what its instructions would. So in such a loop, the rules for one instruction rest on tests too.

**One instruction, run by itself**
- Each packed instruction gives exactly what working each lane separately would give, so a carry or a borrow never crosses into a neighboring lane.
- An instruction that sums or rounds gives its exact result, wrapped or clamped once. Rounding is never off by more than a half, and a half goes up.
- An instruction sets the saturation flag exactly when it saturates and some lane's exact result doesn't fit.
- An instruction writes its result to its target, moves the right bytes, or jumps if its condition holds. It changes no other register, byte or flag.
- A load, a store or a pair is refused exactly when one of its bytes is outside memory, and then changes nothing. A pair that's stored, and loaded back from the same address into two different registers, has the same words in the same order.
- The builder adds just the instruction that you call for. `build` sends each jump to its label, and fails exactly when a label is missing or repeated.

**A run**
- The saturation flag only becomes set if a lane was clamped. If the program has no `clear_saturation`, the flag ends up set exactly if it was already set or a lane was clamped, even after a fault.
- A report has exactly the cycles and the count of the instructions that ran, and never more cycles than the limit. A pass in a batch counts as the instructions that were planned for it.
- A run only succeeds once it's past the last instruction. It only faults at an instruction that would pass the limit, or that reaches outside memory at the address that's reported.
- A run's estimates of the work of planning loops again add up to no more than its count of instructions. The estimates are only measured, so it isn't proved that a cycle limit bounds that time.
- No program can make the core panic.

**Some parts of a batch**
- A batch never reaches outside memory, and changes no byte but those that its plan stores to.
- Each of a plan's operations gives a pass the word that a single instruction would give for the same operands. If an operand is the same in every pass, this assumes that the batch's copies of it are equal.
- A batch sets the saturation flag exactly when one of those operations clamps. A proof can't follow a call onto a thread, so for threads this is proved in two halves: each reports its own clamps, and every report is used.
- A running total has the same word and flag if it's kept in parts and merged.

These rest on a check of each plan as it's made, and a loop that failed it would be run an instruction at a time. The claims in src/ say more, in the planner's terms.

## What's only tested
- It's only tested that a plan matches its loop, and that batches and threads leave the same memory, registers, flags and faults as single instructions. The tests run generated loops both ways, and on a plain model of the core, and check the benchmark's routines at full size.
- That a run starts at the first instruction, goes on from where each one leads, and changes nothing in between is tested against that model. So are each instruction's cycles.
- `pack`, `unpack` and the demo's routines are only tested.
- All times are only measured. The scripts in test/ time programs with and without code that's never reached, and loops with and without batches.

To check it all, run `stet prove --thorough` and then `stet test --thorough --scripts`.
