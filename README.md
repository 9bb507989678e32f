# Eight Lanes in a Register
`eightlanes` is a Stet package that emulates an invented processor for pixel and sound routines. Each of its sixteen 64-bit registers can hold eight, four or two small numbers, called lanes, and one instruction works on all of them. You build a program by calls, run it, and get back memory, flags and a cycle count. The core uses masked word arithmetic, and no instruction loops over lanes.

## Start here
Add the package to your project with `stet add PATH/TO/THIS/FOLDER local/eightlanes`. This program brightens eight pixels with one addition:

```stet
import local/eightlanes { Builder, Core }

fn main() {
  var code = Builder.new()
  code.set(:r1, 100)
  code.broadcast(:u8x8, :r1, :r1)  // Each of r1's eight lanes is now 100.
  code.load(:r2, :r0)  // Registers start at 0, so r0 is the first address.
  code.add(:u8x8, :r2, :r2, :r1, :saturate)
  code.store(:r2, :r0)

  var core = Core.new([0, 50, 100, 150, 155, 156, 200, 255])
  report = core.run(code.build(), max_cycles: 1000)
  Console.print("{core.memory.map(pixel => Int(pixel))}")
  Console.print("{report.cycles} cycles, saturated: {report.flags.saturated}")
}
```
```text
[100, 150, 200, 250, 255, 255, 255, 255]
7 cycles, saturated: true
```

demo/routines.stet has whole routines to copy, with loops:
- `brighten` and `amplify`.
- `crossfade` blends each pixel with the one at some distance from it, as that was before the run. The distance may be negative, as for the row above. That takes 6 more cycles, and as long on the host.
- `compare_blocks` adds up the differences between two 16x16 blocks of 8-bit pixels, in 245 cycles. Each image has its own row length, which may be any number.
- `filter` is a 16-tap filter over 16-bit samples, rounded and clamped. Its taps are in 32768ths, from -32768 to 32767, and it's exact for any of those, whatever they add up to. An output takes 29 cycles if the taps' absolute values add up to less than 65536, and otherwise 40.

To see the first three work, and then to time them all:

    stet build demo/main.stet -o tmp/demo && tmp/demo
    stet build bench/main.stet -o tmp/bench && tmp/bench

## Instructions
Each is a method of `Builder`, and src/builder.stet has their signatures. The format comes first, then the register that's written, and then those that are read.

A format says how this one instruction splits its registers, and whether the lanes are signed: `:u8x8`, `:i8x8`, `:u16x4`, `:i16x4`, `:u32x2` or `:i32x2`. Lane 0 is in the lowest bits, and comes first in memory. `Format.i16x4.pack([1, -2, 3, -4])` makes a word, and `unpack` takes one apart.

Results wrap around within their lanes. If you pass `:saturate` to an instruction that's marked †, they're clamped instead. Either way, the exact result is worked out first, so no product, partial sum or rounding overflows on the way.

An instruction that rounds goes to the nearest whole number, and a half goes up: 2.5 gives 3, and -2.5 gives -2. One that adds to a total reads it from any register, which comes before the other two, as in `code.dot_product(:i16x4, target, total, a, b)`.

| Packed | What it does | Cycles |
|-|-|-|
| `add`†, `subtract`†, `minimum`, `maximum` | Combines each lane with the same lane of another register | 1 |
| `average` | The same, with halves rounded up | 1 |
| `compare_equal`, `compare_less` | Fills a lane with ones if it's true, and zeros if not | 1 |
| `shift_left`†, `shift_right` | Multiplies or divides by a power of two, rounding down | 1 |
| `shift_right_rounding` | Divides by a power of two, and rounds to the nearest whole number | 1 |
| `multiply`† | Gives products as wide as the lanes | 3 |
| `multiply_scaled`† | The same, after dividing each exact product by a power of two and rounding it | 3 |
| `multiply_widening` | Gives exact products, twice as wide, of the `:low` or `:high` half of the lanes | 3 |
| `dot_product`† | Adds the products of lanes 2k and 2k + 1 to lane k of a total, whose lanes are twice as wide | 3 |
| `sum_lanes` | Adds up a register's lanes, as one 64-bit number | 2 |
| `sum_differences` | Adds to a 64-bit total the absolute differences between the lanes of two registers | 2 |
| `widen` | Doubles the width of the `:low` or `:high` half of the lanes | 1 |
| `narrow`† | Packs two registers into one. Its format is a pair, such as `:i32_to_i16`, `:u16_to_u8` or `:i16_to_u8` | 1 |
| `narrow_rounding`† | The same, after dividing each lane by a power of two and rounding it | 1 |
| `interleave` | Alternates the `:low` or `:high` lanes of two registers | 1 |
| `shuffle` | Picks lanes by the indexes in another register | 2 |
| `broadcast` | Copies lane 0 to every lane | 1 |

| Others | What it does | Cycles |
|-|-|-|
| `set`, `move` | Puts a constant or another register in a register | 1 |
| `and_bits`, `or_bits`, `xor_bits`, `select_bits` | Combines masks, and chooses by one | 1 |
| `add_constant`, `add_words`, `subtract_words` | Works on all 64 bits, and wraps around | 1 |
| `multiply_words` | The same | 3 |
| `shift_word_left`, `shift_word_right`, `shift_word_right_signed` | Shifts all 64 bits | 1 |
| `load`, `store` | Moves 1, 2, 4 or 8 little-endian bytes, at a register plus an offset, with any alignment | 2 |
| `load_pair`, `store_pair` | Moves two registers, at such an address and in the eight bytes that follow | 3 |
| `compare_words` | Sets the `equal` and `less` flags from two signed words | 1 |
| `jump`, `jump_if` | Goes to a `label`, on a condition such as `:less`, `:not_equal` or `:saturated` | 1 |
| `clear_saturation` | Clears the `saturated` flag, which any clamped lane sets | 1 |

A pair names its first register, its second and then its base, as in `code.load_pair(:r2, :r3, :r0, offset)`. Any of them may be the same. The address is worked out before a register is written, and a register that's loaded twice ends up with the second word. If any of the sixteen bytes is outside memory, the pair faults and changes nothing.

`build` fails with a `BuildError` if a label is missing or repeated.

## Running a program
`core.run(program)` starts at the first instruction, and ends after the last. Its `Report` has that run's cycles, its count of instructions and the flags. Use `core.memory`, `core.get` and `core.set` to pass data in and out. Memory, registers and flags carry over to the next run.

A run fails with a `Fault` if it reaches outside memory, or would pass `max_cycles`. The fault gives the instruction's position, and a report on those that ran before it. `max_cycles` has to be from 0 to 2^56, and any other number panics in the caller. Without it, an endless loop isn't stopped.

## Speed
`build` plans each loop. Where a loop's passes don't depend on each other, the core does each instruction for up to 128 passes at a time, and shares a long loop among the machine's threads. It may go up or down through memory. It's still masked word arithmetic, on several words at once. Memory, registers, flags, cycles and faults are just what one instruction at a time would give. Set `STET_CORES=1` to keep to one thread.

These times are from bench/, on four cores of a shared Xeon with AVX-512.

| Work | Routine | Time |
|-|-|-|
| A 4K RGBA frame | Brighten, swap channels, color key | 0.9 to 1.3 ms |
| | Double the width, sum differences, blur, crossfade | 2 to 3 ms |
| Three minutes of stereo | Mix, find the peak, amplify | 0.8 to 1.4 ms |
| | A 16-tap filter | 15 ms |
| | Amplify, in a run for each 64 samples | 21 ms, or 80 ns a run |

The two routines below were timed on a busier day, when the stereo filter above took 21 to 28 ms.

| Work | Routine | Time | With no instruction that sums or rounds |
|-|-|-|-|
| Three minutes of mono | `filter` | 11 to 15 ms, or 13 to 16 with large taps | 14 to 17 ms, for small taps |
| Each block of a gray 4K frame | `compare_blocks`, in a run for each | 11 to 19 ms, or 340 to 580 ns a run | 12 to 23 ms |

bench/versus.stet times each instruction that sums or rounds against the same job written with the others. It takes from a quarter to about 95% as long, in batches or not. Two cases take about as long either way: a dot product with fixed weights in a loop of only 16 passes, and, without AVX-512, a saturating `multiply_scaled` of `:i32x2` by a fixed factor.

bench/pairs.stet times loops that use pairs against the same loops with single loads and stores. In batches they take as long, since they have the same steps. Otherwise they take 75 to 90% as long.

A loop is usually run that way if:
- It goes round at least 8 times, and a pass has at most 512 instructions and 128 loads and stores. A pair counts as two of each.
- Its addresses and counters move by a steady step, and its jumps depend only on those. It may have a short loop inside it, each round of which counts toward those limits.
- All else that a pass hands to the next is a running total: a wrapping sum, an unsigned saturating sum, a minimum, a maximum or a bit operation. `sum_differences` and a wrapping `dot_product` can keep one, and so can a saturating `dot_product` of `:u8x8` or `:u16x4`.
- A pass doesn't load or store the bytes that one of the last few stored, as it would if it kept a scratch value at a fixed address.
- It doesn't test or clear the saturation flag.
- It has enough passes at a time to pay for checking its addresses against each other. For most loops 8 will do. With nothing but stores through 11 registers, 16 pairs need about 48, and 64 pairs about 200.
- It doesn't mostly store with a step that's a multiple of 1,024 bytes, which would crowd the host's cache.

Other code takes 2 to 3 ns an instruction, and so does a loop with many loads and stores that gets too few passes at a time. On a shared EPYC, one of 64 pair stores through 11 registers takes 2 ns for 8 passes at a time. It's slowest where it's only just batched, at under twice that. The worst that's known is about three times as long as with no batch, for stores through ten or more registers whose steps and distances are all multiples of 1,024.

Planning a loop takes 5 to 20 microseconds for up to 25 instructions, about 100 for 100, and 2,000 to 3,000 for 485, as it grows with the square of a pass's length. So build a program once and keep it.

`build` has to guess which way each pass will go. If a run keeps going round a loop without batches, as when a register says how often an inner loop goes round, it plans that loop again, for that run alone. It first waits for about 500 passes, and until it has lost about as much time as planning takes. If that doesn't help, it waits twice as long before it looks again.

Routines that a run never reaches play no part in that, however many there are, and one that's jumped over doesn't change the guess. There's one way in which they can cost time. If the inputs choose between two ways to a loop, `build` guesses its registers along the shorter one. If that gives an inner loop the wrong count, a run goes round the loop singly until it has planned it again.

A core takes about 20 KB for its first batch, and keeps that for later runs.

## What's proved
These hold for every format, and for any values in the registers and memory. But the core runs most long loops in batches, and that a batch does just what its instructions would is only tested. So in such a loop, the rules for one instruction rest on tests too.

**One instruction, run by itself**
- The word arithmetic for each packed instruction gives exactly what working each lane separately would give. Each format, narrowing, access and condition means what its name says.
- A carry or a borrow never crosses into a neighboring lane.
- An instruction that sums across lanes or rounds gives its exact result, wrapped or clamped once. Rounding is never off by more than a half, and a half goes up. A lane of a dot product depends only on its own lane of the total and its two pairs of factors.
- The builder adds just the instruction that you call for, with the registers that you name. `build` keeps those, and sends each jump to its label. It fails exactly when a label is missing or repeated.
- An instruction puts its result in its target register, loads or stores the right bytes, or jumps if its condition holds. It changes no other register, byte or flag.
- A pair load changes only its two registers, and a pair store only its sixteen bytes. Neither touches a flag. Storing a pair, and loading it back from the same address into two different registers, gives the same words in the same order.
- An instruction sets the saturation flag exactly when it saturates and some lane's exact result doesn't fit.
- A load, a store or a pair is refused exactly when one of its bytes is outside memory, and then changes nothing.

**A run**
- The saturation flag only becomes set if a lane was clamped, by an instruction or in a batch. No batch clears it, and no instruction but `clear_saturation`.
- If a program has no `clear_saturation`, the flag ends up set exactly if it was already set or a lane was clamped, even after a fault.
- A report, even a fault's, has exactly the cycles and the count of the instructions that ran, and never more cycles than the limit. A pass in a batch counts as the instructions that were planned for it.
- A run only succeeds once it has got past the last instruction.
- A fault is real: its instruction would pass the limit, or else reaches outside memory at the address that's reported.
- A run never plans its whole program again. Its estimates of the work of planning single loops again add up to no more than its own count of instructions, and so no more than its cycle limit. The estimates are only measured, so it isn't proved that the limit bounds the time itself.
- No program can make the core panic.

**Batches and threads**

A pass is one time round a loop. A loop's plan has a route, which is the way that a pass is expected to go at each jump, and steps, each of which does one operation for all the passes of a batch. These rules are about the plan's steps, addresses and conditions, which are only tested to be the loop's.
- A step gives each pass the word that a single instruction would give for that pass's operands. If its second operand is the same in every pass, this assumes that the batch's copies of it are all equal.
- A batch sets the saturation flag exactly when a step has a lane that doesn't fit. For threads this is proved in two halves, since a proof can't follow a call onto one: each share of the loop is run and reports its own clamps, and every report is used.
- A step that loads gives each pass the bytes at its address, and one that stores leaves what storing one pass at a time would. No byte changes unless one of the plan's stores reaches it in a pass that was run.
- A batch never reaches outside memory, so it can't fault. A thread stores only to its own part of memory, and can reach every byte that it loads.
- Passes are only batched where that can't put a load or a store ahead of an earlier pass's to the same byte, unless both are loads. This assumes that a batch does them in the plan's order, except that a load from a fixed address may come first.
- A route is a real way round one of the program's loops. A pass is only batched if it meets the plan's conditions for keeping to the route, and the run leaves the loop exactly when the last condition says so.
- A running total can be kept in parts and merged, in any order, with the same word and the same flag. That goes for each kind of total that's listed under Speed.

These rest on a check that's made as each plan is built: that no step overwrites words that it still has to read, and that its loads and stores are the plan's. A loop that failed it would be run an instruction at a time.

## What's only tested
**That a plan does what its loop does.** So it's not proved as a whole that batches and threads give the same memory, registers, flags and faults as single instructions would. That covers:
- Which steps, addresses, conditions and totals the planner draws from a loop, and how a pair becomes two loads or stores.
- That each batch does every step, in the right order, on the right words and passes.
- What each thread starts from, and what's left in the registers and the comparison flags.

It's tested by:
- Running generated loops both ways, for up to 60,000 passes, with a limit and without, and every operation with each kind of operand and total.
- Running generated loops on the core and on a plain model, for up to 20,000 cycles.
- Stopping a run at a limit or a fault as it's being planned again, and afterward, and running generated programs whose inner counts change as they go.
- Splitting loops that go up and down through memory, with loads on either side of their stores.
- Moving a store across an address that every pass loads.
- Comparing the plans of generated loops that use pairs with those of the same loops with single loads and stores, and running loops of pairs off each end of memory.
- Checking the benchmark's picture and stereo routines at full size against recorded answers.

That a run starts at the first instruction, goes on from where each one leads, and changes nothing in between, is tested against the model. So is the table of each instruction's cycles. All times, including how long planning takes, are only measured. The scripts in test/ time generated programs with and without code that's never reached, and generated loops with and without batches. `pack`, `unpack` and the demo's routines are only tested too, the routines at full size, and `crossfade` at generated distances of either sign.

A count, for a shift or for an instruction that rounds, has to be from 0 to 63. That's checked where you call the builder, at run time if the compiler can't prove it, and any other count panics there.
