# Reviews

## 2027-01-08, at ed832a8
No bug found.

### What was tried
All of it was through callers that aren't committed.
- About 820,000 runs of generated loops, against a new model in C that works a lane at a time. Memory, registers, flags, cycles and faults all matched. The loops had every instruction, pairs that name their base or one register twice, running totals, inner loops, early exits, overlapping and backward addresses, and cycle limits. In samples, a third of the short loops ran in batches, and 30% of the long ones on threads. Some were run with `STET_CORES` at 1 and 3.
- Pairs at every address around memories of 0 to 33 bytes, with limits of 0, 2 and 3 cycles, and with offsets near 2^63 that wrap the address.
- A 4K frame widened by pairs up to a fault on the last byte, a loop of over 2^31 passes, and programs of a million instructions or 50,000 loops. None took over a second to build or run.
- About 1,100 generated loops with pairs, timed against the same with single loads and stores. The median took 89% as long, and none was slower by more than this machine's noise.
- The five demo routines against plain arithmetic, with extreme taps, odd sizes and negative row lengths. Also README.md's example as an added package, `pack` at its limits, and sixteen tasks running one program at once.

### For the owner to decide
1. **Should `crossfade` refuse a negative distance that overlaps its own pixels?** It takes any Int, and its comment gives no limit. Take 24 bytes that go four 0s, four 200s and so on, with `cursor` at 4 and `end` at 20. `crossfade(4, 128)` makes all sixteen pixels 100, and blending the originals would give that for -4 too. But `crossfade(-4, 128)` makes pixels 12 to 15 into 150, with no warning. Someone who copies it to blend with the pixel to the left, or the row above, gets a wrong picture.
2. **Is the slow case of many stores still acceptable with pairs?** README.md gives 7 to 22 ns an instruction. A loop of 64 pair stores through 11 registers, entered for 8 passes at a time, took 32 to 54 ns, which is about 20 times as long as with no plan. The same loop with 128 single stores took about as long in all, at 16 to 33 ns an instruction.
3. **A pair store whose second word doesn't fit** writes nothing, as NOTES.md's open question says. In 15 bytes of memory, one at address 0 gives "reaches outside memory, at address 0", though that address is inside. No data is lost, but the message could puzzle someone.

The gaps that the owner has already accepted are as README.md says: a count of 64 or a `max_cycles` of -1 panics in the caller, and an endless loop with no limit hangs its host.

## 2027-01-08, at de28a69
One bug, of speed. No wrong answer was found. The three questions above are still open.

### The bug: routines that a run never reaches can make it ten times slower
**Input.** A program has this loop, and then a jump to its end:
```stet
code.label("pixel")
code.load(:r6, :r0, 0, :bytes1)
code.set(:r2, 2)
code.label("inner")
code.add(:u8x8, :r7, :r7, :r6)
code.add_constant(:r2, :r2, -1)
code.compare_words(:r2, :r3)
code.jump_if(:greater, "inner")
code.average(:u8x8, :r5, :r5, :r6)
code.store(:r5, :r0, 0, :bytes1)
code.add_constant(:r0, :r0, 1)
code.compare_words(:r0, :r1)
code.jump_if(:less, "pixel")
```
That jump skips 20 copies of this unrolled routine, each with its own label:
```stet
code.label(name)
for i in 0..64 {
  code.load(:r8, :r0, 8 * i)
  code.widen(:u8x8, :r9, :r8, :low)
  code.widen(:u8x8, :r10, :r8, :high)
  code.multiply_scaled(:u16x4, :r9, :r9, :r11, 8)
  code.multiply_scaled(:u16x4, :r10, :r10, :r11, 8)
  code.narrow(:u16_to_u8, :r8, :r9, :r10, :saturate)
  code.store(:r8, :r0, 8 * i)
}
code.add_constant(:r0, :r0, 512)
code.compare_words(:r0, :r1)
code.jump_if(:less, name)
```
Build it once. Run it 3,600 times on 48,000 bytes, with r0 set to 0 and r1 to 48,000 each time. That's a minute of 240x200 video.

**The right answer** is about 13 s, which the loop takes alone, or at most about twice that. README.md says that before a run plans again, it "waits until it has lost about as much time as that takes". And test/long_program.stet says that routines which a run never reaches mustn't slow it down.

**What it did.** It took 141 s. At best, a run took 3 ms on 47,000 bytes, and 28 to 35 ms on 48,000 or 49,000. A like loop with no plan takes 2 ms, so the run had lost about 1 ms, where planning this program takes about 20.

One unused routine is enough to take a run on 11,000 bytes from 0.6 ms to 2.3. With 200 of them, a run on 499,000 bytes went from 24 ms to 241. With 200 routines of 16 words each, one on 129,000 bytes went from 6.5 ms to 27.

### What was tried
All of it was in a copy of the project, or through callers that aren't committed.
- Generated programs, each run with plans and without, on cores that were kept from one program to the next while their memory changed size. Memory, registers, flags, cycles and faults all matched.
  - 16 million short ones, in which a few registers served as addresses, counters and totals at once. In a quarter of them, jumps went anywhere. A fifth ran in batches.
  - 100,000 with passes of up to 500 instructions and many fixed values, of which three quarters ran in batches.
  - 20,000 long enough for threads, with `STET_CORES` at 7, whose loads reached up to 3,000 bytes ahead of their stores.
- Other builds. About 400,000 such programs gave the same answers with `--no-avx512` and with `--dev`. The package's tests pass as JavaScript and as Wasm.
- A loop of pairs over 5 GiB, steps of 2^28 and over 2^30 bytes through 9 GiB, and 64 threaded runs started from the host's own threads.
- Running a loop in slices by a cycle limit, and finishing it on a copy of the core that was made partway.
- An empty program, empty and look-alike labels, and building again after a `BuildError`. Building 10,000 nested loops took 7 s, which fits README.md's times for planning.
- bench/versus.stet, in which no instruction that sums or rounds was slower than the same job by hand.
