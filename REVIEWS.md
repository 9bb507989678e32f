# Reviews

## 2027-01-08, at ed832a8
No bug found.

### What was tried
All of it was through callers that aren't committed.
- About 820,000 runs of generated loops, against a new model in C that works a lane at a time. Memory, registers, flags, cycles and faults all matched. The loops had every instruction, pairs that name their base or one register twice, running totals, inner loops, early exits, overlapping and backward addresses, and cycle limits. In samples, a third of the short loops ran in batches, and 30% of the long ones on threads. Some were run with `STET_CORES` at 1 and 3.
- Pairs at every address around memories of 0 to 33 bytes, with limits of 0, 2 and 3 cycles, and with offsets near 2^63 that wrap the address.
- A 4K frame widened by pairs up to a fault on the last byte, a loop of over 2^31 passes, and programs of a million instructions or 50,000 loops. None took over a second to build or run.
- About 1,100 generated loops with pairs, timed against the same with single loads and stores. The median took 89% as long, and none was slower by more than this machine's noise.
- The five demo routines against plain arithmetic, with extreme taps, odd sizes and negative row lengths. Also README.md's example as an added package, `pack` at its limits, and sixteen tasks running one program at once.

### For the owner to decide
1. **Should `crossfade` refuse a negative distance that overlaps its own pixels?** It takes any Int, and its comment gives no limit. Take 24 bytes that go four 0s, four 200s and so on, with `cursor` at 4 and `end` at 20. `crossfade(4, 128)` makes all sixteen pixels 100, and blending the originals would give that for -4 too. But `crossfade(-4, 128)` makes pixels 12 to 15 into 150, with no warning. Someone who copies it to blend with the pixel to the left, or the row above, gets a wrong picture.
2. **Is the slow case of many stores still acceptable with pairs?** README.md gives 7 to 22 ns an instruction. A loop of 64 pair stores through 11 registers, entered for 8 passes at a time, took 32 to 54 ns, which is about 20 times as long as with no plan. The same loop with 128 single stores took about as long in all, at 16 to 33 ns an instruction.
3. **A pair store whose second word doesn't fit** writes nothing, as NOTES.md's open question says. In 15 bytes of memory, one at address 0 gives "reaches outside memory, at address 0", though that address is inside. No data is lost, but the message could puzzle someone.

The gaps that the owner has already accepted are as README.md says: a count of 64 or a `max_cycles` of -1 panics in the caller, and an endless loop with no limit hangs its host.
