# Notes

## Rules that must always hold
1. Every packed operation gives exactly what working each lane separately would give. A lane of a result depends only on the lanes that it's said to use, so a carry or a borrow never crosses into a neighboring lane.
2. An instruction that sums across lanes or rounds works out its exact result first, and wraps or clamps once, at the end. No product, partial sum or rounding overflows on the way.
3. The saturation flag is set when a lane's finished result was really clamped, and only then. It stays set until my program clears it.
4. A load or a store outside memory stops my program with a fault. It changes nothing, and never crashes the host. That goes for the whole of a pair, if any of its sixteen bytes is outside.
5. A pair load changes only its two registers, and a pair store only its sixteen bytes. Neither touches a flag.
6. Storing a pair, and loading it back from the same address into two different registers, gives the same two words in the same order.
7. The cycle count is exactly the cost of the instructions that ran, and never passes the limit that I gave.
8. Running a loop in batches or on several threads, or planning it again, changes nothing but the time that it takes.
9. A cycle limit bounds the time that a run spends on planning again.
10. Code that a run never reaches doesn't make the run much slower. The exception is that where inputs choose between two ways to a loop, a run may go round it singly until it has its own plan.
11. A crossfade gives each pixel the blend of two original pixels, whatever the distance.

## Other rules
- A saturating instruction works on every lane, so a lane that the program isn't using can set the flag.
- In a loop, a saturating total is clamped at each instruction, and the next goes on from the clamped number.
- The register that's written may be any of those that are read, including a total.
- A count isn't reduced modulo the lane's width. A plain shift by that width or more shifts everything out, and one that rounds keeps to the same arithmetic: an unsigned byte of 128, shifted by 8, gives 1. A count of 0 divides by one.
- A shuffle takes each index modulo the number of lanes, so -1 picks the last.
- Widening a format of two lanes gives one 64-bit number, which a narrowing such as `:i64_to_i32` takes back.
- A load of under eight bytes sets the rest of the register to zero, and such a store writes the register's lowest bytes.
- An address is a register plus an offset, modulo 2^64.
- A jump costs the same whether or not it's taken, and a label costs nothing.
- A fault doesn't undo the instructions before it.
- A pair's fault gives the address of its first byte, even if its first word is inside memory.
- If an instruction would both pass the cycle limit and reach outside memory, the fault is the limit's.
- A crossfade with a negative distance works down from the end. If one of its pixels is outside memory, it faults before it has changed any.
- A loop that uses pairs takes no longer on the host than it does with single loads and stores.
- A loop that sums across lanes or rounds, even to keep a wrapping running total, takes no longer on the host than the same job written with the other instructions.
- However few passes it gets at a time, a loop takes at most about twice as long as it would if it were never batched. The known worse case is about three times as long, for stores through ten or more registers whose steps and distances are all multiples of 1,024.
