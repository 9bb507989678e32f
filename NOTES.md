# Notes

## Open questions
- May a short run fall short of rule 13 where its inputs choose between two ways to a loop? `build` guesses along the shorter way, which may be the one that's never taken, and may set another count for an inner loop. The run then loses about 500 passes, or about the time of planning that loop, before it has its own plan. It can't plan at once, because of rule 14, so for now that's allowed.

## Rules that must always hold
1. A carry or a borrow never crosses into a neighboring lane.
2. Every packed operation gives exactly what working each lane separately would give.
3. The saturation flag is set when a lane was really clamped, and only then.
4. The saturation flag stays set until my program clears it.
5. A load or a store outside memory stops my program with a fault. It changes nothing, and never crashes the host. That goes for the whole of a pair, if any of its sixteen bytes is outside.
6. The cycle count is exactly the cost of the instructions that ran, and never passes the limit that I gave.
7. Running a loop in batches or on several threads, or planning it again, changes nothing but the time that it takes.
8. An instruction that sums across lanes or rounds works out its exact result first, and wraps or clamps once, at the end. No product, partial sum or rounding overflows on the way.
9. A lane of a result depends only on the lanes that it's said to use, and the saturation flag is set just when such a finished result was clamped.
10. Storing a pair, and loading it back from the same address into two different registers, gives the same two words in the same order.
11. A pair load changes only its two registers, and a pair store only its sixteen bytes. Neither touches a flag.
12. A crossfade gives each pixel the blend of two original pixels, whatever the distance.
13. Code that a run never reaches doesn't make the run much slower.
14. A cycle limit bounds the time that a run spends on planning again.

## Other rules
- A result that lands exactly on a lane's limit wasn't clamped. A result that wraps never sets the flag.
- A saturating instruction works on every lane, so a lane that the program isn't using can set the flag.
- A load of under eight bytes sets the rest of the register to zero, and such a store writes the register's lowest bytes.
- An address is a register plus an offset, modulo 2^64.
- A pair may name any two registers, in any order, and either may be its base. Its address is worked out once, before any register is written.
- If a pair load names one register twice, that register ends up with the second word.
- If only a pair's first word is inside memory, it moves neither word, and its fault gives the address of its first byte.
- A loop that uses pairs takes no longer on the host than it does with single loads and stores.
- A shift by a lane's width or more shifts everything out. The count isn't reduced modulo the width.
- A count that rounds may be a lane's width or more, and the same arithmetic then applies: an unsigned byte of 128, shifted by 8, gives 1. A count of 0 divides by one.
- A sum of differences, a sum of lanes and a rounding shift never set the saturation flag.
- The register that's written may be any of those that are read, including a total.
- In a loop, a saturating total is clamped at each instruction, and the next goes on from the clamped number.
- A loop that sums across lanes or rounds, even to keep a wrapping running total, takes no longer on the host than the same job written with the other instructions.
- A shuffle takes each index modulo the number of lanes, so -1 picks the last.
- Widening a format of two lanes gives one 64-bit number, which a narrowing such as `:i64_to_i32` takes back.
- A jump costs the same whether or not it's taken, and a label costs nothing.
- A fault doesn't undo the instructions before it, and the next run starts again at the first instruction.
- If an instruction would both pass the cycle limit and reach outside memory, the fault is the limit's.
- A crossfade with a negative distance works down from the end. If one of its pixels is outside memory, it faults before it has changed any.
- However few passes it gets at a time, a loop takes at most about twice as long as it would if it were never batched.
