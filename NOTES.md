# Notes

## Open questions
- SPEC.md gives no instruction set and no timings. Those in README.md are invented here. Are they what the owner has in mind?
- SPEC.md speaks of "flags", and names only saturation. Two more, `equal` and `less`, are added so that programs can loop.
- A shift count outside 0 to 63, or a `max_cycles` outside 0 to 2^56, panics in the caller. Should a count of 64 or more shift everything out instead, as one of a lane's width does?
- Without `max_cycles`, a program with an endless loop hangs its host. Should a limit be required, or have a default?
- SPEC.md sets no speeds. Are the two slow cases in README.md acceptable: planning a very long loop, and a loop with many loads and stores that only gets a few passes at a time? The second can be 7 times slower than with no plan, and could be run an instruction at a time instead.

## Rules that must always hold
1. A carry or a borrow never crosses into a neighboring lane.
2. Every packed operation gives exactly what working each lane separately would give.
3. The saturation flag is set when a lane was really clamped, and only then.
4. The saturation flag stays set until my program clears it.
5. A load or a store outside memory stops my program with a fault. It changes nothing, and never crashes the host.
6. The cycle count is exactly the cost of the instructions that ran, and never passes the limit that I gave.
7. Running a loop in batches, or on several threads, changes nothing but the time that it takes.

## Other rules
- A result that lands exactly on a lane's limit wasn't clamped. A result that wraps never sets the flag.
- A saturating instruction works on every lane, so a lane that the program isn't using can set the flag.
- A load of under eight bytes sets the rest of the register to zero, and such a store writes the register's lowest bytes.
- An address is a register plus an offset, modulo 2^64.
- A shift by a lane's width or more shifts everything out. The count isn't reduced modulo the width.
- A shuffle takes each index modulo the number of lanes, so -1 picks the last.
- Widening a format of two lanes gives one 64-bit number, which a narrowing such as `:i64_to_i32` takes back.
- A jump costs the same whether or not it's taken, and a label costs nothing.
- A fault doesn't undo the instructions before it, and the next run starts again at the first instruction.
- If an instruction would both pass the cycle limit and reach outside memory, the fault is the limit's.
