# Notes

## Open questions
- SPEC.md gives no instruction set and no timings. Those in README.md are invented here. Are they what the owner has in mind?
- SPEC.md speaks of "flags", and names only saturation. Two more, `equal` and `less`, are added so that programs can loop.

## Rules that must always hold
1. A carry or a borrow never crosses into a neighboring lane.
2. Every packed operation gives exactly what working each lane separately would give.
3. The saturation flag is set when a lane was really clamped, and only then.
4. The saturation flag stays set until my program clears it.
5. A load or a store outside memory stops my program with a fault. It changes nothing, and never crashes the host.
6. The cycle count is exactly the cost of the instructions that ran, and never passes the limit that I gave.
