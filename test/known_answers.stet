// Runs the benchmark's routines at full size, and checks all that they leave. The checksums were
// recorded from a core that ran one instruction at a time.
import crc
import eightlanes { Register }
import random
import ../bench/jobs { Job }
import ../demo/routines
import ./checks { Mismatch }

const checksums: List<u32> = [
  0xe3c5_772e, 0x1613_ef49, 0x2a16_a180, 0x584b_cf8b, 0x0a8e_45ba, 0x7604_d671, 0xf136_d502,
  0xa0cf_8967, 0x6be5_32fd, 0xc022_150d, 0x3fa3_2692, 0x36a2_b693,
]

fn main() {
  for index, job in jobs.for_pictures(3840 * 2160 * 4) + jobs.for_sounds(180 * 48_000 * 4) {
    checksum = checksum_of(job)
    if checksum != checksums[index] {
      fail Mismatch { what: "{job.name}, with the checksum {checksum}" }
    }
  }
}

// The routine runs to its end, then until a cycle limit, and then off the end of memory.
fn checksum_of(job: Job) -> u32 {
  var rng = random.new(1), checksum: u32 = 0
  var core = routines.core_for(rng.bytes(job.memory_size), job.size)
  for at in 0..job.size by 28 { core.memory.store_le32(at, 0xff00_ff00) }  // It's the key color.

  no_limit: Size? = none
  for (end, max_cycles) in [(job.size, no_limit), (job.size, 12_345_678), (1 << 30, no_limit)] {
    core.set(routines.cursor, 0)
    core.set(routines.end, u64(end))
    ending = ("{core.run(job.program, max_cycles)}") catch fault { "{fault} {fault.report}" }
    checksum = crc.crc32(checksum, "{ending} {Register.all.map(register => core.get(register))}")
    checksum = crc.crc32(checksum, core.memory)
  }

  checksum
}
