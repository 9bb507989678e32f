// Times a crossfade that goes down through memory against one that goes up.
import ../bench/timing { Trial }
import ../demo/routines
import ./checks

fn main() {
  for size in [1000, 100_000, 3840 * 2160] {
    for distance in [1, 3840, size] {
      registers: List<Int> = [distance, distance + size]
      checks.expect_about_as_fast(
        "{size} pixels, at a distance of {-distance}",
        size + 2 * distance,
        Trial { program: routines.crossfade(distance, 77), registers },
        Trial { program: routines.crossfade(-distance, 77), registers },
      )
    }
  }
}
