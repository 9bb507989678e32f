import ./plain
import ./samples

test "sums agree with the plain version" {
  samples.each_input((format, a, b) => {
    expect u64.wrap(of_lanes(format, a)) == plain.sum_lanes(format, a)
    expect of_differences(format, a, b) == plain.sum_differences(format, 0, a, b)
  })
}
