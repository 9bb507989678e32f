import ./plain
import ./samples

test "sums agree with the plain version" {
  samples.each_pair((format, a, _) => {
    expect u64.wrap(of_lanes(format, a)) == plain.sum_lanes(format, a)
  })
}
