import ./helpers { all_arrangements }
import ./machine { Machine }

test "every journey stays in view" {
  for arrangement in all_arrangements() {
    frame = Frame.around(arrangement.track)
    expect Machine(arrangement).path().all(dot => frame.nearest_to(dot * 1.05) == dot * 1.05)
  }
}
