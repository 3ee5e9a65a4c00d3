import ./geometry { at_leagues }
import ./samples { parkland }

fn Stopwatch.run_for(edit self, ms: Int) {
  for _ in 0..ms { @count_frame(1000, false) }
}

test "the boot lands where the clock has it, and the next press is heard 150 ms later" {
  var round = Round(parkland()), watch = Stopwatch()
  watch.run_for(900)
  expect watch.press(edit round) == :delivered(0) and round.heel() == at_leagues(13.0, 18.0)
  watch.run_for(149)
  expect watch.press(edit round) is none
  watch.run_for(1)
  expect watch.press(edit round) == :stood(:meadow) and round.score() == 2
}

test "a boot that has sunk takes no stride, and the next press is heard 600 ms after going back" {
  var round = Round(parkland()), watch = Stopwatch()
  watch.run_for(2700)
  expect watch.press(edit round) == :stood(:marsh)
  watch.run_for(2500)
  expect watch.press(edit round) is none and watch.sink(edit round) == 1
  watch.run_for(599)
  expect watch.press(edit round) is none
  watch.run_for(1)
  expect watch.press(edit round) is not none and round.score() == 3
}

test "a fast screen loses no time to rounding" {
  var watch = Stopwatch()
  for _ in 0..1440 { watch.count_frame(6944, true) }
  expect watch.ms() == 4999
}
