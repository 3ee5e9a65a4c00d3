import test_tabs { wait }
import ./player { headline, line, open_country, step_at, tally }

with test_tabs

test "the line tells of a hilltop, and of every stride back from a marsh" {
  set_time_limit(120s)
  tab = open_country(1)
  step_at(tab, 315)
  expect line(tab) == "A hilltop. The swing is half as fast up here, so aim well."
  for bearing in [220, 110] {
    step_at(tab, bearing)
    expect headline(tab) == "Marsh!"
  }

  wait(3s)
  expect line(tab) == "Sunk! You scrambled back to firm ground, which took 2 strides."
  expect tally(tab)[0] == "5" and tab.is_visible("Put the right boot down")
}

test "a special bag with no reply opens with seven letters, and names its express" {
  set_time_limit(120s)
  tab = open_country(1407, bag: :special)
  expect line(tab).starts_with(
    "Seven letters to deliver, seven leagues at a stride. The express for Short Rookstow is due by 7."
  )
  expect tally(tab)[1] == "19"
}
