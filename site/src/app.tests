import test_tabs { css }
import ./player { open_country }

with test_tabs

test "no run of clicks, keys and reloads makes the page panic" {
  set_time_limit(120s)
  tab = open_country(1)
  tab.run_random_steps(40)
  expect tab.count(css(".village")) == 7
}
