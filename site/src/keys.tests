import test_tabs { css }
import ./player { open_country }

with test_tabs

test "holding any shortcut does just what one press does" {
  key = commands[each(0..commands.size)].keys
  tab = open_country(1)
  before = tab.screen()
  tab.key_down(key)
  pressed = tab.screen()
  expect pressed != before
  for _ in 0..3 {
    tab.key_repeat(key)
    expect tab.screen() == pressed
  }
}

test "holding H shows the way, and goes on showing it" {
  tab = open_country(1)
  tab.key_down("h")
  tab.key_repeat("h")
  expect tab.count(css(".hint")) == 1
}
