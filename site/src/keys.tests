import test_tabs
import ./player { open_country }

with test_tabs

test "holding any shortcut does just what one press does" {
  key = commands[each(0..commands.size)].keys
  tab = open_country(1)
  before = tab.screen()
  tab.key_down(key)
  pressed = tab.screen()
  expect pressed != before
  for _ in 0..3 {
    tab.key_repeat(key)
    expect tab.screen() == pressed
  }
}
