import test_tabs { css, open_blank_tab, open_tab, wait }
import ./player { edition, open_country, planted_heel, step_at, tally }
import ./rules/country { generate }

with test_tabs

test "with no link, the country is the one whose number is today's date" {
  tab = open_tab("/")
  expect edition(tab) == "Today's country" and tab.is_disabled("Today's")
  date = "{time.date(Clock.now())}".replace("-", "").to_int() else 0
  expect tab.texts(css(".village")) == generate(date).villages.map(village => village.name)
}

test "today is the player's own date, and midnight doesn't change the country" {
  tab = open_blank_tab()

  // The tests' clock starts at 09:00 UTC on the first of March, which is 23:00 the day before here.
  tab.set_time_zone("Pacific/Honolulu")
  tab.visit("/")
  names = generate(20270228).villages.map(village => village.name)
  expect tab.texts(css(".village")) == names
  tab.press("p")
  wait(2h)
  tab.press("escape")
  expect tab.texts(css(".village")) == names
  tab.reload()
  expect tab.texts(css(".village")) == generate(20270301).villages.map(village => village.name)
}

test "a tab that was left open overnight leads to the new day's country" {
  set_time_limit(480s)
  tab = open_tab("/")
  tab.hide()
  wait(24h)
  tab.show()
  expect edition(tab) == "No. 20270301"
  tab.click("Today's")
  expect edition(tab) == "Today's country" and tab.address() == "/?country=20270302"
}

test "however the page was opened, today is the player's date, and only a click changes the country" {
  set_time_limit(360s)
  (address, opened) =
    each(("/", 20270228), ("/?country=20270228", 20270228), ("/?country=20270301", 20270301))
  tab = open_blank_tab()
  tab.set_time_zone("Pacific/Honolulu")
  tab.visit(address)
  villages = tab.texts(css(".village"))

  // It's 23:00 here, and these stop on each side of two midnights.
  for (pause, date) in [(59m, 20270228), (2m, 20270301), (23h + 58m, 20270301), (2m, 20270302)] {
    tab.hide()
    wait(pause)
    tab.show()
    expect tab.texts(css(".village")) == villages
    expect edition(tab) == if opened == date { "Today's country" } else { "No. {opened}" }
    expect tab.is_disabled("Today's") == (opened == date)
  }

  tab.click("Today's")
  expect tab.texts(css(".village")) == generate(20270302).villages.map(village => village.name)
}

test "a link that names no country gets today's, and an explanation" {
  tab = open_tab("/?country=" + each("0", "100000000", "narnia"))
  expect edition(tab) == "Today's country"
  expect tab.is_visible("That link doesn't name a country, so here is today's.")
}

test "a link that names no country still has its special bag" {
  tab = open_tab("/?country=narnia&bag=special")
  expect edition(tab) == "Today's country · special bag"
  expect tab.is_visible("That link doesn't name a country, so here is today's.")
}

test "a new country has a fresh round and an address of its own, and Back returns" {
  set_time_limit(120s)
  tab = open_country(1)
  home = planted_heel(tab)
  step_at(tab, 265)
  tab.click("New country")
  wait(5s)
  expect edition(tab) == tab.address().replace("/?country=", "No. ") and edition(tab) != "No. 1"
  expect planted_heel(tab) != home and tally(tab)[0] == "0"

  tab.back()
  expect edition(tab) == "No. 1" and planted_heel(tab) == home and tally(tab) == ["2", "14", "0/7"]
  tab.click("Today's")
  expect edition(tab) == "Today's country"
}

test "only bag=special means the special bag" {
  tab = open_tab("/?country=1&bag=" + each("other", "", "Special"))
  expect tally(tab) == ["0", "14", "0/7"]
    and tab.attribute("Special bag", "aria-pressed") == "false"
}

test "switching keeps the country, and New country and Today's keep the bag" {
  set_time_limit(180s)
  tab = open_country(1, bag: :special)
  expect tally(tab)[2] == "0/8" and tab.attribute("Special bag", "aria-pressed") == "true"
  map = (tab.texts(css(".village")), tab.attribute(css(".land"), "d"))
  for address in ["/?country=1", "/?country=1&bag=special"] {
    tab.click("Special bag")
    expect tab.address() == address
    expect (tab.texts(css(".village")), tab.attribute(css(".land"), "d")) == map
  }

  tab.click("New country")
  expect tab.address().ends_with("&bag=special") and tally(tab)[2] == "0/8"
  tab.click("Today's")
  expect tab.address() == "/?country=20270301&bag=special"
  expect edition(tab) == "Today's country · special bag" and tally(tab)[2] == "0/8"
}
