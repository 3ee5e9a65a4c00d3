// Which letter is chosen, by the page or by hand. rules/choice.tests tries the rule by itself.
import test_tabs { css, wait }
import ./player {
  choose_letter, chosen, headline, line, open_country, play, special_bearings, step_at, tally,
  terms_shown,
}

with test_tabs

test "a click or an arrow key chooses the village to make for, and takes no stride" {
  tab = open_country(1)
  expect chosen(tab) == "Short Ganderby"
  tab.press("left")
  expect chosen(tab) == "Less Puddlethorpe"
  choose_letter(tab, "Great Kettleford")
  tab.press("right")
  expect chosen(tab) == "Little Kettleford" and tally(tab)[0] == "0"

  // The letter that was clicked still has the focus, but Space is for the boots.
  step_at(tab, 40)
  expect chosen(tab) == "Little Kettleford" and tally(tab)[0] == "1"
}

test "any village takes its letter, and then the nearest one is chosen" {
  tab = open_country(1)
  play(tab, [265, 280])
  expect tally(tab) == ["2", "14", "1/7"] and tab.is_visible("6 letters to go.")
  expect tab.texts(css(".letter[aria-disabled=true] b")) == ["Much Puddlethorpe"]
  expect tab.texts(css(".village:has(.tick)")) == ["Much Puddlethorpe"]
  expect chosen(tab) == "Less Puddlethorpe"
  tab.press("left")
  expect chosen(tab) == "Little Kettleford"
}

test "the reply can be chosen only once the letter that awaits it is delivered" {
  set_time_limit(120s)
  tab = open_country(1, bag: :special)
  play(tab, special_bearings[..8])
  tab.reload()
  expect tally(tab) == ["8", "18", "5/8"] and tab.count(css(".post-office .envelope")) == 1
  expect terms_shown(tab)[1] == "Express, due by 4 (on time)"
    and terms_shown(tab)[4] == "Takes the reply"
  choose_letter(tab, "Post Office")
  tab.reload()
  expect chosen(tab) == "Post Office"

  tab.click("Start again")
  expect tab.texts(css(".letter[aria-disabled=true] b")) == ["Post Office"]
  expect tab.count(css(".post-office .envelope")) == 0
  tab.focus(css(".letter[aria-disabled=true]"))
  tab.press("enter")
  expect chosen(tab) == "Queen's Bramblestow"
  choose_letter(tab, "Short Ganderby")
  tab.press("left")
  expect chosen(tab) == "Less Puddlethorpe"
}

test "the express is chosen ahead of the nearest letter, until it's delivered" {
  set_time_limit(120s)
  tab = open_country(1, bag: :special)
  expect chosen(tab) == "Queen's Bramblestow"
  play(tab, [276, 300])
  expect headline(tab) == "Delivered to Less Puddlethorpe." and chosen(tab) == "Queen's Bramblestow"
  play(tab, [54, 330])
  expect headline(tab) == "Delivered to Queen's Bramblestow." and tally(tab)[0] == "4"
  expect chosen(tab) == "King's Bramblestow"

  tab.click("Start again")
  expect chosen(tab) == "Queen's Bramblestow"
  tab.click("Special bag")
  expect chosen(tab) == "Short Ganderby"
}

test "the express is given up as a splash makes it late, but can be chosen again" {
  set_time_limit(180s)
  tab = open_country(1, bag: :special)
  play(tab, [140, 140, 140])
  expect headline(tab) == "Splash!" and chosen(tab) == "Queen's Bramblestow"
  expect terms_shown(tab)[1] == "Express, due by 4 (1 stride left)"
  step_at(tab, 140)
  expect headline(tab) == "Splash! The express is late." and chosen(tab) == "Short Ganderby"
  tab.reload()
  expect chosen(tab) == "Short Ganderby"

  choose_letter(tab, "Queen's Bramblestow")
  step_at(tab, 140)
  expect tally(tab)[0] == "5" and headline(tab) == "Splash!"
  expect chosen(tab) == "Queen's Bramblestow"
  choose_letter(tab, "Short Ganderby")
  tab.click("Start again")
  expect chosen(tab) == "Queen's Bramblestow"
}

test "another letter stays chosen as the express turns late, and the line says so just then" {
  set_time_limit(180s)
  tab = open_country(1, bag: :special)
  choose_letter(tab, "Great Kettleford")
  for words in ["Splash!", "Splash!", "Splash!", "Splash! The express is late.", "Splash!"] {
    step_at(tab, 140)
    expect headline(tab) == words and chosen(tab) == "Great Kettleford"
  }
}

test "a delivery that makes the express late is followed by the nearest letter" {
  set_time_limit(120s)
  tab = open_country(1, bag: :special)
  play(tab, [140, 140, 276, 300])
  expect tally(tab)[0] == "4" and chosen(tab) == "Much Puddlethorpe"
  expect headline(tab) == "Delivered to Less Puddlethorpe. The express is late."
  tab.click("Start again")
  expect not headline(tab).contains("late")
}

test "a stride back can make the express late" {
  set_time_limit(120s)
  tab = open_country(1, bag: :special)
  play(tab, [140, 140, 265])
  expect headline(tab) == "Marsh!" and chosen(tab) == "Queen's Bramblestow"
  wait(2600ms)
  expect headline(tab) == "Sunk! The express is late."
  for _ in 0..2 {
    expect tally(tab)[0] == "4" and chosen(tab) == "Short Ganderby"
    tab.reload()
  }
}

test "a stride that makes the express late leaves the way alone, and the line says that it's late" {
  set_time_limit(180s)
  tab = open_country(1, bag: :special)
  tab.press("h")
  play(tab, [140, 140, 140, 40])
  expect headline(tab) == "Firm ground. The express is late."
    and chosen(tab) == "Queen's Bramblestow"
  expect line(tab).contains("Press in the green wedge.")
}

test "the way goes on to an express that turns late a stride short of its village" {
  set_time_limit(180s)
  tab = open_country(9, bag: :special)
  play(tab, [83, 83, 83, 83])
  tab.click("Show the way")
  step_at(tab, 312)
  expect tally(tab)[0] == "5" and chosen(tab) == "Nether Thistleford"
  expect headline(tab).ends_with(" The express is late.")
  expect line(tab).contains("Press in the green wedge.")
  step_at(tab, 300)
  expect headline(tab).starts_with("Delivered to Nether Thistleford.") and tally(tab)[0] == "9"
}

test "a stride that makes the express late gives it up only if the way is hidden" {
  set_time_limit(180s)
  tab = open_country(1, bag: :special)
  play(tab, [140, 140, 140, 285])
  expect headline(tab).ends_with(" The express is late.") and chosen(tab) == "Short Ganderby"

  tab.click("Start again")
  tab.press("h")
  play(tab, [140, 140, 140, 285])
  expect headline(tab).ends_with(" The express is late.") and chosen(tab) == "Queen's Bramblestow"
  play(tab, [354, 339])
  expect headline(tab).starts_with("Delivered to Queen's Bramblestow.") and tally(tab)[0] == "9"
}

test "an express that turned late while the way was shown stays chosen once it's hidden" {
  set_time_limit(180s)
  tab = open_country(1, bag: :special)
  tab.click("Show the way")
  play(tab, [140, 140, 140, 285])
  tab.click("Show the way")
  expect tab.count(css(".hint")) == 0 and terms_shown(tab)[1] == "Express, due by 4 (late)"
  expect chosen(tab) == "Queen's Bramblestow"
  step_at(tab, 354)
  expect tally(tab)[0] == "5" and chosen(tab) == "Queen's Bramblestow"
  tab.reload()
  expect tally(tab)[0] == "5" and chosen(tab) == "Queen's Bramblestow"
}
