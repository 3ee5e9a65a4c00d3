import test_tabs { css, open_tab, wait }
import ./drawing/paper
import ./player {
  edition, headline, legs_reported, open_country, par_bearings, planted_heel, play,
  play_to_the_report, short_bearings, special_bearings, spot_of, step_at, tally,
}

with test_tabs

test "the report adds up a round that had a splash and a sinking" {
  set_time_limit(120s)
  tab = open_country(1)
  play(tab, [140, 265])
  wait(3s)
  play_to_the_report(tab, par_bearings)

  expect tally(tab) == ["17", "14", "7/7"] and tab.is_focused(css("h2", text: "First-class post"))
  expect tab.texts(css(".summary > p")) == [
    "You finished 3 over par, and walked 112 leagues where a crow would have flown 87. Your strides include 1 splash.",
  ]
  expect tab.texts(css(".caption")) == ["The Barony of Hither, 17 strides, 3 over par"]
  expect edition(tab) == "No. 1 · your best is 17"
  expect tab.texts(css(".summary td")).chunks(3).map(row => row.join(" ")) == [
    "Little Kettleford 14.1 5", "King's Bramblestow 12.8 2", "Short Ganderby 14.6 2",
    "Great Kettleford 14.5 2", "Queen's Bramblestow 13.1 2", "Much Puddlethorpe 14.0 2",
    "Less Puddlethorpe 4.2 2",
  ]
}

test "a splash before the first stride counts in the first leg, and not in the leagues" {
  set_time_limit(120s)
  tab = open_country(1)
  step_at(tab, 140)
  play_to_the_report(tab, short_bearings)
  expect tally(tab)[0] == "13" and legs_reported(tab) == "3, 2, 2, 1, 1, 2, 2"
  expect tab.has_text(css(".summary > p"), "walked 84 leagues")
}

test "a splash just after a delivery, or just before one, counts in the leg that it's in" {
  set_time_limit(120s)
  tab = open_country(1)
  for i, bearing in short_bearings {
    if i == 2 { step_at(tab, 200) }
    if i == 11 { step_at(tab, 320) }
    step_at(tab, bearing)
  }

  wait(2s)
  expect tab.texts(css(".caption")) == ["The Barony of Hither, 14 strides, level with par"]
  expect legs_reported(tab) == "2, 3, 2, 1, 1, 2, 3"
}

test "the map shows each stride where it was taken, in its boot's color" {
  set_time_limit(120s)
  tab = open_country(1)
  var heels: List<paper.Spot> = [planted_heel(tab)]
  for bearing in par_bearings {
    step_at(tab, bearing)
    heels.push(planted_heel(tab))
  }

  wait(2s)
  expect tab.count(css(".stride-line")) == 14
  for stride in 1..=14 {
    drawn = css(".stride-line:nth-of-type({stride})")
    expect tab.attribute(drawn, "d") == paper.line_through(heels[stride - 1..=stride])
    expect tab.attribute(drawn, "stroke") == if stride % 2 == 1 { "#b5342a" } else { "#23508c" }
    expect spot_of(tab, css(".stride-number", text: "{stride}")) == heels[stride]
  }

  expect tab.count(css(".comparison")) == 0
  tab.click("Show the route that sets par")
  route = tab.attribute(css(".comparison"), "d") else ""
  expect route.starts_with("M{heels[0].pair()}L") and route.split('L').list().size == 15
}

test "presses after the last letter do nothing, and starting again cancels the report" {
  set_time_limit(240s)
  tab = open_country(1)
  play(tab, par_bearings)
  wait(500ms)
  tab.press("space")
  tab.press("h")
  tab.click(css(".stage"))
  expect headline(tab) == "The bag is empty!" and tally(tab) == ["14", "14", "7/7"]

  tab.click("Start again")
  wait(5s)
  expect tab.count(css("#keepsake")) == 0 and tally(tab) == ["0", "14", "0/7"]
  play_to_the_report(tab, par_bearings)
  expect tab.texts(css(".caption")) == ["The Barony of Hither, 14 strides, level with par"]
}

test "the saved map is a picture by itself, and owns up to hints" {
  set_time_limit(120s)
  tab = open_country(1)
  tab.press("h")
  tab.press("h")
  play_to_the_report(tab, par_bearings)
  tab.click("Save the map")
  [file] = tab.downloads() else panic("there isn't one download")
  picture = file.text()
  expect file.name == "seven-leagues-1.svg"
    and picture.contains(`xmlns="http://www.w3.org/2000/svg"`)
  expect picture.contains("14 strides, level with par, with the way shown")
  expect picture.split_text("stride-line").list().size == 15

  // A round with hints sets no record.
  expect edition(tab) == "No. 1"
}

// test/clipboard.mjs tries a browser that refuses to copy, which a page test can't.
test "a finished round is remembered, can be shared, and leads on to another" {
  set_time_limit(120s)
  tab = open_country(1)
  play_to_the_report(tab, par_bearings)
  expect edition(tab) == "No. 1 · your best is 14"

  tab.click("Copy a challenge")
  challenge = tab.copied() else ""
  expect challenge.starts_with(
    "Exactly Seven Leagues: The Barony of Hither in 14 strides, level with par. http"
  )
  expect challenge.ends_with("/?country=1")

  tab.click("Another country")
  expect tab.count(css("#keepsake")) == 0 and tally(tab)[0] == "0"
  expect not edition(tab).contains("your best")
}

test "a round that's level with par has its rank, and its splashes are counted" {
  set_time_limit(120s)
  tab = open_country(1)
  play_to_the_report(tab, [140, 140] + short_bearings)
  expect tab.texts(css(".summary > :is(h2, p)")) == [
    "Royal Courier",
    "You finished level with par, and walked 84 leagues where a crow would have flown 69. Your strides include 2 splashes.",
  ]
  expect legs_reported(tab) == "4, 2, 2, 1, 1, 2, 2"
}

test "at any size, the table of legs fits its width" {
  set_time_limit(120s)
  tab = open_country(1)
  play_to_the_report(tab, short_bearings)
  for (width, height) in [(800, 390), (568, 320), (320, 640), (833, 481), (1280, 800)] {
    tab.resize(width, height)
    expect not tab.overflows_horizontally(css(".summary, .summary *"))
  }
}

// The sound is left on, since the eighth delivery has a bell of its own.
test "a special round has eight legs and a best of its own, and is shared as special" {
  set_time_limit(180s)
  tab = open_tab("/?country=1&bag=special")
  play_to_the_report(tab, special_bearings)
  expect tab.texts(css(".summary td")).chunks(3).map(row => row[0]) == [
    "Less Puddlethorpe", "Queen's Bramblestow", "King's Bramblestow", "Great Kettleford",
    "Little Kettleford", "Post Office", "Much Puddlethorpe", "Short Ganderby",
  ]
  expect legs_reported(tab) == "2, 2, 1, 1, 2, 2, 2, 3" and tally(tab) == ["15", "18", "8/8"]
  expect edition(tab) == "No. 1 · special bag · your best is 15"
  expect tab.texts(css(".caption"))
    == ["The Barony of Hither (special bag), 15 strides, 3 under par"]
  expect not tab.has_text(css(".summary"), "fine") and tab.has_text(css("#keepsake"), "(on time)")
  expect not tab.is_visible("Try the special bag")

  tab.click("Copy a challenge")
  challenge = tab.copied() else ""
  expect challenge.contains("Hither (special bag) in 15 strides")
    and challenge.ends_with("/?country=1&bag=special")
  tab.click("Save the map")
  expect tab.downloads().map(file => file.name) == ["seven-leagues-1-special.svg"]

  tab.click("Special bag")
  expect edition(tab) == "No. 1" and tally(tab) == ["0", "14", "0/7"]
}

test "an ordinary round's report offers the special bag" {
  set_time_limit(120s)
  tab = open_country(1)
  play_to_the_report(tab, short_bearings)
  tab.click("Try the special bag")
  expect tab.address() == "/?country=1&bag=special" and tally(tab) == ["0", "18", "0/8"]
}

test "a late express is fined in its leg, and the report and its map say so, after a reload too" {
  set_time_limit(180s)
  tab = open_country(1, bag: :special)
  play(tab, [140] + special_bearings[..3])
  expect tally(tab)[0] == "4"
  step_at(tab, special_bearings[3])
  expect tally(tab)[0] == "8"
  expect headline(tab)
    == "Delivered to Queen's Bramblestow. The express was late, so there's a fine of 3."
  play_to_the_report(tab, special_bearings[4..])
  for _ in 0..2 {
    expect tally(tab)[0] == "19" and legs_reported(tab) == "3, 5, 1, 1, 2, 2, 2, 3"
    expect tab.texts(css(".summary > p")) == [
      "You finished 1 over par, and walked 105 leagues where a crow would have flown 80. Your strides include 1 splash. The express was late, so your score includes a fine of 3.",
    ]
    expect tab.texts(css("#keepsake .terms")) == [
      "Left boot only",
      "Express, due by 4 (late, fine of 3)",
      "Awaits a reply",
      "Right boot only",
      "Takes the reply",
    ]
    tab.reload()
  }
}
