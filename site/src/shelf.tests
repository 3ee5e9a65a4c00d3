import random
import test_tabs { BrowserTab, css, open_tab, wait }
import ./keys
import ./player {
  choose_letter, chosen, drawn_bearing, edition, headline, legs_reported, line, open_country,
  ordinary_key, planted_heel, play, play_to_the_report, short_bearings, special_bearings,
  special_key, step_at, store_round, tally,
}
import ./rules/bag { Bag }
import ./rules/round { Move }
import ./rules/samples { ordinary_bag }

with test_tabs

const picked_up = "Your round has been picked up again."

// Where each element is drawn. A class of the style sheet's picks them out.
fn places(tab: BrowserTab, class: Str) -> List<Text?> {
  List.filled_by(tab.count(css(class)), i => {
    tab.attribute(css(":nth-child({i + 1} of {class})"), "transform")
  })
}

// The prints, the tally, the bag, the chosen village and the free foot.
fn round_shown(tab: BrowserTab) -> (List<Text?>, List<Text>) {
  words = tab.texts(css(".tally dd, .letter, .letter[aria-pressed=true] b, .stride"))
  (places(tab, ".print"), words)
}

fn report_shown(tab: BrowserTab) -> (List<Text?>, List<Text>) {
  (places(tab, ".stride-number"), tab.texts(css(".caption, .summary :is(h2, p, td), .edition")))
}

test "a round goes on after a reload, and once it's finished opens at the same report" {
  set_time_limit(120s)
  tab = open_country(1)
  expect not tab.is_visible(picked_up)
  play(tab, [246, 312, 200])
  left = round_shown(tab)
  tab.reload()
  expect round_shown(tab) == left and headline(tab) == picked_up and tally(tab)[0] == "3"
  expect tab.texts(css(".letter[aria-disabled=true] b")) == ["Much Puddlethorpe"]
  expect tab.is_visible("Put the left boot down") and drawn_bearing(tab).is_near(132.0, 3.0)

  play_to_the_report(tab, short_bearings[2..])
  expect tally(tab)[0] == "13" and edition(tab) == "No. 1 · your best is 13"
  expect legs_reported(tab) == "2, 3, 2, 1, 1, 2, 2" and not tab.is_visible(picked_up)
  report = report_shown(tab)
  tab.reload()
  expect report_shown(tab) == report and tab.is_visible(picked_up)

  tab.click("Another country")
  tab.back()
  expect report_shown(tab) == report

  tab.click("Start again")
  tab.reload()
  expect tally(tab)[0] == "0" and edition(tab) == "No. 1 · your best is 13"
}

test "a round that was left in a marsh comes back sunk, and the stride back counts once" {
  set_time_limit(120s)
  tab = open_country(1)
  home = planted_heel(tab)
  step_at(tab, 265)
  for _ in 0..2 {
    tab.reload()
    expect planted_heel(tab) == home and tally(tab)[0] == "2"
    expect tab.is_visible("Put the left boot down")
    expect line(tab).contains("You left it in a marsh")
  }

  step_at(tab, 340)
  tab.reload()
  expect tally(tab)[0] == "3" and tab.is_visible("7 letters to go.")
}

test "Back picks a round up, and Start again throws away only that country's" {
  set_time_limit(120s)
  tab = open_country(1)
  step_at(tab, 246)
  tab.click("New country")
  tab.press("right")
  elsewhere = round_shown(tab)
  tab.back()
  expect tally(tab)[0] == "1"

  tab.click("Start again")
  tab.reload()
  expect tally(tab)[0] == "0" and headline(tab) != picked_up
  tab.forward()
  expect round_shown(tab) == elsewhere and headline(tab) == picked_up
}

test "Today's and a link each pick a round up, with the village that was chosen" {
  set_time_limit(120s)
  tab = open_country(1)
  choose_letter(tab, "Great Kettleford")
  first = round_shown(tab)
  tab.click("Today's")
  tab.press("space")
  todays = round_shown(tab)

  tab.visit("/?country=1")
  expect round_shown(tab) == first
  tab.click("Today's")
  expect round_shown(tab) == todays and tally(tab)[0] == "1"
}

test "two tabs on different countries each keep their round" {
  set_time_limit(120s)
  (first, second) = (open_country(1), open_tab("/?country=2"))
  step_at(first, 246)
  second.press("space")
  step_at(first, 312)
  second.press("right")
  second_round = round_shown(second)
  first.reload()
  second.reload()
  expect tally(first) == ["2", "14", "1/7"] and round_shown(second) == second_round
}

test "two tabs on one country each play their own, and the one that played last is kept whole" {
  set_time_limit(120s)
  (first, second) = (open_country(1), open_tab("/?country=1"))
  step_at(first, 246)
  second.press("h")
  step_at(second, 140)
  step_at(first, 312)
  expect tally(first) == ["2", "14", "1/7"] and tally(second) == ["1", "14", "0/7"]

  // None of these changes the second tab's round.
  second.press("h")
  second.click(css(".letter[aria-pressed=true]"))
  second.press("p")
  second.press("escape")
  third = open_tab("/?country=1")
  expect round_shown(third) == round_shown(first)

  // Nor does closing a tab.
  step_at(second, 40)
  second.press("right")
  first.close()
  third.reload()
  expect round_shown(third) == round_shown(second)
}

test "an idle tab's choice of letter and way leaves another's round, but its stride replaces it" {
  set_time_limit(240s)
  (first, second) = (open_country(1), open_tab("/?country=1"))
  play(first, short_bearings[..11])
  second.press("right")
  second.press("h")
  expect chosen(second) == "King's Bramblestow" and second.count(css(".hint")) == 1
  first.reload()
  expect tally(first) == ["11", "14", "6/7"]
  step_at(first, 54)
  expect edition(first) == "No. 1 · your best is 12"

  step_at(second, 40)
  first.reload()
  expect tally(first) == ["1", "14", "0/7"] and chosen(first) == "King's Bramblestow"
}

// The moves of the round that a new tab would pick up.
fn moves_kept(tab: BrowserTab, bag: Frozen<Bag>) -> List<Move> {
  text = tab.stored(:local, ordinary_key) else return []
  json.decode<Diary>(text).pick_up(bag)?.round.moves else panic("the kept round is impossible")
}

test "whatever two tabs do, only play and Start again change the strides that are kept" {
  set_time_limit(480s)
  bag = ordinary_bag(1)
  tabs = [open_country(1), open_tab("/?country=1")]
  var rng = random.new(1), times_behind = 0
  for _ in 0..20 {
    tab = tabs[rng.below(2)]
    wait(Duration.from_ms(rng.below(2600)))
    (kept, score) = (moves_kept(tab, bag), tally(tab)[0])
    match rng.below(6) {
      0 => {
        tab.click("Start again")
        expect moves_kept(tab, bag).is_empty()
      }
      1 => {
        tab.reload()
        expect moves_kept(tab, bag) == kept
      }
      else => {
        tab.press("space")
        expect (moves_kept(tab, bag) == kept) == (tally(tab)[0] == score)
      }
    }

    played = moves_kept(tab, bag)
    if tally(tabs[0]) != tally(tabs[1]) { times_behind += 1 }
    for idle in tabs {
      idle.press(keys.commands[rng.below(keys.commands.size)].keys)
      idle.press("escape")
      waiting = idle.texts(css(".letter[aria-disabled=false] b"))
      choose_letter(idle, waiting[rng.below(waiting.size)])
      expect moves_kept(idle, bag) == played
    }
  }

  expect times_behind >= 10
}

test "a tab's choices are still kept if another has only chosen, or only come back from a marsh" {
  set_time_limit(240s)
  first = open_country(1)
  store_round(first, ordinary_key, [265], 0)
  first.reload()
  second = open_tab("/?country=1")
  first.press("left")
  second.press("right")
  second.press("h")
  expect first.stored(:local, ordinary_key)
    == `{"moves":[{"press":265},"sinking"],"target":1,"was_hinted":true}`
}

test "asking for the way when storage is full, and then leaving, doesn't win back a record" {
  set_time_limit(120s)
  tab = open_country(1)
  step_at(tab, 246)
  tab.set_storage_full(true)
  tab.press("h")
  tab.reload()
  expect tally(tab)[0] == "0"
}

test "a tab that can't store its choice of letter leaves the round that's kept" {
  set_time_limit(120s)
  first = open_country(1)
  step_at(first, 246)
  second = open_tab("/?country=1")
  second.set_storage_full(true)
  second.press("right")
  first.reload()
  expect tally(first)[0] == "1"
}

test "an idle tab's choice doesn't displace a round that couldn't be stored" {
  set_time_limit(120s)
  (first, second) = (open_country(1), open_tab("/?country=1"))
  first.set_storage_full(true)
  step_at(first, 246)
  first.set_storage_full(false)
  second.press("right")
  for _ in 0..2 { first.click("Special bag") }
  expect tally(first) == ["1", "14", "0/7"]
}

test "another tab's stride displaces a round that couldn't be stored" {
  set_time_limit(120s)
  (first, second) = (open_country(1), open_tab("/?country=1"))
  first.set_storage_full(true)
  play(first, [246, 312])
  first.set_storage_full(false)
  step_at(second, 40)
  for _ in 0..2 { first.click("Special bag") }
  expect tally(first) == ["1", "14", "0/7"]
}

// This test and the next have the text that browsers already hold, so its form can't change.
test "a kept round whose last letter is a late express is fined, and sets its record" {
  set_time_limit(120s)
  tab = open_country(1, bag: :special)
  tab.store(
    :local,
    "seven-leagues.round.1-special",
    `{"moves":[{"press":315},{"press":63},{"press":219},{"press":42},{"press":45},{"press":243},{"press":24},{"press":282},{"press":186},{"press":351},{"press":159},{"press":135},{"press":198},{"press":357},{"press":228},{"press":264},{"press":57},{"press":273},{"press":342}],"target":2,"was_hinted":false}`,
  )
  tab.reload()
  expect tally(tab)[0] == "19" and line(tab) == "{picked_up} 1 letter to go."

  step_at(tab, 63)
  expect line(tab)
    == "The bag is empty! The express was late, so there's a fine of 3. Every letter is delivered."
  expect tally(tab)[0] == "23"
  expect tab.stored(:local, "seven-leagues.logbook") == `{"best":{"1-special":23}}`
}

test "a finished round is stored with no letter chosen, and opens from that or from a null" {
  set_time_limit(120s)
  finished = `{"moves":[{"press":246},{"press":312},{"press":42},{"press":252},{"press":60},{"press":330},{"press":66},{"press":102},{"press":180},{"press":216},{"press":30},{"press":54}],"was_hinted":false}`
  tab = open_country(1)
  store_round(tab, ordinary_key, short_bearings, none)
  expect tab.stored(:local, ordinary_key) == finished
  for text in [finished, finished.replace("],", `],"target":null,`)] {
    tab.store(:local, ordinary_key, text)
    tab.reload()
    expect tab.texts(css(".caption")) == ["The Barony of Hither, 12 strides, 2 under par"]
  }
}

test "a finished round that's overwritten with nonsense is dropped, and its best stays" {
  set_time_limit(120s)
  tab = open_country(1)
  play(tab, short_bearings)
  tab.store(:local, ordinary_key, "nonsense")
  tab.reload()
  expect tally(tab)[0] == "0" and edition(tab) == "No. 1 · your best is 12"
}

test "a kept round that's unreadable or impossible is dropped, and no other is harmed" {
  set_time_limit(120s)
  tab = open_country(1)
  first_screen = tab.screen()
  readable = `{"moves":[{"press":265},"sinking"],"target":0,"was_hinted":false}`
  tab.store(:local, "seven-leagues.round.2", `{"moves":[{"press":0}],"target":6,"was_hinted":true}`)
  for text in [
    "",
    "\{}",
    readable.replace(`,"was_hinted":false`, ""),
    readable.replace("265", "625"),
    readable.replace("265", "40"),
    readable.replace(`"sinking"`, `{"press":85}`),
    readable.replace(`"target":0`, `"target":7`),
  ] {
    tab.store(:local, ordinary_key, text)
    tab.reload()
    expect tab.screen() == first_screen
  }

  tab.store(:local, ordinary_key, readable)
  tab.reload()
  expect headline(tab) == picked_up and tally(tab)[0] == "2"
  tab.visit("/?country=2")
  expect headline(tab) == picked_up
}

test "play goes on when storage is full, and an earlier state of the round never comes back" {
  set_time_limit(120s)
  tab = open_country(1)
  step_at(tab, 246)
  tab.set_storage_full(true)
  play(tab, [312, 200])
  expect tally(tab) == ["3", "14", "1/7"]
  tab.reload()
  expect tally(tab)[0] == "0" and headline(tab) != picked_up

  // The whole round is kept as soon as there's room.
  step_at(tab, 246)
  tab.set_storage_full(false)
  step_at(tab, 312)
  tab.reload()
  expect tally(tab) == ["2", "14", "1/7"]
}

test "a round that can't be stored still survives New country and Back, until it's started again" {
  set_time_limit(120s)
  tab = open_country(1)
  tab.set_storage_full(true)
  step_at(tab, 246)
  for strides in ["1", "0"] {
    tab.click("New country")
    tab.back()
    expect tally(tab)[0] == strides
    tab.click("Start again")
  }
}

test "each bag keeps its own round, and switching counts as leaving" {
  set_time_limit(180s)
  tab = open_country(1)
  step_at(tab, 246)
  tab.click("Special bag")
  expect tally(tab)[0] == "0"
  step_at(tab, 265)
  tab.click("Special bag")
  expect tally(tab) == ["1", "14", "0/7"]
  tab.click("Special bag")
  expect tally(tab)[0] == "2"

  play_to_the_report(tab, special_bearings)
  expect tally(tab)[0] == "20" and legs_reported(tab) == "4, 5, 1, 1, 2, 2, 2, 3"
  expect tab.has_text(css(".summary > p"), "walked 119 leagues")
}

test "what was stored before is the ordinary bag's, and nothing done to the special one touches it" {
  set_time_limit(180s)
  tab = open_country(1, bag: :special)
  kept = `{"moves":[{"press":246}],"target":0,"was_hinted":false}`
  tab.store(:local, ordinary_key, kept)
  tab.store(:local, "seven-leagues.logbook", `{"best":{"1":13}}`)
  tab.reload()
  expect tally(tab)[0] == "0" and edition(tab) == "No. 1 · special bag"
  tab.press("h")
  tab.click("Start again")
  tab.press("h")
  tab.click("Special bag")
  expect tally(tab)[0] == "1" and edition(tab) == "No. 1 · your best is 13"
  expect tab.count(css(".hint")) == 0 and tab.stored(:local, ordinary_key) == kept

  play(tab, short_bearings[1..])
  expect edition(tab) == "No. 1 · your best is 12"
}

test "with storage full, each bag's round still lasts as long as the page does" {
  set_time_limit(120s)
  tab = open_country(1)
  tab.set_storage_full(true)
  step_at(tab, 246)
  tab.click("Special bag")
  expect tally(tab)[0] == "0"
  tab.click("Start again")
  tab.back()
  expect tally(tab) == ["1", "14", "0/7"]
}

test "the stride back for leaving in a marsh can make the express late, and that's said" {
  set_time_limit(180s)
  tab = open_country(1, bag: :special)
  play(tab, [140, 140, 265])
  for _ in 0..2 {
    tab.reload()
    expect tally(tab)[0] == "4" and chosen(tab) == "Short Ganderby"
    expect headline(tab) == "{picked_up} The express is late."
    expect line(tab).contains("You left it in a marsh")
  }

  choose_letter(tab, "Queen's Bramblestow")
  tab.reload()
  expect tally(tab)[0] == "4" and chosen(tab) == "Queen's Bramblestow"
  expect headline(tab) == picked_up
}

test "any other special round comes back with the letter that was chosen" {
  set_time_limit(180s)
  tab = open_country(1, bag: :special)
  (splash, marsh) = (140, 265)
  rounds: List<(List<Int>, Int, Str, Str)> = [
    ([], 0, "Short Ganderby", ""),
    ([splash, marsh], 2, "Queen's Bramblestow", ""),
    ([splash, splash, marsh], 3, "Great Kettleford", " The express is late."),
    ([splash, splash, splash, marsh], 2, "Queen's Bramblestow", ""),
  ]

  for (presses, place, name, postscript) in rounds {
    store_round(tab, special_key, presses, place)
    tab.reload()
    expect chosen(tab) == name and headline(tab) == picked_up + postscript
  }
}
