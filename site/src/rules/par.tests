import ./country { Country }
import ./geometry { Point, at_leagues }
import ./samples { ordinary_bag, parkland, special_bag }

test "the official round takes the villages in the shorter order" {
  heels = [at_leagues(20.0, 18.0), at_leagues(13.0, 18.0), at_leagues(13.0, 25.0)]
  expect official_round(parkland()).trail.prints.map(print => print.heel) == heels
}

test "par can be played, on firm ground all the way" {
  bag = ordinary_bag(each(1, 2, 3))
  heels = official_round(bag).trail.prints.map(print => print.heel)
  var round = Round(bag)
  for heel in heels[1..] {
    expect not round.is_finished()
    _ = round.put_down(round.heel().bearing_to(heel))
    expect round.heel() == heel and round.ground().is_firm()
  }

  expect round.is_finished() and round.score() == heels.size - 1
}

// The fewest strides over every order of the letters that are left, with nothing cut short.
fn fewest_strides(country: Country, from: Point, left: [Int]) -> Int {
  totals = left.map(village => {
    chart = country.villages[village].chart
    var heel = from, strides = 0, rest = List<Int>()
    rest.extend(left)
    while rest.has(village) {
      heel = heel.stepped(chart.advice_at(heel).aim)
      strides += 1
      rest.retain(other => heel.leagues_to(country.villages[other].address()) > 1.5)
    }

    strides + fewest_strides(country, heel, rest)
  })

  totals.min() else 0
}

test "par is the least of all the orders that the letters could be taken in" {
  bag = ordinary_bag(each(1, 4, 5, 6))
  least = fewest_strides(bag.country.value, bag.country.post_office, [0, 1, 2, 3, 4, 5, 6])
  expect official_round(bag).score() == least
}

// The same for a special bag, with the terms that README.md gives spelled out. It's none if every
// order has a fine.
fn fewest_on_time(bag: Bag, from: Point, score: Int, left: [Int]) -> Int? {
  if left.is_empty() { return score }
  totals = left.filter_map(chosen => {
    if chosen == 7 and left.has(4) { return none }
    letter = bag.letters[chosen]
    var heel = from, strides = score, rest = List<Int>()
    rest.extend(left)
    while rest.has(chosen) {
      strides += 1
      is_left = strides % 2 == 1
      chart = if is_left { letter.for_left } else { letter.for_right }
      heel = heel.stepped(chart.advice_at(heel).aim)
      here = rest.first_where(other => heel.leagues_to(bag.letters[other].address()) <= 1.5)
        else continue
      if (here == 0 and not is_left) or (here == 5 and is_left) or (here == 7 and rest.has(4)) {
        continue
      }

      if bag.letters[here].terms is :express(due) and strides > due { return none }
      rest.retain(other => other != here)
    }

    fewest_on_time(bag, heel, strides, rest)
  })

  totals.min()
}

test "the special bag's par is the least of all the orders that have no fine" {
  bag = special_bag(each(1, 4, 5, 6))
  official = official_round(bag)
  expect official.score()
    == fewest_on_time(bag.value, bag.country.post_office, 0, [0, 1, 2, 3, 4, 5, 6, 7])
  expect official.is_finished() and official.score() == official.trail.strides()
}
