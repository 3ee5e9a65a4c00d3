// A claim says nothing of a call that panics, so these run the promise on real countries.
import ./samples { ordinary_bag, parkland, special_bag, special_parkland }

test "a whole bag is delivered by following the hints, however early or late each press is" {
  number = each(11, 12)
  bag = if each(false, true) { special_bag(number) } else { ordinary_bag(number) }
  for (first, second) in [(-50, -50), (50, 50), (-50, 50), (0, 7)] {
    errors: List<Lateness> = List.filled_by(24, i => if i % 2 == 0 { first } else { second })
    var round = Round(bag), watch = Stopwatch()
    for place in 0..bag.letters.size {
      if round.is_in_bag(place) { follow_the_hints(edit round, edit watch, place, errors) }
    }

    expect round.is_finished() and round.splashes.is_empty()
    expect round.trail.prints.all(print => bag.ground_at(print.heel).is_firm())
  }
}

test "a hint in a marsh leads out of it and on to the village" {
  var round = Round(parkland()), watch = Stopwatch()
  for bearing in [180, 45, 90] { _ = round.put_down(bearing) }
  while round.swing().bearing_at(watch.ms()) != 300 { watch.count_frame(10_000, false) }
  expect watch.press(edit round) == :stood(:marsh)
  error: Lateness = each(-50, 50)
  follow_the_hints(edit round, edit watch, 1, List.filled(12, error))
  expect round.delivered_on[1] == round.trail.strides() and round.splashes.is_empty()
}

test "the way delivers by the proper boot, even when the wrong one is standing in the village" {
  var round = Round(special_bag(1)), watch = Stopwatch()
  for bearing in [20, 230] { _ = round.put_down(bearing) }
  error: Lateness = each(-50, 0, 50)
  follow_the_hints(edit round, edit watch, 0, List.filled(24, error))
  expect round.delivered_on[0] == round.score() and round.trail.planted().foot == :left
  expect round.score() >= 5
}

test "the way from the post office gets the express there on time" {
  bag = special_bag(each(1, 11, 12))
  for error in [-50, 50] {
    errors: List<Lateness> = List.filled(24, error)
    if bag.letters[2].terms is :express(due) and due <= 24 {
      round = run_the_express(bag, 2, errors)
      expect round.is_delivered(2) and round.score() == round.trail.strides()
    } else {
      panic("the third letter isn't express")
    }
  }
}

test "scrambling back into the post office doesn't deliver the reply, but the way then does" {
  var round = Round(special_parkland()), watch = Stopwatch()
  expect round.put_down(104) == :delivered(4) and round.ground() == :marsh
  expect round.scramble_back() == 1 and round.heel() == round.bag.country.post_office
  expect round.is_in_bag(5)
  error: Lateness = each(-50, 50)
  follow_the_hints(edit round, edit watch, 5, List.filled(24, error))
  expect round.delivered_on[5] == 4
}

test "following the way to whichever letter the page chooses empties the bag with no fine" {
  bag = special_bag(each(1, 2, 3, 11, 12, 24, 1407))
  for (first, second) in [(-50, -50), (50, 50), (-50, 50), (0, 0)] {
    round = follow_the_page(bag, List.filled_by(80, i => if i % 2 == 0 { first } else { second }))
    expect round.is_finished() and round.score() == round.trail.strides()
  }
}
