import ./samples { ordinary_bag, park, special_bag, special_parkland }
import ./terrain { Layer, Terrain }

test "the special bag has the same letters, and their terms go by their place" {
  (number, due) = each((1, 4), (2, 3), (3, 3))
  (plain, special) = (ordinary_bag(number), special_bag(number))
  for i, letter in plain.letters {
    other = special.letters[i]
    expect (other.addressee, other.contents, other.address())
      == (letter.addressee, letter.contents, letter.address())
  }

  expect special.letters.map(letter => letter.terms) == [
    :boot(:left),
    :ordinary,
    :express(due),
    :ordinary,
    :awaits_reply,
    :boot(:right),
    :ordinary,
    :reply(4),
  ]
  expect special.letters[7].address() == special.country.post_office
}

test "the fifth letter is ordinary if no route to the post office can be verified" {
  // There's only a patch of firm ground there, which is too small to aim at.
  moat = Layer((x, y) => 0.8 - ((x - 20.0).hypot(y - 18.0) - 1.2).abs())
  bag = special_parkland(Terrain { ..park(), marsh: moat })
  expect bag.letters.size == 5 and bag.letters[4].terms == :ordinary
  expect bag.letters[0].terms == :boot(:left)
  expect special_parkland().letters.size == 6
}
