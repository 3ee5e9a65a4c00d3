import ./samples { ordinary_bag, special_bag }

test "the special bag has the same letters, and their terms go by their place" {
  (number, due) = each((1, 4), (2, 3), (3, 3))
  (plain, special) = (ordinary_bag(number), special_bag(number))
  for i, letter in plain.letters {
    other = special.letters[i]
    expect (other.addressee, other.contents, other.address())
      == (letter.addressee, letter.contents, letter.address())
  }

  expect special.letters.map(letter => letter.terms)
    == [:boot(:left), :ordinary, :express(due), :ordinary, :ordinary, :boot(:right), :ordinary]
}
