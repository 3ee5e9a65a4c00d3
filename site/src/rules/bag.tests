import ./samples { ordinary_bag, special_bag }

test "the special bag has the same letters, and their terms go by their place" {
  number = each(1, 2, 3, 20270108)
  (plain, special) = (ordinary_bag(number), special_bag(number))
  for i, letter in plain.letters {
    other = special.letters[i]
    expect (other.addressee, other.contents, other.address())
      == (letter.addressee, letter.contents, letter.address())
  }

  expect special.letters.map(letter => letter.terms)
    == [:boot(:left), :ordinary, :ordinary, :ordinary, :ordinary, :boot(:right), :ordinary]
}
