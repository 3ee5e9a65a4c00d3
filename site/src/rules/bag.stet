// The letters that a round has to deliver, and the country that they're for. Other code knows a
// letter by its `place` in the bag, which counts from 0.
import ./chart { are_apart, is_in_village }
import ./country { Country, CountryNumber, Village }
import ./geometry { Point }
import ./letter { Letter, Terms }
import ./survey { survey_one_boot, survey_return }
import ./terrain { Ground }
import ./trail { Foot }

pub type BagKind = ordinary | special

// Which bag of which country. Each has its own best and its own kept round.
pub data BagId { number: CountryNumber, kind: BagKind }

// Anything that's saved for the bag goes by this name. An ordinary bag's is just the country's
// number, so it has whatever was saved before there was another.
pub fn BagId.name(self) -> Text {
  if @kind == :special { "{@number}-special" } else { "{@number}" }
}

// Where the special bag has its terms. The last claim of Bag.new spells these out, so that changing
// one alone is noticed.
const left_boot_place = 0
pub const express_place = 2
const awaits_reply_place = 4
const right_boot_place = 5

pub type Bag {
  pub readonly country: Frozen<Country>,
  pub readonly kind: BagKind,
  pub readonly letters: List<Letter>,
}
  claim every letter in @letters { letter.is_verified(@country.terrain) }
  // Only one letter can be express, and its route has a stride to spare.
  claim every place, letter in @letters {
    if letter.terms is :express(due) {
      place == express_place and due == 1 + letter.for_left.advice_at(@country.post_office).strides
    }
  }
  // A reply is for the post office, and answers a letter that awaits one.
  claim every letter in @letters {
    if letter.terms is :reply(to) {
      letter.address() == @country.post_office
        and 0 <= to < @letters.size
        and @letters[to].terms == :awaits_reply
    }
  }
  // Each letter needs its own stride.
  claim every letter in @letters {
    letter.terms is :reply(_) or not is_in_village(@country.post_office, letter.address())
  }
  claim every i, letter in @letters {
    every j, other in @letters { i == j or are_apart(letter.address(), other.address()) }
  }

// A letter for each village, and then any reply. The special bag's own routes are surveyed only
// when it's asked for.
pub fn Bag.new(country: Frozen<Country>, kind: BagKind) -> Bag {
  claim result.country == country and result.kind == kind
  claim result.letters.size
    == country.villages.size
      + if result.letters.any(letter => letter.terms == :awaits_reply) { 1 } else { 0 }
  claim every place, village in country.villages {
    result.letters[place].address() == village.address()
  }

  claim if kind == :ordinary {
    every letter in result.letters { letter.terms == :ordinary }
  }

  // A letter has the terms of its place, or else none. The express never needs another route.
  claim every place in 0..country.villages.size {
    match result.letters[place].terms {
      :ordinary => kind == :ordinary or place != 2
      :boot(foot) => place == if foot == :left { 0 } else { 5 }
      :express(_) => place == 2
      :awaits_reply => place == 4 and result.letters[country.villages.size].terms == :reply(4)
      :reply(_) => false
    }
  }

  var letters = List<Letter>()
  for place, village in country.villages {
    special = if kind == :special { with_terms(country.value, place) } else { none }
    letters.push(special else by_its_chart(village, :ordinary))
  }

  if kind == :special and reply_from(country.value, awaits_reply_place) is some(reply) {
    letters[awaits_reply_place].terms = :awaits_reply
    letters.push(reply)
  }

  Bag { country, kind, letters }
}

// Returns none if the letter at this place has no terms, or no route can be verified for them.
fn with_terms(country: Country, place: Int) -> Letter? {
  match place {
    bag.left_boot_place => for_one_boot(country, place, :left)
    bag.express_place => express(country, place)
    bag.right_boot_place => for_one_boot(country, place, :right)
    else => none
  }
}

fn by_its_chart(village: Village, terms: Terms) -> Letter {
  Village { name, contents, chart } = village
  Letter { addressee: name, contents, terms, for_left: chart, for_right: chart }
}

fn express(country: Country, place: Int) -> Letter {
  village = country.villages[place]
  by_its_chart(village, :express(1 + Int(village.chart.advice_at(country.post_office).strides)))
}

fn for_one_boot(country: Country, place: Int, wanted: Foot) -> Letter? {
  village = country.villages[place]
  (free, planted) = try survey_one_boot(country.terrain, village.address())
  (left, right) = if wanted == :left { (free, planted) } else { (planted, free) }
  letter = Letter {
    ..by_its_chart(village, :boot(wanted)),
    for_left: Frozen.of(left),
    for_right: Frozen.of(right),
  }

  if letter.address() != village.address() or not letter.is_verified(country.terrain) {
    return none
  }

  letter
}

fn reply_from(country: Country, place: Int) -> Letter? {
  sender = try country.villages.get(place)
  home = country.post_office
  if not country.villages.all(village => are_apart(village.address(), home)) { return none }

  chart = Frozen.of(try survey_return(country.terrain, home))
  letter = Letter {
    addressee: "Post Office",
    contents: "An answer from {sender.name}",
    terms: :reply(place),
    for_left: chart,
    for_right: chart,
  }

  if letter.address() != home or not letter.is_verified(country.terrain) { return none }
  letter
}

pub fn Bag.ground_at(self, heel: Point) -> Ground { @country.terrain.ground_at(heel) }
