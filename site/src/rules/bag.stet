// The letters that a round has to deliver, and the country that they're for.
import ./chart { are_apart, is_in_village }
import ./country { Country }
import ./geometry { Point }
import ./letter { Letter }
import ./terrain { Ground }

pub type Bag { pub readonly country: Frozen<Country>, pub readonly letters: List<Letter> }
  claim every letter in @letters { letter.chart.is_sound(@country.terrain) }
  // Each letter needs its own stride.
  claim every letter in @letters { not is_in_village(@country.post_office, letter.address()) }
  claim every i, letter in @letters {
    every j, other in @letters { i == j or are_apart(letter.address(), other.address()) }
  }

// A letter for each village.
pub fn Bag.ordinary(country: Frozen<Country>) -> Bag {
  claim result.country == country and result.letters.size == country.villages.size
  claim every i, village in country.villages { result.letters[i].address() == village.address() }

  letters = country.villages.map(village => {
    Letter { addressee: village.name, contents: village.letter, chart: village.chart }
  })

  Bag { country, letters }
}

pub fn Bag.ground_at(self, heel: Point) -> Ground { @country.terrain.ground_at(heel) }
