// The fewest strides that each bag of each country has taken in this browser, without the way
// being shown.
import json { Json }
import storage
import ./rules/bag { BagKind }
import ./rules/country { CountryNumber }

data Logbook { best: Map<Text, Int> = Map() }
Logbook is Json

live logbook = storage.slot("seven-leagues.logbook", Logbook {})

pub fn best(country: CountryNumber, kind: BagKind) -> Int? {
  @logbook.value.best.get("{country}{kind.suffix}")
}

pub fn record(country: CountryNumber, kind: BagKind, score: Int) {
  key = "{country}{kind.suffix}"
  @logbook.change(it => it.best[key] = min(score, it.best.get(key) else score))
}
