// The fewest strides that each country has taken in this browser, without the way being shown.
import json { Json }
import storage
import ./rules/country { CountryNumber }

data Logbook { best: Map<Text, Int> = Map() }
Logbook is Json

live logbook = storage.slot("seven-leagues.logbook", Logbook {})

pub fn best(country: CountryNumber) -> Int? { @logbook.value.best.get("{country}") }

pub fn record(country: CountryNumber, score: Int) {
  key = "{country}"
  @logbook.change(it => it.best[key] = min(score, it.best.get(key) else score))
}
